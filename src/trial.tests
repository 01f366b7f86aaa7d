import ./samples { bolts, bolts_with_total_row, by_line, by_rate }

test "one cent in any one amount spoils a match" {
  right = bolts([(:line(1), :net, 2.13), (:total, :tax, 0.86), (:total, :gross, 5.12)])
  expect Trial.run(right).matches(by_line) and not Trial.run(right).matches(by_rate)

  var wrong = right
  wrong.printed[each(0..3)].amount += Money.units(each(-1, 1))
  expect not Trial.run(wrong).matches(by_line)
}

test "differences are in the order of the working, whatever the order of the rows" {
  trial = Trial.run(bolts([
    (:total, :gross, 9),
    (:total, :net, 4.26),
    (:rate(20), :tax, 9),
    (:line(0), :net, 2.13),
    (:line(1), :net, 2.31),
  ]))
  expect trial.differences(by_line).map(found => (found.printed.step.part, found.excess()))
    == [(:line(1), 0.18), (:rate(20), 8.14), (:total, 3.88)]
}

test "within a row, the working starts from the figure that the prices give" {
  wrong = bolts_with_total_row(9, 9, 9)
  (prices, order) = each(
    (Prices.net, "net tax gross"),
    (Prices.gross_tax_first, "gross tax net"),
    (Prices.gross_net_first, "gross net tax"),
  )
  differences = Trial.run(wrong).differences(Convention { ..by_line, prices })
  expect differences.map(found => found.printed.step.figure.name).join(" ") == order
}

test "an answer from Python that lacks a convention or an amount is refused" {
  (conventions, amounts) = each((299, 1), (301, 1), (300, 0), (300, 2))
  Arithmetic.recompute.answer_next(List.filled(conventions, List.filled(amounts, Money(0))))
  expect Trial.run(bolts([(:total, :net, 0)])) fails WrongAnswer {}
}
