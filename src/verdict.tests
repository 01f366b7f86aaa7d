import ./invoice { Money }
import ./samples { bolts, by_line, by_rate }

// Each invoice prints a net of 4.26 and one of these taxes.
fn judge_taxes(taxes: [Money]) -> Verdict {
  judge(taxes.map(tax => Trial.run(bolts("1", [(:total, :net, 4.26), (:total, :tax, tax)]))))
}

test "the convention of most invoices is the likely one, and the rest are flagged" {
  verdict = judge_taxes([0.85, 0.86, 8.60, 0.86])
  expect verdict.likely.has(by_line) and not verdict.likely.has(by_rate)
  expect verdict.reasons == [:breaks, none, :unexplained, none]
}

test "conventions that match the same invoices are all likely" {
  verdict = judge_taxes([0.85])
  expect verdict.likely.has(by_rate)
  expect verdict.likely.has(Convention { ..by_rate, tax_by: :invoice, rounding: :down })
  expect verdict.reasons == [none]
}

test "when conventions tie on different invoices, neither invoice passes" {
  verdict = judge_taxes([0.85, 0.86])
  expect verdict.likely.has(by_line) and verdict.likely.has(by_rate)
  expect verdict.reasons == [:disputed, :disputed]
}

test "a supplier with nothing explained has no likely convention" {
  expect judge_taxes([9, 9]) == Verdict { likely: [], reasons: [:unexplained, :unexplained] }
  expect judge([]) == Verdict { likely: [], reasons: [] }
}
