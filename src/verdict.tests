import ./invoice { Invoice, Money }
import ./samples { bolts, by_line, by_rate, pins }

fn judge_invoices(invoices: [Invoice]) -> Verdict { judge(invoices.map(entry => Trial.run(entry))) }

// Each invoice prints a net of 4.26 and one of these taxes.
fn judge_taxes(taxes: [Money]) -> Verdict {
  judge_invoices(taxes.map(tax => bolts([(:total, :net, 4.26), (:total, :tax, tax)])))
}

fn Verdict.reasons(self) -> List<Reason?> { @outcomes.map(outcome => outcome.reason()) }

// Returns the unrounded amounts in each invoice's warning.
fn Verdict.warnings(self) -> List<List<Money>> {
  @outcomes.map(outcome => {
    if outcome is :warned(amounts) { amounts.map(found => found.expected) } else { [] }
  })
}

test "the convention of most invoices is the likely one, and the rest are flagged" {
  verdict = judge_taxes([0.85, 0.86, 8.60, 0.86])
  expect verdict.likely.has(by_line) and not verdict.likely.has(by_rate)
  expect verdict.reasons() == [:breaks, none, :unexplained, none]
}

test "conventions that match the same invoices are all likely" {
  verdict = judge_taxes([0.85])
  expect verdict.likely.has(by_rate)
  expect verdict.likely.has(Convention { ..by_rate, tax_by: :invoice, rounding: :down })
  expect verdict.reasons() == [none]
}

test "when conventions tie on different invoices, neither invoice passes" {
  verdict = judge_taxes([0.85, 0.86])
  expect verdict.likely.has(by_line) and verdict.likely.has(by_rate)
  expect verdict.reasons() == [:disputed, :disputed]
}

test "a supplier with nothing explained has no likely convention" {
  verdict = judge_taxes([9, 9])
  expect verdict.likely.is_empty() and verdict.reasons() == [:unexplained, :unexplained]
  expect judge([]) == Verdict { likely: [], outcomes: [] }
}

test "large rounding gets a warning, unless the invoice is flagged" {
  verdict = judge_invoices([pins(:net, 100), pins(:net, 100), pins(:net, 0), pins(:net, 77)])
  expect verdict.reasons() == [none, none, :breaks, :unexplained]
  expect verdict.warnings() == [[10], [10], [], []]
  expect judge_invoices([pins(:net, 100), pins(:net, 0)]).reasons() == [:disputed, :disputed]
}

test "the unrounded amount has the prices of the first likely convention" {
  // Any prices give a gross of 0.00 if the unit price is rounded down. Net prices come first.
  expect judge_invoices([pins(:gross, 0)]).warnings() == [[12]]

  // Only gross prices give this net.
  expect judge_invoices([pins(:net, 83.33)]).warnings() == [[8.33]]
}
