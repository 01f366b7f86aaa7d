import ./invoice { Invoice, Money }
import ./measure { Span }
import ./samples { bolts, pins }

// The bolts' tax is 0.86 by line. The conventions that give that give nothing else.
fn supplier(name: Str, taxes: [Money]) -> Supplier {
  var invoices = List<Invoice>()
  for index, tax in taxes {
    invoices.push(bolts([(:total, :net, 4.26), (:total, :tax, tax)], number: "{index + 1}"))
  }

  Supplier { name, invoices }
}

test "rows go by action and then by the largest gap, and ties keep the report's order" {
  suppliers = [supplier("B", [0.86, 0.96, 0.87, 0.86, 2]), supplier("A", [0.76, 0.86, 0.86, 0.84])]
  expect sort_out(suppliers, 0.05).rows
      .map(row => "{row.assessment.action.name} {row.supplier}{row.number}")
    == [
      "query B5", "query B2", "query A1", "harmless A4", "harmless B3", "ok B1", "ok B4", "ok A2",
      "ok A3",
    ]
}

test "a query comes before a check that has a larger gap" {
  suppliers = [Supplier { name: "A", invoices: [pins(:net, 100)] }, supplier("B", [1])]
  expect sort_out(suppliers, 0.05).rows
      .map(row => (row.assessment.action, row.assessment.gap, row.evidence))
    == [
      (:query, Span { least: 0.10, greatest: 0.10 }, 0),
      (:check, Span { least: 0, greatest: 90 }, 1),
    ]
}

test "the tolerance changes the action, and never the flag or the warning" {
  (tolerance, actions) = each(
    (Tolerance(0), [Action.query, :check, :ok, :ok]),
    (Tolerance(23), [Action.check, :check, :ok, :ok]),
    (Tolerance(90), [Action.harmless, :harmless, :ok, :ok]),
  )
  invoices = [pins(:net, 100), pins(:net, 77)]
  rows = sort_out([Supplier { name: "A", invoices }, supplier("B", [0.86, 0.86])], tolerance).rows
  expect rows.map(row => row.assessment.action) == actions
  expect rows.any(row => {
    row.outcome is :flagged(:unexplained, shown)
      and shown.differences[0].printed == invoices[1].printed[0]
  })

  expect rows.any(row => {
    row.outcome is :warned(amounts) and amounts[0].printed == invoices[0].printed[0]
  })

  expect rows[2..].all(row => row.outcome is :clear and row.evidence == 2)
}
