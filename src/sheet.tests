fn row_with(column: Column, cell: Str) -> Row {
  Row { number: 2, cells: Map.of_pairs([(column, Text(cell))]) }
}

test "a spreadsheet's export is read, whatever its case, spacing and blank rows" {
  text = "\u{feff}Note, Unit Price ,\r\n,,\r\n\r\nMarch,,\r\n\"a,\nb\", 1.50 ,\r\n"
  expect rows(text) == [Row { number: 5, cells: Map.of_pairs([(Column.unit_price, "1.50")]) }]
}

test "no column is dropped unnoticed" {
  expect rows("net,gros\n1,2\n") fails Mistake { row: 1, .. }
  expect rows("net,\n1,\n1,2\n") fails Mistake { row: 3, .. }
  expect rows("net,Net\n1,2\n") fails csv.ParseError { kind: :duplicate_column, .. }
  expect rows("net,tax\n1,234.50,2\n") fails csv.ParseError { line: 2, .. }
}

test "an amount is whole cents, and is never rounded or guessed at" {
  expect row_with(:net, each("-1.5", "-1.50", "-1.5000")).money_in(:net) == -1.50
  expect row_with(:net, "1").money_in(:tax) is none
  bad = each("1.005", "1,50", "$1", "1.2E+12", "(1.00)", "1000000000000000")
  expect row_with(:net, bad).money_in(:net) fails Mistake { row: 2, .. }
}

test "a percentage may have its sign" {
  expect row_with(:tax_rate, each("9.975", "9.975%", "9.9750 %")).tax_rate() == 9.975
  expect row_with(:tax_rate, each("-1", "%", "exempt")).tax_rate() fails Mistake { .. }
  expect row_with(:discount_percent, "100").discount_percent() == 100
  expect row_with(:discount_percent, "100.01").discount_percent() fails Mistake { .. }
}
