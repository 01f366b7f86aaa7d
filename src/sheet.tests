fn row_with(column: Column, cell: Str) -> Row {
  Row { number: 2, cells: Map.of_pairs([(column, Text(cell))]) }
}

test "a spreadsheet's export is read, whatever its case, spacing and blank rows" {
  text = "\u{feff}Note, Unit Price ,\r\n,,\r\n\r\nMarch,,\r\n\"a,\nb\", 1.50 ,\r\n"
  expect rows(text) == [Row { number: 5, cells: Map.of_pairs([(Column.unit_price, "1.50")]) }]
}

test "no column is dropped unnoticed" {
  expect rows("net,gros\n1,2\n") fails Mistake { row: 1, .. }
  expect rows("net,\n1,\n1,2\n") fails Mistake { row: 3, .. }
  expect rows("net,Net\n1,2\n") fails csv.ParseError { kind: :duplicate_column, .. }
  expect rows("net,tax\n1,234.50,2\n") fails csv.ParseError { line: 2, .. }
}

// Returns the row that's blamed for a ditto mark, or none if the text is accepted.
fn ditto_row(text: Str) -> Size? {
  _ = rows(text) catch Mistake(mistake) {
    expect mistake.message.contains("ditto")
    return mistake.row
  }

  none
}

test "no row is lost between ditto marks, whichever two cells they're in" {
  ending = each("\n", "\r\n")
  var grid = List.filled(5, List<Text>.filled(4, each("1", "")))
  grid[0] = ["description", "net", "date", "note"]
  upper = each(0..4)
  (upper_column, lower_column) = (each(0..4), each(0..4))
  grid[upper][upper_column] = "\""
  grid[each(upper + 1..5)][lower_column] = "\""
  text = grid.map(cells => cells.join(",") + ending).join("") + "1,1,1,1"
  if upper_column == 3 and lower_column == 0 {
    // Their cell has a line break at each end, as a real note may, but its row is too long.
    expect rows(text) fails _
  } else {
    expect ditto_row(text) == upper + 1
  }
}

test "a ditto mark's row is the spreadsheet's, even if a third one is never closed" {
  text = "note,net\n\"two\nlines\",1\n\n\",2\n\",3{each("", "\n", "\n\",4\n")}"
  expect ditto_row(text) == 4
}

test "only a cell's ends and its line break say whether it came from ditto marks" {
  (first, last) = (each(",", "\n", "\r\n", " ", "x", "\"\""), each(",", "\n", "\r\n", " ", "x"))
  cell = "{first}{each("", "a,b", ",\n,", "\r")}{last}"
  is_refused = match (first, last) {
    (",", ",") => cell.has('\n') or cell.has('\r')
    (",", "\n" | "\r\n") | ("\n" | "\r\n", ",") => true
    else => false
  }

  expect ditto_row("net,{each("note", "supplier")}\n1,\"{cell}\"\n")
    == if is_refused { some(2) } else { none }
}

test "an amount is whole cents, and is never rounded or guessed at" {
  expect row_with(:net, each("-1.5", "-1.50", "-1.5000")).money_in(:net) == -1.50
  expect row_with(:net, "1").money_in(:tax) is none
  bad = each("1.005", "1,50", "$1", "1.2E+12", "(1.00)", "1000000000000000")
  expect row_with(:net, bad).money_in(:net) fails Mistake { row: 2, .. }
}

test "a number is read as if its thousands commas weren't there" {
  (typed, plain) = each(
    ("1,000", "1000"),
    ("10,000", "10000"),
    ("-1,234.50", "-1234.50"),
    ("-123,456", "-123456"),
    ("1,234,567.125", "1234567.125"),
    ("1,000.0000001", "1000.0000001"),
    ("0,001,234", "0001234"),
  )
  expect row_with(:quantity, typed).number_in(:quantity) == plain
}

const misplaced_commas: List<Text> = [
  "1,5", "1,50", "1,2345", "12,34.50", "1.234,50", "1.234,500", "1,234.500,000", "1234,567",
  "1,234567", "1,23,456", "1,,234", ",123", "-,123", ",123,456", "123,", "1,234,", "1,234,.50", ",",
  "1, 234", "1,-23", ",-123", "--1,234", "+1,234", "1,234.", "1,234e3", "1,2é", "0,125", "-0,125",
  "00,125", "0,000", "0,000,125", "0,125.50",
]

test "a comma that isn't between thousands is refused" {
  cell = each(misplaced_commas)
  expect row_with(:quantity, cell).number_in(:quantity) fails Mistake { row: 2, .. }
  expect row_with(:net, cell).money_in(:net) fails Mistake { row: 2, .. }
}

test "a percentage can't have commas" {
  cell = each("1,000", "7,700%", "0,010")
  expect row_with(:tax_rate, cell).tax_rate() fails Mistake { .. }
  expect row_with(:discount_percent, cell).discount_percent() fails Mistake { .. }
}

test "a percentage may have its sign" {
  expect row_with(:tax_rate, each("9.975", "9.975%", "9.9750 %")).tax_rate() == 9.975
  expect row_with(:tax_rate, each("-1", "%", "exempt")).tax_rate() fails Mistake { .. }
  expect row_with(:discount_percent, "100").discount_percent() == 100
  expect row_with(:discount_percent, "100.01").discount_percent() fails Mistake { .. }
}

test "a zero percentage is written as any other is" {
  expect row_with(:discount_percent, each("0", "-0", "0 %", "0.00000000")).discount_percent() == 0
  malformed = each("+0", ".0", "0.", "0e0")
  expect row_with(:discount_percent, malformed).discount_percent() fails Mistake { row: 2, .. }
}
