// Reads the rows of the bookkeeper's spreadsheet, and the cells in them.
import csv
import unicode
import ./invoice { DiscountPercent, Money, Number, Percent }
import ./numbers { has_no_stray_comma, parse_money, parse_number, parse_percent }

pub type Column =
  | supplier
  | invoice
  | kind
  | quantity
  | unit_price
  | discount_percent
  | discount_amount
  | tax_rate
  | net
  | tax
  | gross

// Any other heading is refused, since a misspelled `gross` would leave those amounts unchecked.
const ignored_headings: List<Text> = ["date", "description", "note"]

// `row` is the number that a spreadsheet shows beside the row.
pub data Mistake { row: Size, message: Text }

// `cells` has only those that aren't blank.
pub data Row { number: Size, cells: Map<Column, Text> }

// Returns the rows that have something in a column that's read.
pub fn rows(text: Str) -> List<Row> {
  // It never stops before the end of the text.
  claim if succeeds { last csv.Reader.next returned false }

  refuse_ditto_marks(text)
  var reader = csv.named_reader(text, ',')
  reader.rename_columns(name => name.trim().lower_ascii().replace(" ", "_"))
  for name in reader.names {
    if name != "" and Column.from_name(name) is none and not ignored_headings.has(name) {
      known = Column.all.map(column => Text(column.name)) + ignored_headings
      fail Mistake {
        row: reader.row_number,
        message: "the heading \"{name}\" isn't one of {known.join(", ")}",
      }
    }
  }

  var found = List<Row>()
  while reader.next() {
    var row = Row { number: reader.row_number, cells: Map() }
    for index, name in reader.names {
      cell = unicode.trim(reader.row[index])
      if cell.is_empty() { continue }
      if name == "" {
        fail row.mistake("\"{cell}\" is in a column with no heading")
      }

      if Column.from_name(name) is some(column) { row.cells[column] = cell }
    }

    if not row.cells.is_empty() { found.push(row) }
  }

  found
}

// Two cells that are a bare " quote all that's between them, starting and ending with a separator.
// A line break at each end doesn't count, since a real note may have that.
fn is_between_ditto_marks(cell: Str) -> Bool {
  if not cell.has('\n') and not cell.has('\r') { return false }
  (cell[0], cell[cell.size - 1]) is (',', ',' | '\n' | '\r') | ('\n' | '\r', ',')
}

// This reads the text without its headings, to see them too, and any row of the wrong length.
fn refuse_ditto_marks(text: Str) {
  var reader = csv.reader(text, ',')

  // If the text isn't CSV, `rows` says so when it gets that far.
  while (reader.next() catch _ { false }) {
    if reader.row.any(cell => is_between_ditto_marks(cell)) {
      fail Mistake {
        row: reader.row_number,
        message: "a ditto mark (\") seems to have joined this row to a later one. "
          + "Write out what it stands for",
      }
    }
  }
}

pub fn Row.mistake(self, take message: Text) -> Mistake { Mistake { row: @number, message } }

pub fn Row.missing(self, column: Column) -> Mistake { @mistake("{column.name} is missing") }

// Returns none if the cell is blank, and fails if `parse` refuses it.
fn Row.parsed<T: Owned>(self, column: Column, wanted: Str, parse: fn(Str) -> T?) -> T? {
  cell = try @cells.get(column)
  value = parse(cell) else fail @mistake("{column.name} is \"{cell}\", but has to be {wanted}")
  value
}

pub fn Row.number_in(self, column: Column) -> Number? {
  claim if succeeds {
    result == @cells.get(column).map(cell => cell.replace(",", ""))
  }

  claim if succeeds and @cells.get(column) is some(cell) { has_no_stray_comma(cell) }

  @parsed(column, "a number such as 3 or -0.125", parse_number)
}

pub fn Row.money_in(self, column: Column) -> Money? {
  // A cell that isn't blank is read exactly, or refused.
  claim if succeeds { (result is none) == not @cells.has(column) }
  claim if succeeds and result is some(amount) {
    invoice.Cents.read(@cells[column].replace(",", "")) == amount
  }

  claim if succeeds and @cells.get(column) is some(cell) { has_no_stray_comma(cell) }

  wanted = "whole cents, such as 1234.50, with up to 15 digits before the point"
  @parsed(column, wanted, parse_money)
}

spec fn is_percentage(cell: Str, percent: invoice.SixPlaces) -> Bool {
  invoice.SixPlaces.read(cell.trim_suffix("%").trim()) == percent
}

pub fn Row.tax_rate(self) -> Percent? {
  claim if succeeds { (result is none) == not @cells.has(:tax_rate) }
  claim if succeeds and result is some(rate) { is_percentage(@cells[:tax_rate], rate) }

  @parsed(:tax_rate, "a percentage such as 20 or 7.7%, with up to 6 decimal places", parse_percent)
}

pub fn Row.discount_percent(self) -> DiscountPercent? {
  claim if succeeds { (result is none) == not @cells.has(:discount_percent) }
  claim if succeeds and result is some(percent) {
    is_percentage(@cells[:discount_percent], percent)
  }

  wanted = "a percentage from 0 to 100, with up to 6 decimal places"
  @parsed(:discount_percent, wanted, cell => DiscountPercent.of(try parse_percent(cell)))
}
