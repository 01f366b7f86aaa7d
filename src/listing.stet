// Lists conventions in a few rows. Dozens can tie, so those that differ in one choice share a row.
import unicode
import ./convention { AmountsBy, Convention, Prices, Rounding, TaxBy }

// A cell for each of the four choices. It stands for every combination of one label from each cell.
type Row = List<List<Text>>

const headings: List<Text> = ["prices", "amounts by", "tax by", "rounding"]
const label_counts = [Prices.all.size, AmountsBy.all.size, TaxBy.all.size, Rounding.all.size]

fn row_for(how: Convention) -> Row {
  [[how.prices.label], [how.amounts_by.name], [how.tax_by.name], [how.rounding.label]]
}

// Joins the rows that are alike outside this column.
fn merged(rows: [Row], column: Size) -> List<Row> {
  rows.group_by(row => row[..column] + row[column + 1..]).values().map(alike => {
    var row = alike[0]
    row[column] = alike.flat_map(other => other[column])
    row
  })
}

// The table covers each of these conventions once, and no others.
pub fn table_of(conventions: [Convention]) -> Text {
  var rows = conventions.map(row_for)
  for column in reverse 0..headings.size { rows = merged(rows, column) }
  unicode.format_table([headings] + rows.map(cells_of), [])
}

fn cells_of(row: Row) -> List<Text> {
  List.filled_by(row.size, column => {
    if row[column].size == label_counts[column] { "any" } else { row[column].join(", ") }
  })
}
