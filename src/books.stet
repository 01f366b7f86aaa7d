// Puts the spreadsheet's rows together as each supplier's invoices.
import unicode
import ./invoice { Figure, Invoice, Line, Part, Printed, Step, Terms }
import ./sheet { Column, Row }

pub data Supplier { name: Text, invoices: List<Invoice> }

type Kind = line | subtotal | discount | rate | total

// A cell that a row has no use for is refused, so that nothing is silently left out.
table has_use(kind: Kind, column: Column) -> Bool {
  _         | :supplier or :invoice or :kind        => true
  :line     | _                                     => true
  :discount | :discount_percent or :discount_amount => true
  :discount | _                                     => false
  :rate     | :tax_rate                             => true
  _         | :net or :tax or :gross                => true
  _         | _                                     => false
}

table column_for(figure: Figure) -> Column {
  :discount => :discount_amount
  :net      => :net
  :tax      => :tax
  :gross    => :gross
}

// Suppliers and invoices are in the order in which they first appear.
pub fn read(text: Str) -> List<Supplier> {
  grouped(sheet.rows(text), :supplier).map(rows => Supplier {
    name: rows[0].cells[:supplier],
    invoices: grouped(rows, :invoice).map(read_invoice),
  })
}

// Returns the rows for each name in this column, whatever its case. No group is empty.
fn grouped(rows: [Row], column: Column) -> List<List<Row>> {
  rows
    .group_by(row => unicode.name_key(row.cells.get(column) else fail row.missing(column)))
    .values()
}

fn read_invoice(rows: [Row]) -> Invoice {
  var terms = Terms { lines: [] }, printed = List<Printed>(), parts = Set<Part>()
  for row in rows {
    kind = kind_of(row)
    part = add_terms(edit terms, row, kind)
    if parts.has(part) {
      fail row.mistake("this invoice already has this {kind.name} row")
    }

    parts.add(part)
    printed.append(printed_in(row, part))
  }

  number = rows[0].cells[:invoice]
  if terms.lines.is_empty() { fail rows[0].mistake("invoice {number} has no lines") }
  if not printed.any(amount => amount.step.part is :total) {
    fail rows[0].mistake("invoice {number} has no total row with a net, a tax or a gross")
  }

  Invoice { number, terms, printed }
}

fn kind_of(row: Row) -> Kind {
  name = row.cells.get(:kind) else fail row.missing(:kind)
  kind = Kind.from_name(name.lower_ascii()) else fail row.mistake(
    "kind is \"{name}\", but has to be line, subtotal, discount, rate or total"
  )

  for column, _ in row.cells {
    if not has_use(kind, column) {
      fail row.mistake("a {kind.name} row can't have {column.name}")
    }
  }

  kind
}

// Adds what this row says to the terms, and returns the part of the invoice that it is.
fn add_terms(edit terms: Terms, row: Row, kind: Kind) -> Part {
  match kind {
    :line => {
      index = terms.lines.size
      terms.lines.push(line_in(row))
      :line(index)
    }
    :discount => {
      terms.discount_percent = row.discount_percent() else fail row.mistake(
        "discount_percent is missing. Enter a fixed discount as a line with a negative unit_price"
      )

      :discount
    }
    :rate => :rate(row.tax_rate() else fail row.missing(:tax_rate))
    :subtotal => :subtotal
    :total => :total
  }
}

// A discount_amount by itself is a fixed discount. Beside a percentage, it's an amount to check.
fn has_fixed_discount(row: Row) -> Bool {
  row.cells.has(:discount_amount) and not row.cells.has(:discount_percent)
}

fn line_in(row: Row) -> Line {
  discount_amount = row.money_in(:discount_amount) else 0
  Line {
    quantity: row.number_in(:quantity) else fail row.missing(:quantity),
    unit_price: row.number_in(:unit_price) else fail row.missing(:unit_price),
    tax_rate: row.tax_rate() else fail row.missing(:tax_rate),
    discount_percent: row.discount_percent() else 0,
    fixed_discount: if has_fixed_discount(row) { discount_amount } else { 0 },
  }
}

fn printed_in(row: Row, part: Part) -> List<Printed> {
  var printed = List<Printed>()
  for figure in Figure.all {
    if figure is :discount and has_fixed_discount(row) { continue }
    if row.money_in(column_for(figure)) is some(amount) {
      printed.push(Printed { step: Step { part, figure }, amount, row: row.number })
    }
  }

  printed
}
