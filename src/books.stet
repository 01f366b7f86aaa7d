// Puts the spreadsheet's rows together as each supplier's invoices.
import ./grouping { grouped }
import ./invoice { Discount, Figure, Invoice, Line, Money, Part, Printed, Step, Supplier, Terms }
import ./sheet { Column, Row }

type Kind = line | subtotal | discount | rate | total

// A cell that a row has no use for is refused, so that nothing is silently left out.
table has_use(kind: Kind, column: Column) -> Bool {
  _         | :supplier or :invoice or :kind        => true
  :line     | _                                     => true
  :discount | :discount_percent or :discount_amount => true
  :discount | _                                     => false
  :rate     | :tax_rate                             => true
  _         | :net or :tax or :gross                => true
  _         | _                                     => false
}

table column_for(figure: Figure) -> Column {
  :discount => :discount_amount
  :net      => :net
  :tax      => :tax
  :gross    => :gross
}

// The claims below rely on that table, so it's checked against the columns' names.
claim every figure: Figure {
  column_for(figure).name == if figure is :discount { "discount_amount" } else { figure.name }
}

spec fn is_supplier_of(supplier: Supplier, rows: [Row]) -> Bool {
  opaque
  rows.size > 0
    and rows[0].cells.get(:supplier) == supplier.name
    and grouped(rows, :invoice) returns groups
    and supplier.invoices.size == groups.size
    and every index, entry in supplier.invoices {
      read_invoice(groups[index]) returns from_rows and entry == from_rows
    }
}

// Suppliers and invoices are in the order in which they first appear.
pub fn read(text: Str) -> List<Supplier> {
  claim if succeeds {
    sheet.rows(text) returns rows
      and grouped(rows, :supplier) returns groups
      and result.size == groups.size
      and every index, supplier in result { is_supplier_of(supplier, groups[index]) }
  }

  grouped(sheet.rows(text), :supplier).map(read_supplier)
}

fn read_supplier(rows: [Row]) -> Supplier {
  claim if succeeds { is_supplier_of(result, rows) }

  Supplier { name: rows[0].cells[:supplier], invoices: grouped(rows, :invoice).map(read_invoice) }
}

spec fn is_kind(row: Row, kind: Kind) -> Bool {
  row.cells.get(:kind) is some(name) and name.lower_ascii() == kind.name
}

spec fn has_percentage_off(row: Row) -> Bool {
  row.discount_percent() returns some(percent) and percent > 0
}

// A line's discount_amount is only a printed amount if it's beside a percentage above zero.
spec fn prints(row: Row, figure: Figure) -> Bool {
  row.cells.has(column_for(figure))
    and (figure != :discount or not is_kind(row, :line) or has_percentage_off(row))
}

spec fn unsigned_cents(amount: Money) -> Int { max(amount.units, -amount.units) }

// This is one of the row's printed amounts, as it was typed, except that a discount has no sign.
spec fn is_amount_in(amount: Printed, row: Row) -> Bool {
  amount.row == row.number
    and prints(row, amount.step.figure)
    and row.money_in(column_for(amount.step.figure)) returns some(typed)
    and amount.amount.units
      == if amount.step.figure is :discount { unsigned_cents(typed) } else { typed.units }
}

spec fn is_line_in(line: Line, row: Row) -> Bool {
  opaque
  row.cells.get(:quantity) is some(quantity)
    and line.quantity == quantity.replace(",", "")
    and row.cells.get(:unit_price) is some(price)
    and line.unit_price == price.replace(",", "")
    and row.tax_rate() returns some(rate)
    and line.tax_rate == rate
    and row.discount_percent() returns percent
    and line.discount_percent == (percent else 0)
    and row.money_in(:discount_amount) returns fixed
    and line.fixed_discount.units
      == if has_percentage_off(row) { 0 } else { unsigned_cents(fixed else 0) }
}

// `lines_above` is the number of the invoice's lines that come before this row.
spec fn is_part_for(part: Part, row: Row, lines_above: Int) -> Bool {
  match part {
    :line(index) => is_kind(row, :line) and index == lines_above
    :subtotal => is_kind(row, :subtotal)
    :discount => is_kind(row, :discount)
    :rate(rate) => is_kind(row, :rate) and row.tax_rate() returns some(typed) and rate == typed
    :total => is_kind(row, :total)
  }
}

spec fn line_rows(rows: [Row]) -> [Row] { rows.filter(row => is_kind(row, :line)) }

// The terms have a line for each line row, in order, and the discount row's percentage, if any.
spec fn are_terms_of(terms: Terms, rows: [Row]) -> Bool {
  terms.lines.size == line_rows(rows).size
    and (every index, line in terms.lines { is_line_in(line, line_rows(rows)[index]) })
    and (terms.discount_percent == 0 or any row in rows { is_kind(row, :discount) })
    and every row in rows {
      if is_kind(row, :discount) {
        row.discount_percent() returns some(typed) and terms.discount_percent == typed
      }
    }
}

// The terms say how many lines are above the subtotal row and the discount row.
spec fn has_places_of(terms: Terms, rows: [Row]) -> Bool {
  every index, row in rows {
    above = line_rows(rows[..index]).size
    (not is_kind(row, :subtotal) or terms.lines_above_subtotal == above)
      and (not is_kind(row, :discount) or terms.lines_above_discount == above)
  }
}

spec fn comes_from(amount: Printed, rows: [Row], index: Int) -> Bool {
  0 <= index < rows.size
    and is_amount_in(amount, rows[index])
    and is_part_for(amount.step.part, rows[index], line_rows(rows[..index]).size)
}

// No amount in these rows is left out, and none is made up.
spec fn are_amounts_of(printed: [Printed], rows: [Row]) -> Bool {
  (every amount in printed {
    any index in 0..rows.size { comes_from(amount, rows, index) }
  })
    and every index, row in rows {
      every figure: Figure {
        if prints(row, figure) {
          any amount in printed {
            amount.step.figure == figure and comes_from(amount, rows, index)
          }
        }
      }
    }
}

spec fn amount_count(row: Row) -> Int { Figure.all.count(figure => prints(row, figure)) }

fn read_invoice(rows: [Row]) -> Invoice {
  claim if succeeds {
    rows.size > 0 and rows[0].cells.get(:invoice) == result.number
  }

  claim if succeeds { are_terms_of(result.terms, rows) }
  claim if succeeds { has_places_of(result.terms, rows) }
  claim if succeeds { are_amounts_of(result.printed, rows) }

  // No amount is there twice, which would get it blamed twice.
  claim if succeeds { result.printed.size == rows.sum(amount_count) }

  var terms = Terms { lines: [] }, printed = List<Printed>(), parts = Set<Part>()
  for index, row in rows {
    invariant are_terms_of(terms, rows[..index])
    invariant has_places_of(terms, rows[..index])
    invariant are_amounts_of(printed, rows[..index])
    invariant printed.size == rows[..index].sum(amount_count)
    invariant every done in rows[..index] {
      if is_kind(done, :discount) { parts.has(:discount) }
    }

    invariant every done in rows[..index] {
      if is_kind(done, :subtotal) { parts.has(:subtotal) }
    }

    kind = kind_of(row)
    part = add_terms(edit terms, row, kind)
    if parts.has(part) {
      fail row.mistake("this invoice already has this {kind.name} row")
    }

    parts.add(part)
    printed.append(printed_in(row, part))
  }

  number = rows[0].cells[:invoice]
  if terms.lines.is_empty() { fail rows[0].mistake("invoice {number} has no lines") }
  if not printed.any(amount => amount.step.part is :total) {
    fail rows[0].mistake("invoice {number} has no total row with a net, a tax or a gross")
  }

  Invoice { number, terms, printed }
}

fn kind_of(row: Row) -> Kind {
  claim if succeeds {
    every kind: Kind { is_kind(row, kind) == (kind == result) }
  }

  claim if succeeds {
    every column, _ in row.cells { has_use(result, column) }
  }

  name = row.cells.get(:kind) else fail row.missing(:kind)
  kind = Kind.from_name(name.lower_ascii()) else fail row.mistake(
    "kind is \"{name}\", but has to be line, subtotal, discount, rate or total"
  )

  for column, _ in row.cells {
    if not has_use(kind, column) {
      fail row.mistake("a {kind.name} row can't have {column.name}")
    }
  }

  kind
}

// Adds what this row says to the terms, and returns the part of the invoice that it is.
fn add_terms(edit terms: Terms, row: Row, kind: Kind) -> Part {
  match kind {
    :line => {
      index = terms.lines.size
      terms.lines.push(line_in(row))
      :line(index)
    }
    :discount => {
      terms.discount_percent = row.discount_percent() else fail row.mistake(
        "discount_percent is missing. Enter a fixed discount as a line with a negative unit_price"
      )

      terms.lines_above_discount = terms.lines.size
      :discount
    }
    :rate => :rate(row.tax_rate() else fail row.missing(:tax_rate))
    :subtotal => {
      terms.lines_above_subtotal = terms.lines.size
      :subtotal
    }
    :total => :total
  }
}

// A line's discount_amount is a fixed discount, unless it's beside a percentage above zero. Then
// it's an amount to check.
fn has_fixed_discount(row: Row) -> Bool {
  row.cells.has(:discount_amount) and (row.discount_percent() else 0) == 0
}

fn without_sign(amount: Money) -> Discount {
  claim result.units == unsigned_cents(amount)

  amount.abs()
}

fn line_in(row: Row) -> Line {
  claim if succeeds { is_line_in(result, row) }

  discount_amount = without_sign(row.money_in(:discount_amount) else 0)
  Line {
    quantity: row.number_in(:quantity) else fail row.missing(:quantity),
    unit_price: row.number_in(:unit_price) else fail row.missing(:unit_price),
    tax_rate: row.tax_rate() else fail row.missing(:tax_rate),
    discount_percent: row.discount_percent() else 0,
    fixed_discount: if has_fixed_discount(row) { discount_amount } else { 0 },
  }
}

fn printed_in(row: Row, part: Part) -> List<Printed> {
  proved require (part is :line(_)) == is_kind(row, :line)
  claim if succeeds { result.size == amount_count(row) }
  claim if succeeds {
    every amount in result { amount.step.part == part and is_amount_in(amount, row) }
  }

  claim if succeeds {
    every figure: Figure {
      if prints(row, figure) {
        any amount in result { amount.step.figure == figure }
      }
    }
  }

  var printed = List<Printed>()
  for figure in Figure.all {
    if figure is :discount and part is :line(_) and has_fixed_discount(row) { continue }
    if row.money_in(column_for(figure)) is some(typed) {
      amount: Money = if figure is :discount { without_sign(typed) } else { typed }
      printed.push(Printed { step: Step { part, figure }, amount, row: row.number })
    }
  }

  printed
}
