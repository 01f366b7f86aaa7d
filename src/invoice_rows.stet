// Builds an invoice from its rows. The terms that the claims use are in invoice_rows_spec.stet.
part invoice_rows_spec

import ./invoice { Discount, Figure, Invoice, Line, Money, Part, Printed, Step, Terms }
import ./sheet { Column, Row }

type Kind = line | subtotal | discount | rate | total

// A cell that a row has no use for is refused, so that nothing is silently left out.
table has_use(kind: Kind, column: Column) -> Bool {
  _         | :supplier or :invoice or :kind        => true
  :line     | _                                     => true
  :discount | :discount_percent or :discount_amount => true
  :discount | _                                     => false
  :rate     | :tax_rate                             => true
  _         | :net or :tax or :gross                => true
  _         | _                                     => false
}

table column_for(figure: Figure) -> Column {
  :discount => :discount_amount
  :net      => :net
  :tax      => :tax
  :gross    => :gross
}

// The claims below rely on that table, so it's checked against the columns' names.
claim every figure: Figure {
  column_for(figure).name == if figure is :discount { "discount_amount" } else { figure.name }
}

pub fn read_invoice(rows: [Row]) -> Invoice {
  claim if succeeds {
    rows.size > 0 and rows[0].cells.get(:invoice) == result.number
  }

  claim if succeeds { are_terms_of(result.terms, rows) }
  claim if succeeds { has_places_of(result.terms, rows) }
  claim if succeeds { are_amounts_of(result.printed, rows) }

  // No amount is there twice, which would get it blamed twice.
  claim if succeeds { result.printed.size == rows.sum(amount_count) }

  var terms = Terms { lines: [] }, printed = List<Printed>(), parts = Set<Part>()
  for index, row in rows {
    invariant are_terms_of(terms, rows[..index])
    invariant has_places_of(terms, rows[..index])
    invariant are_amounts_of(printed, rows[..index])
    invariant printed.size == rows[..index].sum(amount_count)
    invariant every done in rows[..index] {
      if is_kind(done, :discount) { parts.has(:discount) }
    }

    invariant every done in rows[..index] {
      if is_kind(done, :subtotal) { parts.has(:subtotal) }
    }

    kind = kind_of(row)
    part = add_terms(edit terms, row, kind)
    if parts.has(part) {
      fail row.mistake("this invoice already has this {kind.name} row")
    }

    parts.add(part)
    printed.append(printed_in(row, part))
  }

  number = rows[0].cells[:invoice]
  if terms.lines.is_empty() { fail rows[0].mistake("invoice {number} has no lines") }
  if not printed.any(amount => amount.step.part is :total) {
    fail rows[0].mistake("invoice {number} has no total row with a net, a tax or a gross")
  }

  Invoice { number, terms, printed }
}

fn kind_of(row: Row) -> Kind {
  claim if succeeds {
    every kind: Kind { is_kind(row, kind) == (kind == result) }
  }

  claim if succeeds {
    every column, _ in row.cells { has_use(result, column) }
  }

  name = row.cells.get(:kind) else fail row.missing(:kind)
  kind = Kind.from_name(name.lower_ascii()) else fail row.mistake(
    "kind is \"{name}\", but has to be line, subtotal, discount, rate or total"
  )

  for column, _ in row.cells {
    if not has_use(kind, column) {
      fail row.mistake("a {kind.name} row can't have {column.name}")
    }
  }

  kind
}

// Adds what this row says to the terms, and returns the part of the invoice that it is.
fn add_terms(edit terms: Terms, row: Row, kind: Kind) -> Part {
  match kind {
    :line => {
      index = terms.lines.size
      terms.lines.push(line_in(row))
      :line(index)
    }
    :discount => {
      terms.discount_percent = row.discount_percent() else fail row.mistake(
        "discount_percent is missing. Enter a fixed discount as a line with a negative unit_price"
      )

      terms.lines_above_discount = terms.lines.size
      :discount
    }
    :rate => :rate(row.tax_rate() else fail row.missing(:tax_rate))
    :subtotal => {
      terms.lines_above_subtotal = terms.lines.size
      :subtotal
    }
    :total => :total
  }
}

// A line's discount_amount is a fixed discount, unless it's beside a percentage above zero. Then
// it's an amount to check.
fn has_fixed_discount(row: Row) -> Bool {
  row.cells.has(:discount_amount) and (row.discount_percent() else 0) == 0
}

fn without_sign(amount: Money) -> Discount {
  claim result.units == unsigned_cents(amount)

  amount.abs()
}

fn line_in(row: Row) -> Line {
  claim if succeeds { is_line_in(result, row) }

  discount_amount = without_sign(row.money_in(:discount_amount) else 0)
  Line {
    quantity: row.number_in(:quantity) else fail row.missing(:quantity),
    unit_price: row.number_in(:unit_price) else fail row.missing(:unit_price),
    tax_rate: row.tax_rate() else fail row.missing(:tax_rate),
    discount_percent: row.discount_percent() else 0,
    fixed_discount: if has_fixed_discount(row) { discount_amount } else { 0 },
  }
}

fn printed_in(row: Row, part: Part) -> List<Printed> {
  proved require (part is :line(_)) == is_kind(row, :line)
  claim if succeeds { result.size == amount_count(row) }
  claim if succeeds {
    every amount in result { amount.step.part == part and is_amount_in(amount, row) }
  }

  claim if succeeds {
    every figure: Figure {
      if prints(row, figure) {
        any amount in result { amount.step.figure == figure }
      }
    }
  }

  var printed = List<Printed>()
  for figure in Figure.all {
    if figure is :discount and part is :line(_) and has_fixed_discount(row) { continue }
    if row.money_in(column_for(figure)) is some(typed) {
      amount: Money = if figure is :discount { without_sign(typed) } else { typed }
      printed.push(Printed { step: Step { part, figure }, amount, row: row.number })
    }
  }

  printed
}
