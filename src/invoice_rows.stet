// Builds an invoice from its rows. The spec functions for its claims are in invoice_rows_spec.stet.
part invoice_rows_spec

import ./invoice { Discount, Figure, Invoice, Line, Money, Part, Printed, Step, Terms }
import ./sheet { Column, Row }

type Kind = line | subtotal | discount | rate | total

// A cell that a row has no use for is refused, so that nothing is silently left out.
table has_use(kind: Kind, column: Column) -> Bool {
  _         | :supplier or :invoice or :kind        => true
  :line     | _                                     => true
  :discount | :discount_percent or :discount_amount => true
  :discount | _                                     => false
  :rate     | :tax_rate                             => true
  _         | :net or :tax or :gross                => true
  _         | _                                     => false
}

table column_for(figure: Figure) -> Column {
  :discount => :discount_amount
  :net      => :net
  :tax      => :tax
  :gross    => :gross
}

// The claims below rely on that table, so it's checked against the columns' names.
claim every figure: Figure {
  column_for(figure).name == if figure is :discount { "discount_amount" } else { figure.name }
}

pub fn read_invoice(rows: [Row]) -> Invoice {
  claim if succeeds {
    rows.size > 0 and rows[0].cells.get(:invoice) == result.number
  }

  claim if succeeds { are_terms_of(result.terms, rows) }
  claim if succeeds { has_places_of(result.terms, rows) }
  claim if succeeds { are_amounts_of(result.printed, rows) }

  // No amount is there twice, which would get it blamed twice.
  claim if succeeds { result.printed.size == rows.sum(amount_count) }

  var terms = Terms { lines: [] }, printed = List<Printed>(), parts = Set<Part>()
  for index, row in rows {
    invariant are_terms_of(terms, rows[..index])
    invariant has_places_of(terms, rows[..index])
    invariant are_amounts_of(printed, rows[..index])
    invariant printed.size == rows[..index].sum(amount_count)
    invariant every done in rows[..index] {
      if is_kind(done, :discount) { parts.has(:discount) }
    }

    invariant every done in rows[..index] {
      if is_kind(done, :subtotal) { parts.has(:subtotal) }
    }

    kind = kind_of(row)
    Role { part, figures } = add_terms(edit terms, row, kind)
    if parts.has(part) {
      fail row.mistake("this invoice already has this {kind.name} row")
    }

    parts.add(part)
    prove are_figures_to_check(figures, row)
    amounts = printed_in(row, part, figures)
    prove is_part_for(part, row, line_rows(rows[..index]).size)
    prove every amount in amounts { comes_from(amount, rows[..index + 1], index) }
    printed.append(amounts)
  }

  number = rows[0].cells[:invoice]
  if terms.lines.is_empty() { fail rows[0].mistake("invoice {number} has no lines") }
  if not printed.any(amount => amount.step.part is :total) {
    fail rows[0].mistake("invoice {number} has no total row with a net, a tax or a gross")
  }

  Invoice { number, terms, printed }
}

fn kind_of(row: Row) -> Kind {
  claim if succeeds {
    every kind: Kind { is_kind(row, kind) == (kind == result) }
  }

  claim if succeeds {
    every column, _ in row.cells { has_use(result, column) }
  }

  name = row.cells.get(:kind) else fail row.missing(:kind)
  kind = Kind.from_name(name.lower_ascii()) else fail row.mistake(
    "kind is \"{name}\", but has to be line, subtotal, discount, rate or total"
  )

  for column, _ in row.cells {
    if not has_use(kind, column) {
      fail row.mistake("a {kind.name} row can't have {column.name}")
    }
  }

  kind
}

// The part of the invoice that a row is, and the figures in it that are printed amounts to check.
data Role { part: Part, figures: List<Figure> = [:discount, :net, :tax, :gross] }

// Adds what this row says to the terms.
fn add_terms(edit terms: Terms, row: Row, kind: Kind) -> Role {
  match kind {
    :line => {
      index = terms.lines.size
      (line, figures) = line_in(row)
      terms.lines.push(line)
      Role { part: :line(index), figures }
    }
    :discount => {
      terms.discount_percent = row.discount_percent() else fail row.mistake(
        "discount_percent is missing. Enter a fixed discount as a line with a negative unit_price"
      )

      terms.lines_above_discount = terms.lines.size
      Role { part: :discount }
    }
    :rate => Role { part: :rate(row.tax_rate() else fail row.missing(:tax_rate)) }
    :subtotal => {
      terms.lines_above_subtotal = terms.lines.size
      Role { part: :subtotal }
    }
    :total => Role { part: :total }
  }
}

fn without_sign(amount: Money) -> Discount {
  claim result.units == unsigned_cents(amount)

  amount.abs()
}

// Returns the line, and the figures to check on it. Beside a percentage above zero, its
// discount_amount is one of those. Otherwise it's a fixed discount, and so is part of the line.
fn line_in(row: Row) -> (Line, List<Figure>) {
  claim if succeeds { is_line_in(result.0, row) }

  discount_amount = without_sign(row.money_in(:discount_amount) else 0)
  line = Line {
    quantity: row.number_in(:quantity) else fail row.missing(:quantity),
    unit_price: row.number_in(:unit_price) else fail row.missing(:unit_price),
    tax_rate: row.tax_rate() else fail row.missing(:tax_rate),
    discount_percent: row.discount_percent() else 0,
  }

  if line.discount_percent > 0 { return (line, [:discount, :net, :tax, :gross]) }
  (Line { ..line, fixed_discount: discount_amount }, [:net, :tax, :gross])
}

// Returns the amounts that the row has for these figures.
fn printed_in(row: Row, part: Part, figures: [Figure]) -> List<Printed> {
  spec is_due = are_figures_to_check(figures, row)
  claim if succeeds and is_due { result.size == amount_count(row) }
  claim if succeeds and is_due {
    every amount in result { amount.step.part == part and is_amount_in(amount, row) }
  }

  claim if succeeds and is_due {
    every figure: Figure {
      if prints(row, figure) {
        any amount in result { amount.step.figure == figure }
      }
    }
  }

  var printed = List<Printed>()
  for index, figure in figures {
    invariant printed.size == figures[..index].count(done => row.cells.has(column_for(done)))
    invariant every done in figures[..index] {
      if row.cells.has(column_for(done)) {
        any amount in printed { amount.step.figure == done }
      }
    }

    if row.money_in(column_for(figure)) is some(typed) {
      amount: Money = if figure is :discount { without_sign(typed) } else { typed }
      printed.push(Printed { step: Step { part, figure }, amount, row: row.number })
    }
  }

  printed
}
