// What it means for an invoice to have just what its rows give. Only claims use these functions.
part of invoice_rows

spec fn is_kind(row: Row, kind: Kind) -> Bool {
  row.cells.get(:kind) is some(name) and name.lower_ascii() == kind.name
}

spec fn has_percentage_off(row: Row) -> Bool {
  row.discount_percent() returns some(percent) and percent > 0
}

// A line's discount_amount is only a printed amount if it's beside a percentage above zero.
spec fn prints(row: Row, figure: Figure) -> Bool {
  row.cells.has(column_for(figure))
    and (figure != :discount or not is_kind(row, :line) or has_percentage_off(row))
}

spec fn are_figures_to_check(figures: [Figure], row: Row) -> Bool {
  if is_kind(row, :line) and not has_percentage_off(row) { return figures == [:net, :tax, :gross] }
  figures == [:discount, :net, :tax, :gross]
}

spec fn unsigned_cents(amount: Money) -> Int { max(amount.units, -amount.units) }

// This is one of the row's printed amounts, as it was typed, except that a discount has no sign.
spec fn is_amount_in(amount: Printed, row: Row) -> Bool {
  amount.row == row.number
    and prints(row, amount.step.figure)
    and row.money_in(column_for(amount.step.figure)) returns some(typed)
    and amount.amount.units
      == if amount.step.figure is :discount { unsigned_cents(typed) } else { typed.units }
}

spec fn is_line_in(line: Line, row: Row) -> Bool {
  opaque
  row.cells.get(:quantity) is some(quantity)
    and line.quantity == quantity.replace(",", "")
    and row.cells.get(:unit_price) is some(price)
    and line.unit_price == price.replace(",", "")
    and row.tax_rate() returns some(rate)
    and line.tax_rate == rate
    and row.discount_percent() returns percent
    and line.discount_percent == (percent else 0)
    and row.money_in(:discount_amount) returns fixed
    and line.fixed_discount.units
      == if has_percentage_off(row) { 0 } else { unsigned_cents(fixed else 0) }
}

// `lines_above` is the number of the invoice's lines that come before this row.
spec fn is_part_for(part: Part, row: Row, lines_above: Int) -> Bool {
  match part {
    :line(index) => is_kind(row, :line) and index == lines_above
    :subtotal => is_kind(row, :subtotal)
    :discount => is_kind(row, :discount)
    :rate(rate) => is_kind(row, :rate) and row.tax_rate() returns some(typed) and rate == typed
    :total => is_kind(row, :total)
  }
}

spec fn line_rows(rows: [Row]) -> [Row] { rows.filter(row => is_kind(row, :line)) }

// The terms have a line for each line row, in order, and the discount row's percentage, if any.
spec fn are_terms_of(terms: Terms, rows: [Row]) -> Bool {
  terms.lines.size == line_rows(rows).size
    and (every index, line in terms.lines { is_line_in(line, line_rows(rows)[index]) })
    and (terms.discount_percent == 0 or any row in rows { is_kind(row, :discount) })
    and every row in rows {
      if is_kind(row, :discount) {
        row.discount_percent() returns some(typed) and terms.discount_percent == typed
      }
    }
}

// The terms say how many lines are above the subtotal row and the discount row.
spec fn has_places_of(terms: Terms, rows: [Row]) -> Bool {
  every index, row in rows {
    above = line_rows(rows[..index]).size
    (not is_kind(row, :subtotal) or terms.lines_above_subtotal == above)
      and (not is_kind(row, :discount) or terms.lines_above_discount == above)
  }
}

spec fn comes_from(amount: Printed, rows: [Row], index: Int) -> Bool {
  0 <= index < rows.size
    and is_amount_in(amount, rows[index])
    and is_part_for(amount.step.part, rows[index], line_rows(rows[..index]).size)
}

// No amount in these rows is left out, and none is made up.
spec fn are_amounts_of(printed: [Printed], rows: [Row]) -> Bool {
  (every amount in printed {
    any index in 0..rows.size { comes_from(amount, rows, index) }
  })
    and every index, row in rows {
      every figure: Figure {
        if prints(row, figure) {
          any amount in printed {
            amount.step.figure == figure and comes_from(amount, rows, index)
          }
        }
      }
    }
}

spec fn amount_count(row: Row) -> Int { Figure.all.count(figure => prints(row, figure)) }
