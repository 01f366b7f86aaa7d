// Conventions, invoices and spreadsheets that several modules' tests use.
import ./convention { Convention }
import ./invoice { Figure, Invoice, Line, Money, Part, Printed, Step, Terms }
import ./trial { Trial }

pub const by_line = Convention {
  prices: :net,
  amounts_by: :line,
  tax_by: :line,
  rounding: :half_up,
}

pub const by_rate = Convention { ..by_line, tax_by: :rate }

// The pins have an unrounded net of 10.00. This gives 100.00, and `unit_down` gives 0.00.
pub const unit_up = Convention { ..by_line, amounts_by: :unit, rounding: :up }
pub const unit_down = Convention { ..unit_up, rounding: :down }

// Two lines of 2.13 at 20%. The tax is 0.84 by unit, 0.86 by line and 0.85 by rate.
pub fn bolts(number: Str, amounts: [(Part, Figure, Money)]) -> Invoice {
  line = Line { quantity: "3", unit_price: "0.71", tax_rate: 20 }
  var printed = List<Printed>()
  for row, (part, figure, amount) in amounts {
    printed.push(Printed { step: Step { part, figure }, amount, row })
  }

  Invoice { number, terms: Terms { lines: [line, line] }, printed }
}

// The invoice is for 10,000 at 0.001 and 20%, and prints just this amount on its total row.
pub fn pins(figure: Figure, amount: Money) -> Trial {
  var entry = bolts("1", [(:total, figure, amount)])
  entry.terms.lines = [Line { quantity: "10000", unit_price: "0.001", tax_rate: 20 }]
  Trial.run(entry)
}

// Returns a spreadsheet with these rows, and every column that's read.
pub fn with_headings(rows: Str) -> Text {
  "supplier,invoice,kind,quantity,unit_price,discount_percent,discount_amount,"
    + "tax_rate,net,tax,gross\n{rows}\n"
}
