// Conventions, invoices and spreadsheets that several modules' tests use.
import ./convention { Convention }
import ./invoice { Figure, Invoice, Line, Money, Part, Printed, Step, Terms }

pub const by_line = Convention {
  prices: :net,
  amounts_by: :line,
  tax_by: :line,
  rounding: :half_up,
}

pub const by_rate = Convention { ..by_line, tax_by: :rate }

// The pins have an unrounded net of 10.00. This gives 100.00, and `unit_down` gives 0.00.
pub const unit_up = Convention { ..by_line, amounts_by: :unit, rounding: :up }
pub const unit_down = Convention { ..unit_up, rounding: :down }

// Each of the printed amounts has a row of its own.
pub fn invoice_for(lines: [Line], amounts: [(Part, Figure, Money)], number: Str = "1") -> Invoice {
  var printed = List<Printed>()
  for row, (part, figure, amount) in amounts {
    printed.push(Printed { step: Step { part, figure }, amount, row })
  }

  Invoice { number, terms: Terms { lines }, printed }
}

const three_bolts = Line { quantity: "3", unit_price: "0.71", tax_rate: 20 }

// Two lines of 2.13 at 20%. The tax is 0.84 by unit, 0.86 by line and 0.85 by rate.
pub fn bolts(amounts: [(Part, Figure, Money)], number: Str = "1") -> Invoice {
  invoice_for([three_bolts, three_bolts], amounts, number)
}

// The same lines, with these three amounts together on the total row.
pub fn bolts_with_total_row(net: Money, tax: Money, gross: Money) -> Invoice {
  figures = [(Figure.net, net), (Figure.tax, tax), (Figure.gross, gross)]
  printed = figures.map(((figure, amount)) => {
    Printed { step: Step { part: :total, figure }, amount, row: 2 }
  })

  Invoice { number: "1", terms: Terms { lines: [three_bolts, three_bolts] }, printed }
}

// The invoice is for 10,000 at 0.001 and 20%, and prints just this amount on its total row.
pub fn pins(figure: Figure, amount: Money) -> Invoice {
  line = Line { quantity: "10000", unit_price: "0.001", tax_rate: 20 }
  invoice_for([line], [(:total, figure, amount)])
}

// Returns a spreadsheet with these rows, and every column that's read.
pub fn with_headings(rows: Str) -> Text {
  "supplier,invoice,kind,quantity,unit_price,discount_percent,discount_amount,"
    + "tax_rate,net,tax,gross\n{rows}\n"
}
