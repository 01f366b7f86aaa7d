// An invoice, as the bookkeeper supplies it.

pub type Cents = Decimal(2)

// The range leaves room to subtract any amount from any other.
pub type Money = Cents where -1_000_000_000_000_000 < it < 1_000_000_000_000_000

// Invoices print a discount with either sign, so only its size is kept.
pub type Discount = Money where 0 <= it

pub type SixPlaces = Decimal(6)
pub type Percent = SixPlaces where 0 <= it
pub type DiscountPercent = SixPlaces where 0 <= it <= 100

// A quantity or a unit price. It stays as text, so that Python gets all of its decimal places.
pub type Number = Text where is_number(it)

fn is_number(text: Str) -> Bool {
  (whole, fraction) = text.trim_prefix("-").cut('.')
  is_digits(whole) and (fraction is none or (fraction is some(digits) and is_digits(digits)))
}

fn is_digits(text: Str) -> Bool {
  not text.is_empty() and text.bytes.all(byte => byte.is_digit())
}

pub data Line {
  quantity: Number,
  unit_price: Number,
  tax_rate: Percent,
  discount_percent: DiscountPercent = 0,
  fixed_discount: Discount = 0,  // This comes off the whole line, or is added to a credit.
}

// All that an invoice's amounts are worked out from. The subtotal and the discount each cover the
// lines above them, or all of the lines if none is.
pub data Terms {
  lines: List<Line>,
  discount_percent: DiscountPercent = 0,
  lines_above_subtotal: Size = 0,
  lines_above_discount: Size = 0,
}

// A part of an invoice. `line` holds an index into the lines, `subtotal` is its lines together
// before the invoice's own discount, and `rate` is the summary for one tax rate.
pub type Part = line(Size) | subtotal | discount | rate(Percent) | total
pub type Figure = discount | net | tax | gross

// One amount in an invoice's working, such as the second line's tax.
pub data Step { part: Part, figure: Figure }

// Returns what the report and the triage call this step.
pub fn Step.label(self) -> Text {
  match @part {
    :line(index) => "line {index + 1} {@figure.name}"
    :subtotal => "subtotal {@figure.name}"
    :discount => "invoice discount"
    :rate(rate) => "{@figure.name} at {rate.text().without_trailing_zeros()}%"
    :total => "total {@figure.name}"
  }
}

// `row` is where the amount is in the bookkeeper's spreadsheet.
pub data Printed { step: Step, amount: Money, row: Size }

// With nothing printed, every convention would match.
pub data Invoice { number: Text, terms: Terms, printed: List<Printed> } where printed.size > 0

// Returns where the total row's figure is in `printed`, or none if that's left blank.
pub fn Invoice.find_total(self, figure: Figure) -> Size? {
  spec step = Step { part: :total, figure }
  claim (result is none) == every printed in @printed { printed.step != step }
  claim if result is some(index) { index < @printed.size and @printed[index].step == step }

  @printed.find_where(printed => printed.step == Step { part: :total, figure })
}

pub data Supplier { name: Text, invoices: List<Invoice> }

test "a number is plain digits, with an optional sign and fraction" {
  expect is_number(each("0", "-3", "0.0000166667", "007.50"))
  expect not is_number(each("", "-", "--1", "1.", ".5", "1.2.3", "1,5", "1e3", "1_0", "NaN", "٣"))
}
