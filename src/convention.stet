// A convention is one answer to each of four questions about how an invoice is worked out.

// Do unit prices include tax? If they do, either the tax or the net is worked out and rounded, and
// the other is what's left.
pub table Prices  | label: Str {
  net             | "net"
  gross_tax_first | "gross/tax-first"
  gross_net_first | "gross/net-first"
}

// Where is an amount first rounded: the discounted unit price, the line's discount, the line, or
// only the totals?
pub type AmountsBy = unit | discount | line | total

// Where is tax rounded? With `display`, it's rounded to be printed but is added up unrounded, as in
// a spreadsheet.
pub type TaxBy = unit | line | rate | invoice | display

// Which way are amounts rounded? With `tax_down`, tax is rounded down and all else half up.
pub table Rounding | label: Str {
  half_up          | "half-up"
  half_even        | "half-even"
  down             | "down"
  up               | "up"
  tax_down         | "tax-down"
}

pub data Convention { prices: Prices, amounts_by: AmountsBy, tax_by: TaxBy, rounding: Rounding }

// Takes prices, amounts by, tax by and rounding in turn, each in the order of its choices above.
pub spec fn is_listed_before(a: Convention, b: Convention) -> Bool {
  if a.prices != b.prices { return Int(a.prices) < Int(b.prices) }
  if a.amounts_by != b.amounts_by { return Int(a.amounts_by) < Int(b.amounts_by) }
  if a.tax_by != b.tax_by { return Int(a.tax_by) < Int(b.tax_by) }
  Int(a.rounding) < Int(b.rounding)
}

// This settles ties, so keep each question's choices in the order that README.md gives them.
pub fn Convention.sort_key(self) -> (Int, Int, Int, Int) {
  (Int(@prices), Int(@amounts_by), Int(@tax_by), Int(@rounding))
}

pub spec fn choices_apart(a: Convention, b: Convention) -> Int {
  var count = 0
  if a.prices != b.prices { count += 1 }
  if a.amounts_by != b.amounts_by { count += 1 }
  if a.tax_by != b.tax_by { count += 1 }
  if a.rounding != b.rounding { count += 1 }
  count
}

// Returns how many of the four choices differ.
pub fn Convention.distance(self, other: Convention) -> Int {
  claim result == choices_apart(self, other)

  agreements = [
    @prices == other.prices,
    @amounts_by == other.amounts_by,
    @tax_by == other.tax_by,
    @rounding == other.rounding,
  ]
  agreements.count(agrees => not agrees)
}

pub fn all() -> List<Convention> {
  claim every convention: Convention { result.has(convention) }

  Prices.all.flat_map(prices => AmountsBy.all.flat_map(amounts_by => all_with(prices, amounts_by)))
}

fn all_with(prices: Prices, amounts_by: AmountsBy) -> List<Convention> {
  TaxBy.all.flat_map(tax_by => {
    Rounding.all.map(rounding => Convention { prices, amounts_by, tax_by, rounding })
  })
}

test "there are 300 conventions, and none is repeated" {
  expect all().size == 300 and Set.of(all()).size == 300
}

test "the choices are in the order that README.md gives, which settles ties" {
  expect Prices.all.map(prices => prices.label) == ["net", "gross/tax-first", "gross/net-first"]
  expect AmountsBy.all.map(choice => choice.name) == ["unit", "discount", "line", "total"]
  expect TaxBy.all.map(choice => choice.name) == ["unit", "line", "rate", "invoice", "display"]
  expect Rounding.all.map(way => way.label) == ["half-up", "half-even", "down", "up", "tax-down"]
}
