// Checks Python's arithmetic against a plain version in exact fractions, under every convention.
import big { Integer }
import random { Rng }
import ./arithmetic { Arithmetic }
import ./convention { Convention }
import ./generated { Item, Items, Rate, WholePercent }
import ./invoice { DiscountPercent, Figure, Line, Money, Part, Percent, Step, Terms }

// An exact number of cents, units or anything else. The denominator is positive.
data Fraction { numerator: Integer, denominator: Integer }

fn fraction(numerator: Int, denominator: Int = 1) -> Fraction {
  Fraction { numerator: Integer.from_int(numerator), denominator: Integer.from_int(denominator) }
}

fn Fraction.times(self, other: Fraction) -> Fraction {
  Fraction {
    numerator: @numerator.mul(other.numerator),
    denominator: @denominator.mul(other.denominator),
  }
}

fn Fraction.negated(self) -> Fraction { Fraction { ..self, numerator: @numerator.neg() } }

fn Fraction.plus(self, other: Fraction) -> Fraction {
  if @denominator == other.denominator {
    return Fraction { ..self, numerator: @numerator.add(other.numerator) }
  }

  Fraction {
    numerator: @numerator.mul(other.denominator).add(other.numerator.mul(@denominator)),
    denominator: @denominator.mul(other.denominator),
  }
}

fn Fraction.minus(self, other: Fraction) -> Fraction { @plus(other.negated()) }

fn sum_of<T>(items: [T], value: fn(T) -> Fraction) -> Fraction {
  if items.is_empty() { return fraction(0) }
  var sum = value(items[0])
  for item in items[1..] { sum = sum.plus(value(item)) }
  sum
}

// A percentage is counted in millionths of a percent.
const hundred_percent = 100_000_000

fn off(value: Fraction, percent: DiscountPercent) -> Fraction {
  value.times(fraction(percent.units, hundred_percent))
}

fn less(value: Fraction, percent: DiscountPercent) -> Fraction {
  value.times(fraction(hundred_percent - percent.units, hundred_percent))
}

fn read_number(text: Str) -> Fraction {
  places = (text.cut('.').1 else "").size
  Fraction {
    numerator: Integer.parse_decimal(text.replace(".", "")) else panic("a Number is digits"),
    denominator: Integer.from_int(10).pow(places),
  }
}

// What a line or a discount adds to the invoice. Its amounts are in cents.
data Entry {
  rate: Percent,
  quantity: Fraction,
  unit: Fraction,
  fixed: Fraction,
  amount: Fraction,
  discount: Fraction,
}

// `tax_down` is the mode that this amount gets under the rounding of that name.
fn whole_cents(value: Fraction, how: Convention, tax_down: Round = :half_up) -> Int {
  mode: Round = match how.rounding {
    :half_up => :half_up
    :half_even => :half_even
    :down => :down
    :up => :up
    :tax_down => tax_down
  }

  value.numerator.div_rounded(value.denominator, mode)?.to_int()
    else panic("the model's amounts are small")
}

fn round(value: Fraction, how: Convention, tax_down: Round = :half_up) -> Fraction {
  fraction(whole_cents(value, how, tax_down))
}

fn line_amount(
  quantity: Fraction,
  price: Fraction,
  percent: DiscountPercent,
  how: Convention,
) -> Fraction {
  full = price.times(quantity)
  match how.amounts_by {
    :unit => round(round(less(price, percent), how).times(quantity), how)
    :discount => round(full, how).minus(round(off(round(full, how), percent), how))
    :line => round(less(full, percent), how)
    :total => less(full, percent)
  }
}

fn line_entry(line: Line, how: Convention) -> Entry {
  quantity = read_number(line.quantity)
  price = read_number(line.unit_price).times(fraction(100))
  unit = less(price, line.discount_percent)
  is_credit = quantity.times(price).numerator.negative
  fixed = fraction(if is_credit { -line.fixed_discount.units } else { line.fixed_discount.units })
  amount = line_amount(quantity, price, line.discount_percent, how).minus(fixed)
  Entry {
    rate: line.tax_rate,
    quantity,
    unit: if how.amounts_by is :unit { round(unit, how) } else { unit },
    fixed,
    amount,
    discount: line_amount(quantity, price, 0, how).minus(amount),
  }
}

// Returns each rate that the entries have, with their amount at that rate.
fn by_rate(entries: [Entry]) -> List<(Percent, Fraction)> {
  Set.of(entries.map(entry => entry.rate)).map(rate => {
    (rate, sum_of(entries.filter(entry => entry.rate == rate), entry => entry.amount))
  })
}

// Under amounts by discount, one rate gets what the others leave of the discount on all the lines.
fn share_of(rate: Percent, lines: [Entry], percent: DiscountPercent, how: Convention) -> Fraction {
  exact = off(sum_of(lines.filter(line => line.rate == rate), line => line.amount), percent)
  if how.amounts_by is :total { return exact }
  if how.amounts_by is not :discount { return round(exact, how) }

  in_order =
    by_rate(lines).sorted_by(((at, amount)) => (-whole_cents(amount, how).abs(), -at.units))
  if rate != in_order[0].0 { return round(exact, how) }
  whole = round(off(sum_of(lines, line => line.amount), percent), how)
  whole.minus(sum_of(in_order[1..], ((_, amount)) => round(off(amount, percent), how)))
}

fn discount_entries(lines: [Entry], percent: DiscountPercent, how: Convention) -> List<Entry> {
  by_rate(lines).map(((rate, _)) => {
    discount = share_of(rate, lines, percent, how)
    credit = discount.negated()
    Entry {
      rate,
      quantity: fraction(1),
      unit: credit,
      fixed: fraction(0),
      amount: credit,
      discount,
    }
  })
}

fn exact_tax(amount: Fraction, rate: Percent, how: Convention) -> Fraction {
  whole = if how.prices is :net { hundred_percent } else { hundred_percent + rate.units }
  amount.times(fraction(rate.units, whole))
}

fn round_tax(tax: Fraction, amount: Fraction, how: Convention) -> Fraction {
  if how.rounding is :tax_down { return round(tax, how, :down) }
  if how.prices is not :gross_net_first { return round(tax, how) }
  round(amount, how).minus(round(amount.minus(tax), how))
}

fn tax_on(amount: Fraction, rate: Percent, how: Convention) -> Fraction {
  round_tax(exact_tax(amount, rate, how), amount, how)
}

fn exact_tax_of(entries: [Entry], how: Convention) -> Fraction {
  sum_of(entries, entry => exact_tax(entry.amount, entry.rate, how))
}

// Returns the discount, the net, the tax and the gross.
fn figures(entries: [Entry], how: Convention) -> List<Int> {
  exact_amount = sum_of(entries, entry => entry.amount)
  amount = match how.tax_by {
    :unit | :line | :invoice => round(exact_amount, how)
    :rate => sum_of(by_rate(entries), ((_, at_rate)) => round(at_rate, how))
    :display => exact_amount
  }

  tax = match how.tax_by {
    :unit => sum_of(entries, entry => {
      units = tax_on(entry.unit, entry.rate, how).times(entry.quantity)
      round(units, how, :down).minus(tax_on(entry.fixed, entry.rate, how))
    })
    :line => sum_of(entries, entry => tax_on(entry.amount, entry.rate, how))
    :rate => sum_of(by_rate(entries), ((rate, at_rate)) => tax_on(round(at_rate, how), rate, how))
    :invoice => round_tax(exact_tax_of(entries, how), exact_amount, how)
    :display => exact_tax_of(entries, how)
  }

  (net, gross) = if how.prices is :net {
    (amount, amount.plus(tax))
  } else {
    (amount.minus(tax), amount)
  }

  [
    whole_cents(sum_of(entries, entry => entry.discount), how).abs(),
    whole_cents(net, how),
    whole_cents(tax, how, :down),
    whole_cents(gross, how),
  ]
}

fn above_or_all(lines: [Entry], above: Size) -> [Entry] {
  if above == 0 { lines } else { lines[..above] }
}

// Returns the four figures of each part in turn, in cents.
fn model(terms: Terms, parts: [Part], how: Convention) -> List<Int> {
  lines = terms.lines.map(line => line_entry(line, how))
  discounted = above_or_all(lines, terms.lines_above_discount)
  discounts = discount_entries(discounted, terms.discount_percent, how)
  everything = lines + discounts
  parts.flat_map(part => match part {
    :line(index) => figures(lines[index..index + 1], how)
    :subtotal => figures(above_or_all(lines, terms.lines_above_subtotal), how)
    :discount => figures(discounts, how)
    :rate(rate) => figures(everything.filter(entry => entry.rate == rate), how)
    :total => figures(everything, how)
  })
}

// Compares every figure of every part, with a summary row for each of these rates.
fn expect_agreement(terms: Terms, rates: [Percent], conventions: [Convention]) {
  var parts = List.filled_by(terms.lines.size, index => Part.line(index))
  parts.append([:subtotal, :discount])
  for rate in rates { parts.push(:rate(rate)) }
  parts.push(:total)

  steps = parts.flat_map(part => Figure.all.map(figure => Step { part, figure }))
  results = Arithmetic.recompute(terms, steps, conventions)
  for index, how in conventions {
    expect (terms, how, results[index].map(amount => amount.units))
      == (terms, how, model(terms, parts, how))
  }
}

type OnePlace = Decimal(1)

// The quantity is taken as tenths, so that even a price in whole cents needs rounding.
fn line_in_tenths(item: Item) -> Line {
  Line { ..item.line(), quantity: "{OnePlace.units(item.quantity)}" }
}

// Round numbers often land on half a cent, where the ways of rounding differ.
test "Python agrees with the model at every step" (
  items: Items,
  percent_off: WholePercent,
  subtotal_place: u8,
  discount_place: u8,
) {
  set_time_limit(120s)
  terms = Terms {
    lines: items.map(line_in_tenths),
    discount_percent: DiscountPercent(percent_off),
    lines_above_subtotal: Int(subtotal_place) % (items.size + 1),
    lines_above_discount: Int(discount_place) % (items.size + 1),
  }

  expect_agreement(terms, Rate.all.map(rate => rate.percent), convention.all())
}

// It has up to this many digits before the point and up to 12 after it, and may be negative.
fn draw_number(edit rng: Rng, whole_digits: Int) -> Text {
  sign = if rng.below(5) == 0 { "-" } else { "" }
  whole = rng.below(10.pow(rng.between(1, whole_digits)))
  places = rng.between(0, 12)
  if places == 0 { return "{sign}{whole}" }
  "{sign}{whole}.{rng.below(10.pow(places)).zero_pad(places)}"
}

// Returns less than `limit` percent, in millionths, of which up to six places are used.
fn draw_millionths(edit rng: Rng, limit: Int) -> Int {
  millionths = rng.below(limit * 1_000_000)
  millionths - millionths % 10.pow(rng.between(0, 6))
}

fn draw_line(edit rng: Rng, rates: [Percent]) -> Line {
  Line {
    quantity: draw_number(edit rng, 4),
    unit_price: draw_number(edit rng, 9),
    tax_rate: rates[rng.below(rates.size)],
    discount_percent: DiscountPercent.units(draw_millionths(edit rng, 100)),
    fixed_discount: Money.units(rng.between(0, 100_000) * rng.below(2)),
  }
}

// These are drawn from a seed, since generated values lean toward small ones, and a percentage's
// sixth place is only worth a cent in an amount of millions.
test "Python agrees with the model on large amounts and at every decimal place" (seed: u32) {
  set_time_limit(120s)
  var rng = random.new(seed)
  var rates = [150, 30].map(limit => Percent.units(draw_millionths(edit rng, limit)))
  rates.push(rates[1] + 0.000001)  // Rates that are nearly the same are still taxed apart.
  lines = List.filled_by(rng.between(1, 4), _ => draw_line(edit rng, rates))
  terms = Terms {
    lines,
    discount_percent: DiscountPercent.units(draw_millionths(edit rng, 100)),
    lines_above_subtotal: rng.between(0, lines.size),
    lines_above_discount: rng.between(0, lines.size),
  }

  expect_agreement(terms, rates, rng.sample(convention.all(), 30))
}

test "Python agrees with the model on six-place percentages under every convention" {
  line = Line { quantity: "1234.5678", unit_price: "98765.4321987", tax_rate: 8.875001 }
  lines = [
    Line { ..line, discount_percent: 12.345678, fixed_discount: 1234.57 },
    Line { ..line, quantity: "-77.7", discount_percent: 0.000001 },
    Line { ..line, tax_rate: 8.875, discount_percent: 33.333333 },
  ]
  expect_agreement(Terms { lines, discount_percent: 2.499999 }, [8.875, 8.875001], convention.all())
}
