// Checks Python's arithmetic against a plain version in whole numbers, under every convention.
import ./arithmetic { Arithmetic }
import ./convention { Convention }
import ./invoice { Figure, Line, Money, Part, Step, Terms }

// The model counts in fractions of a cent that are so small that each of its divisions is exact.
const cent = 1_000_000 * 21_000

table Rate | percent: Int {
  exempt   | 0
  reduced  | 5
  standard | 20
  high     | 25
}

type Tenths = Int where -99 <= it <= 99
type Mills = Int where -20_000 <= it <= 20_000
type WholePercent = Int where 0 <= it <= 100
data Item { quantity: Tenths, price: Mills, rate: Rate, percent_off: WholePercent, cents_off: u8 }
type Items = List<Item> where 1 <= it.size <= 4

// What a line or a discount adds to the invoice.
data Entry { rate: Rate, quantity: Int, unit: Int, fixed: Int, amount: Int, discount: Int }

fn share(value: Int, numerator: Int, denominator: Int) -> Int {
  down = value.mul_div(numerator, denominator, :down) else panic("the model's numbers are small")
  if value.mul_div(numerator, denominator, :up) != down { panic("a division isn't exact") }
  down
}

// `tax_down` is the mode that this amount gets under the rounding of that name.
fn round(value: Int, how: Convention, tax_down: Round = :half_up) -> Int {
  mode: Round = match how.rounding {
    :half_up => :half_up
    :half_even => :half_even
    :down => :down
    :up => :up
    :tax_down => tax_down
  }

  (value.mul_div(1, cent, mode) else panic("a quotient is smaller")) * cent
}

fn line_amount(item: Item, percent_off: Int, how: Convention) -> Int {
  price = share(cent, item.price, 10)
  full = share(price, item.quantity, 10)
  match how.amounts_by {
    :unit => round(share(round(share(price, 100 - percent_off, 100), how), item.quantity, 10), how)
    :discount => round(full, how) - round(share(round(full, how), percent_off, 100), how)
    :line => round(share(full, 100 - percent_off, 100), how)
    :total => share(full, 100 - percent_off, 100)
  }
}

fn line_entry(item: Item, how: Convention) -> Entry {
  unit = share(cent, item.price * (100 - item.percent_off), 1000)
  fixed = Int(item.cents_off) * cent
  amount = line_amount(item, item.percent_off, how) - fixed
  Entry {
    rate: item.rate,
    quantity: item.quantity,
    unit: if how.amounts_by is :unit { round(unit, how) } else { unit },
    fixed,
    amount,
    discount: line_amount(item, 0, how) - amount,
  }
}

fn amount_at(rate: Rate, entries: [Entry]) -> Int {
  entries.filter(entry => entry.rate == rate).sum(entry => entry.amount)
}

fn discount_entry(rate: Rate, lines: [Entry], percent_off: Int, how: Convention) -> Entry {
  exact = share(amount_at(rate, lines), percent_off, 100)
  discount = if how.amounts_by is :total { exact } else { round(exact, how) }
  Entry { rate, quantity: 10, unit: -discount, fixed: 0, amount: -discount, discount }
}

fn exact_tax(amount: Int, rate: Rate, how: Convention) -> Int {
  share(amount, rate.percent, if how.prices is :net { 100 } else { 100 + rate.percent })
}

fn round_tax(tax: Int, amount: Int, how: Convention) -> Int {
  if how.prices is not :gross_net_first { return round(tax, how, :down) }
  round(amount, how) - round(round(amount, how) - tax, how, :up)
}

fn tax_on(amount: Int, rate: Rate, how: Convention) -> Int {
  round_tax(exact_tax(amount, rate, how), amount, how)
}

// Returns the discount, the net, the tax and the gross.
fn figures(entries: [Entry], how: Convention) -> List<Int> {
  exact_amount = entries.sum(entry => entry.amount)
  exact = entries.sum(entry => exact_tax(entry.amount, entry.rate, how))
  amount = match how.tax_by {
    :unit | :line | :invoice => round(exact_amount, how)
    :rate => Rate.all.sum(rate => round(amount_at(rate, entries), how))
    :display => exact_amount
  }

  tax = match how.tax_by {
    :unit => entries.sum(entry => {
      units = share(tax_on(entry.unit, entry.rate, how), entry.quantity, 10)
      round(units, how, :down) - tax_on(entry.fixed, entry.rate, how)
    })
    :line => entries.sum(entry => tax_on(entry.amount, entry.rate, how))
    :rate => Rate.all.sum(rate => tax_on(round(amount_at(rate, entries), how), rate, how))
    :invoice => round_tax(exact, exact_amount, how)
    :display => exact
  }

  (net, gross) = if how.prices is :net { (amount, amount + tax) } else { (amount - tax, amount) }
  discount = entries.sum(entry => entry.discount)
  [round(discount, how), round(net, how), round(tax, how, :down), round(gross, how)]
}

// Returns the figures of each part, in the order of `parts_of`.
fn model(items: [Item], percent_off: Int, how: Convention) -> List<Int> {
  lines = items.map(item => line_entry(item, how))
  discounts = Rate.all.map(rate => discount_entry(rate, lines, percent_off, how))
  everything = lines + discounts
  var amounts = lines.flat_map(line => figures([line], how))
  amounts.append(figures(lines, how) + figures(discounts, how))
  for rate in Rate.all {
    amounts.append(figures(everything.filter(e => e.rate == rate), how))
  }

  amounts.append(figures(everything, how))
  amounts.map(amount => amount / cent)
}

fn parts_of(items: [Item]) -> List<Part> {
  var parts = List.filled_by(items.size, index => Part.line(index))
  parts.append([:subtotal, :discount])
  for rate in Rate.all { parts.push(:rate(invoice.Percent(rate.percent))) }
  parts.push(:total)
  parts
}

type OnePlace = Decimal(1)
type ThreePlaces = Decimal(3)

fn Item.line(self) -> Line {
  Line {
    quantity: "{OnePlace.units(@quantity)}",
    unit_price: "{ThreePlaces.units(@price)}",
    tax_rate: invoice.Percent(@rate.percent),
    discount_percent: invoice.DiscountPercent(@percent_off),
    fixed_discount: Money.units(@cents_off),
  }
}

test "Python agrees with the model at every step" (items: Items, percent_off: WholePercent) {
  set_time_limit(120s)
  terms = Terms {
    lines: items.map(item => item.line()),
    discount_percent: invoice.DiscountPercent(percent_off),
  }

  steps = parts_of(items).flat_map(part => Figure.all.map(figure => Step { part, figure }))
  conventions = convention.all()
  results = Arithmetic.recompute(terms, steps, conventions)
  for index, how in conventions {
    expect (how, results[index].map(amount => amount.units))
      == (how, model(items, percent_off, how))
  }
}
