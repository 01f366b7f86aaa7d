// What a discount has to do to an invoice. These tests don't repeat Python's formulas.
import ./arithmetic { Arithmetic }
import ./convention { Convention }
import ./generated { Item, Items, Rate, WholePercent }
import ./invoice { DiscountPercent, Figure, Part, Step, Terms }

const all_conventions = convention.all()

// A fixed discount is taken off a free item even on a credit note, so a test of its
// direction needs each item to be either a charge or a credit.
type PricedItem = Item where it.quantity != 0 and it.price != 0
type PricedItems = List<PricedItem> where 1 <= it.size <= 4

fn terms_of(items: [Item], percent_off: WholePercent = 0) -> Terms {
  Terms { lines: items.map(item => item.line()), discount_percent: DiscountPercent(percent_off) }
}

// Returns the amounts at these steps under each convention, in cents.
fn cents(
  terms: Terms,
  steps: [Step],
  conventions: [Convention] = all_conventions,
) -> List<List<Int>> {
  Arithmetic.recompute(terms, steps, conventions).map(row => row.map(amount => amount.units))
}

test "a credit note undoes its invoice, and shows the same discounts" (
  items: PricedItems,
  percent_off: WholePercent,
) {
  set_time_limit(120s)
  parts = List.filled_by(items.size, index => Part.line(index)) + [Part.discount, Part.total]
  steps = parts.flat_map(part => Figure.all.map(figure => Step { part, figure }))
  returned = items.map(item => Item { ..item, quantity: -item.quantity })
  credited = cents(terms_of(returned, percent_off), steps)
  for how, charged in cents(terms_of(items, percent_off), steps) {
    for index, step in steps {
      if step.figure is :discount {
        expect credited[how][index] == charged[index] and charged[index] >= 0
      } else {
        expect credited[how][index] == -charged[index]
      }
    }
  }
}

test "a fixed discount makes a charge or a credit smaller by just that much" (item: PricedItem) {
  // The price is in whole cents and has no tax, so nothing is rounded.
  price = item.price.abs().round_up(10) * item.price.sign()
  plain = Item { ..item, price, rate: :exempt, percent_off: 0 }
  full = plain.quantity * price / 10
  expected = (full.abs() - plain.cents_off) * full.sign()
  for amounts in cents(terms_of([plain]), [Step { part: :total, figure: :gross }]) {
    expect amounts == [expected]
  }
}

test "under amounts by discount, the rates' shares add up to the discount on the subtotal" (
  items: Items,
  percent_off: WholePercent,
) {
  set_time_limit(120s)
  for how in all_conventions.filter(how => how.amounts_by is :discount) {
    figure: Figure = if how.prices is :net { :net } else { :gross }
    steps = [Step { part: :discount, figure: :discount }, Step { part: :subtotal, figure }]
      + Rate.all.map(rate => Step { part: :rate(rate.percent), figure })
    amounts = cents(terms_of(items, percent_off), steps, [how])[0]
    (discount, subtotal) = (amounts[0], amounts[1])
    expect subtotal - amounts[2..].sum() == discount * subtotal.sign()

    // It's rounded once, so it's less than a cent from the exact one.
    expect (discount * 100 - subtotal.abs() * percent_off).abs() < 100
  }
}
