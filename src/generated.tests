// The types from which the tests of Python's arithmetic generate their invoices. A test that needs
// other values says why, beside its own type.
import ./invoice { DiscountPercent, Line, Money, Percent }

pub type Quantity = Int where -99 <= it <= 99
pub type Mills = Int where -20_000 <= it <= 20_000  // a price, in thousandths
pub type WholePercent = Int where 0 <= it <= 100

// With so few rates, two lines often have the same one.
pub table Rate | percent: Percent {
  exempt       | 0
  reduced      | 5
  standard     | 20
  high         | 25
}

pub data Item {
  quantity: Quantity,
  price: Mills,
  rate: Rate,
  percent_off: WholePercent,
  cents_off: u8,
}

pub type Items = List<Item> where 1 <= it.size <= 4

type ThreePlaces = Decimal(3)

pub fn Item.line(self) -> Line {
  Line {
    quantity: "{@quantity}",
    unit_price: "{ThreePlaces.units(@price)}",
    tax_rate: @rate.percent,
    discount_percent: DiscountPercent(@percent_off),
    fixed_discount: Money.units(@cents_off),
  }
}
