// A sale is the same whether its prices are quoted before tax or with it. These tests compare the
// two, so they check how a gross price is split without repeating Python's formula for that.
import ./arithmetic { Arithmetic }
import ./convention { Convention, Prices, Rounding, TaxBy }
import ./generated { Mills, Quantity }
import ./invoice { Figure, Line, Money, Part, Percent, Step, Terms }

// Unlike a generated.Item, these goods have no discount, since a fixed one would mean something
// else in each kind of price. They have many more rates, since each rate splits a gross
// differently.
data Goods { quantity: Quantity, net_price: Mills, rate: TaxPercent }
type TaxPercent = Int where 0 <= it <= 30
type Sale = List<Goods> where 1 <= it.size <= 4

type FivePlaces = Decimal(5)

fn Goods.line(self, prices: Prices) -> Line {
  percent_of_net = if prices is :net { 100 } else { 100 + @rate }
  Line {
    quantity: "{@quantity}",
    unit_price: "{FivePlaces.units(@net_price * percent_of_net)}",
    tax_rate: Percent(@rate),
  }
}

// An amount that's rounded before it's taxed is no longer the same sale. So these tests leave out
// tax by rate, and only round amounts in total.
const all_but_rate: List<TaxBy> = [:unit, :line, :invoice, :display]

// Returns this figure for each line and for the total, under each of these ways of taxing.
fn printed(
  sale: Sale,
  figure: Figure,
  prices: Prices,
  rounding: Rounding,
  ways: [TaxBy] = all_but_rate,
) -> List<List<Money>> {
  parts = List.filled_by(sale.size, index => Part.line(index)) + [Part.total]
  Arithmetic.recompute(
    Terms { lines: sale.map(item => item.line(prices)) },
    parts.map(part => Step { part, figure }),
    ways.map(tax_by => Convention { prices, amounts_by: :total, tax_by, rounding }),
  )
}

test "tax that's rounded first is the same however the prices are quoted" (sale: Sale) {
  for rounding in Rounding.all {
    expect printed(sale, :tax, :gross_tax_first, rounding) == printed(sale, :tax, :net, rounding)
  }
}

test "tax-down gives the same tax even if the net is taken out first" (sale: Sale) {
  expect printed(sale, :tax, :gross_net_first, :tax_down) == printed(sale, :tax, :net, :tax_down)
}

// These ways of taxing have to split the sale's gross just once.
fn expect_same_net(sale: Sale, ways: [TaxBy]) {
  for rounding in Rounding.all.filter(rounding => rounding is not :tax_down) {
    expect printed(sale, :net, :gross_net_first, rounding, ways)
      == printed(sale, :net, :net, rounding, ways)
  }
}

test "a net that's rounded first is the same however the prices are quoted" (sale: Sale) {
  expect_same_net(sale, [:invoice, :display])
  for item in sale {
    expect_same_net([item], [:line])
    expect_same_net([Goods { ..item, quantity: 1 }], [:unit])
  }
}
