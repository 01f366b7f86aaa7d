// Which lines a subtotal or a discount covers. These tests start from the spreadsheet's text, and
// compare one invoice with another, so they don't repeat Python's formulas.
import ./books
import ./generated { Item, Rate, WholePercent }
import ./invoice { Line, Money }
import ./samples { with_headings }
import ./trial { Trial }

// These tests each try several invoices under every convention, so their lists are shorter.
type FewItems = List<Item> where 1 <= it.size <= 3

// The amounts in these rows only say which ones to work out.
const subtotal = "A,1,subtotal,,,,,,0,0,0\n"
const total = "A,1,total,,,,,,0,0,0\n"
const summary = Rate.all.map(rate => "A,1,rate,,,,,{rate.percent},0,0,0\n").join("") + total

fn discount(percent: WholePercent) -> Text { "A,1,discount,,,{percent},0,,,,\n" }

// In a spreadsheet, a line can only have a fixed discount if it has no percentage off.
fn line_row(item: Item) -> Text {
  Line { quantity, unit_price, tax_rate, discount_percent, fixed_discount } = item.line()
  off = if discount_percent > 0 { "{discount_percent}," } else { ",{fixed_discount}" }
  "A,1,line,{quantity},{unit_price},{off},{tax_rate},,,\n"
}

fn lines(items: [Item]) -> Text { items.map(line_row).join("") }

fn tried(rows: Str) -> Trial { Trial.run(books.read(with_headings(rows))[0].invoices[0]) }

// Returns what each convention expects in the rows above the total.
fn above_total(rows: Str) -> List<List<Money>> {
  tried("{rows}{total}").expected.values().map(amounts => copy amounts[..amounts.size - 3])
}

test "lines below a subtotal or a discount never change it" (
  above: FewItems,
  below: FewItems,
  percent: WholePercent,
) {
  set_time_limit(120s)
  top = lines(above) + subtotal + discount(percent)
  expect above_total(top + lines(below)) == above_total(top)
}

test "a subtotal or a discount with no line above it covers them all" (
  items: FewItems,
  percent: WholePercent,
) {
  set_time_limit(120s)
  both = subtotal + discount(percent)
  expect above_total(both + lines(items)) == above_total(lines(items) + both)
}

test "lines below a discount are charged in full, wherever the rates and the total are" (
  above: FewItems,
  below: FewItems,
  percent: WholePercent,
) {
  set_time_limit(120s)
  top = lines(above) + summary + discount(percent)
  (goods, extras, whole) = (tried(top), tried(lines(below) + summary), tried(top + lines(below)))
  for how, added in extras.expected {
    // Only amounts that are rounded before they're summed have to add up.
    if how.amounts_by is :total or how.tax_by is :rate | :invoice | :display { continue }
    for index, amount in added {
      expect whole.expected[how][index] == goods.expected[how][index] + amount
    }
  }
}
