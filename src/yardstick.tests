import ./invoice { Line, Money, Part }
import ./samples { bolts, by_line, by_rate, pins }

// The pins have an unrounded net of 10.00. This gives 100.00, and `unit_down` gives 0.00.
const unit_up = Convention { ..by_line, amounts_by: :unit, rounding: :up }
const unit_down = Convention { ..unit_up, rounding: :down }

test "the yardsticks are the likely conventions, however wrong the invoice is" {
  trial = Trial.run(bolts("1", [(:total, :tax, each(Money(0.86), Money(99)))]))
  expect yardsticks(trial, [by_line, by_rate]) == [by_line, by_rate]
}

test "with no likely convention, the yardstick is the one that the report compares with" {
  trial = Trial.run(bolts("1", [(:total, :tax, 1.00)]))
  expect yardsticks(trial, []) == [Convention { ..unit_up, tax_by: :unit }]
}

test "heavy rounding adds the unrounded convention, whatever was printed" {
  how = Convention { ..each(unit_up, unit_down), prices: each(:net, :gross_net_first) }
  trial = pins(:net, each(Money(10), Money(100)))
  expect yardsticks(trial, [how]) == [how, unrounded(how.prices)]
}

test "the convention that the report compares with may round heavily too" {
  expect yardsticks(pins(:net, 100.01), [])
    == [Convention { ..unit_up, tax_by: :unit }, unrounded(:net)]
}

test "only the first in README.md's order counts, however they're listed" {
  gross_up = Convention { ..unit_up, prices: :gross_tax_first }
  expect yardsticks(pins(:net, 10), [gross_up, by_line]) == [gross_up, by_line]
  expect yardsticks(pins(:net, 10), [by_line, unit_up]) == [by_line, unit_up, unrounded(:net)]
}

test "rounding is only heavy if it moves the total row by more than 1.00, either way" {
  part = each(Part.line(0), Part.subtotal, Part.rate(0), Part.total)
  (quantity, is_far) = each(("200", false), ("202", true))
  var entry = bolts("1", [(part, :net, 0), (:total, :tax, 0)])
  entry.terms.lines = [Line { quantity: Text(quantity), unit_price: "0.005", tax_rate: 0 }]
  expect rounds_heavily(Trial.run(entry), each(unit_up, unit_down)) == (is_far and part is :total)
}

// Rounding up adds half a cent to each unit's net, and as much to its tax.
test "the net and the tax count together as a gross would, whatever was printed" {
  (quantity, is_far) = each(("100", false), ("102", true), ("-102", true))
  part = each(Part.subtotal, Part.total)
  var entry = bolts("1", [(part, :gross, 0), (:total, :net, 2.55), (:total, :tax, 0.51)])
  entry.terms.lines = [Line { quantity: Text(quantity), unit_price: "0.025", tax_rate: 20 }]
  expect rounds_heavily(Trial.run(entry), Convention { ..unit_up, tax_by: :unit }) == is_far
}
