import ./invoice { Money }
import ./samples { bolts, by_line, by_rate, pins, unit_down, unit_up }

test "the yardsticks are the likely conventions, however wrong the invoice is" {
  trial = Trial.run(bolts([(:total, :tax, each(Money(0.86), Money(99)))]))
  expect yardsticks(trial, [by_line, by_rate]) == [by_line, by_rate]
}

test "with no likely convention, the yardstick is the one that the report compares with" {
  trial = Trial.run(bolts([(:total, :tax, 1.00)]))
  expect yardsticks(trial, []) == [Convention { ..unit_up, tax_by: :unit }]
}

test "large rounding adds the unrounded convention, whatever was printed" {
  how = Convention { ..each(unit_up, unit_down), prices: each(:net, :gross_net_first) }
  trial = Trial.run(pins(:net, each(Money(10), Money(100))))
  expect yardsticks(trial, [how]) == [how, unrounded(how.prices)]
}

test "the convention that the report compares with may give large rounding too" {
  expect yardsticks(Trial.run(pins(:net, 100.01)), [])
    == [Convention { ..unit_up, tax_by: :unit }, unrounded(:net)]
}

test "only the first in README.md's order counts, however they're listed" {
  gross_up = Convention { ..unit_up, prices: :gross_tax_first }
  trial = Trial.run(pins(:net, 10))
  expect yardsticks(trial, [gross_up, by_line]) == [gross_up, by_line]
  expect yardsticks(trial, [by_line, unit_up]) == [by_line, unit_up, unrounded(:net)]
}
