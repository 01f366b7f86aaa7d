// These tests call the real Python. Their answers were worked out by hand.
import ./invoice { Figure, Line, Part, Percent }
import ./samples { by_line }

fn amounts(terms: Terms, part: Part, figures: [Figure], how: Convention) -> Text {
  steps = figures.map(figure => Step { part, figure })
  Arithmetic.recompute(terms, steps, [how])[0].map(amount => "{amount}").join(" ")
}

fn totals(lines: [Line], how: Convention) -> Text {
  amounts(Terms { lines }, :total, [:net, :tax, :gross], how)
}

test "amounts are rounded by unit, by discount, by line or only in total" {
  // Each line is 10.05 less 10%, or 9.045.
  line = Line { quantity: "3", unit_price: "3.35", tax_rate: 0, discount_percent: 10 }
  terms = Terms { lines: [line, line] }
  (amounts_by, first_line, total) = each(
    (convention.AmountsBy.unit, "0.99 9.06", "18.12"),
    (convention.AmountsBy.discount, "1.01 9.04", "18.08"),
    (convention.AmountsBy.line, "1.00 9.05", "18.10"),
    (convention.AmountsBy.total, "1.01 9.05", "18.09"),
  )
  how = Convention { ..by_line, amounts_by }
  expect amounts(terms, :line(0), [:discount, :net], how) == first_line
  expect amounts(terms, :total, [:net], how) == total
}

test "tax is rounded by unit, by line, by rate or by invoice" {
  // The exact taxes are 0.426, 0.426 and 0.1035.
  standard = Line { quantity: "3", unit_price: "0.71", tax_rate: 20 }
  lines = [standard, standard, Line { quantity: "1", unit_price: "2.07", tax_rate: 5 }]
  expect totals(lines, Convention { ..by_line, tax_by: :unit }) == "6.33 0.94 7.27"
  expect totals(lines, Convention { ..by_line, tax_by: :line }) == "6.33 0.96 7.29"
  expect totals(lines, Convention { ..by_line, tax_by: :rate }) == "6.33 0.95 7.28"
  expect totals(lines, Convention { ..by_line, tax_by: :invoice }) == "6.33 0.96 7.29"
}

test "a spreadsheet's totals needn't add up" {
  lines = [Line { quantity: "1", unit_price: "10.024", tax_rate: 10 }]
  how = Convention { ..by_line, amounts_by: :total, tax_by: :display }
  expect totals(lines, how) == "10.02 1.00 11.03"
}

test "each way of rounding treats a credit as it does a charge" {
  (quantity, sign) = each(("1", ""), ("-1", "-"))
  lines = [Line { quantity, unit_price: "1.245", tax_rate: 10 }]
  (rounding, net, tax) = each(
    (convention.Rounding.half_up, "1.25", "0.13"),
    (convention.Rounding.half_even, "1.24", "0.12"),
    (convention.Rounding.down, "1.24", "0.12"),
    (convention.Rounding.up, "1.25", "0.13"),
    (convention.Rounding.tax_down, "1.25", "0.12"),
  )
  expect amounts(Terms { lines }, :total, [:net, :tax], Convention { ..by_line, rounding })
    == "{sign}{net} {sign}{tax}"
}

test "a price that includes tax is split with the tax or the net first" {
  lines = [Line { quantity: "1", unit_price: "9.99", tax_rate: 20 }]  // 8.325 and 1.665
  expect totals(lines, Convention { ..by_line, prices: :gross_tax_first }) == "8.32 1.67 9.99"
  expect totals(lines, Convention { ..by_line, prices: :gross_net_first }) == "8.33 1.66 9.99"
}

test "taxes with endless digits add up to an exact tie" {
  // The taxes are a sixth and a third of a cent above 1.00 each.
  lines = [
    Line { quantity: "1", unit_price: "6.01", tax_rate: 20 },
    Line { quantity: "1", unit_price: "3.01", tax_rate: 50 },
  ]
  how = Convention { ..by_line, prices: :gross_tax_first, tax_by: :invoice }
  expect totals(lines, how) == "7.01 2.01 9.02"
  expect totals(lines, Convention { ..how, rounding: :half_even }) == "7.02 2.00 9.02"
}

test "a digit far beyond the cents still counts" {
  lines = [Line { quantity: "1", unit_price: "1.004{"9".repeat(100)}", tax_rate: 0 }]
  expect totals(lines, by_line) == "1.00 0.00 1.00"
}

test "an invoice's discount comes off each rate, and a fixed one off its line" {
  lines = [
    Line { quantity: "1", unit_price: "12.10", tax_rate: 20, fixed_discount: 2 },
    Line { quantity: "1", unit_price: "20.10", tax_rate: 5 },
  ]
  terms = Terms { lines, discount_percent: 5 }
  expect amounts(terms, :subtotal, [:net], by_line) == "30.20"
  expect amounts(terms, :discount, [:discount], by_line) == "1.52"
  expect amounts(terms, :rate(20), [:net, :tax], by_line) == "9.59 1.92"
  expect amounts(terms, :total, [:net, :tax, :gross], by_line) == "28.68 2.88 31.56"
}

test "a rate that no line has comes to nothing" {
  terms = Terms { lines: [Line { quantity: "1", unit_price: "5", tax_rate: 20 }] }
  expect amounts(terms, :rate(7), [:net, :tax], each(convention.all())) == "0.00 0.00"
}

test "an amount beyond Money's range is refused" {
  line = Line { quantity: "1", unit_price: "999999999999999.99", tax_rate: 0 }
  expect totals([line], by_line) == "999999999999999.99 0.00 999999999999999.99"
  expect totals([line, Line { ..line, unit_price: "0.01" }], by_line) fails TooLarge {}
}

test "the fraction of a percentage counts, in a line's discount, an invoice's and a tax rate" {
  // 1,000.00 less 12.5% is 875.00, and 2.25% of that is 19.6875. 8.875% of 855.31 is 75.9087625.
  line = Line { quantity: "1", unit_price: "1000", tax_rate: 8.875, discount_percent: 12.5 }
  terms = Terms { lines: [line], discount_percent: 2.25 }
  how = Convention { ..by_line, tax_by: :rate }
  expect amounts(terms, :line(0), [:discount, :net], how) == "125.00 875.00"
  expect amounts(terms, :discount, [:discount], how) == "19.69"
  expect amounts(terms, :total, [:net, :tax, :gross], how) == "855.31 75.91 931.22"
}

test "tax-down rounds tax toward zero even if the net is taken out first" {
  how = Convention { ..by_line, prices: :gross_net_first, rounding: :tax_down }
  kept = Line { quantity: "1", unit_price: "100", tax_rate: 0 }
  returned = Line { quantity: "-1", unit_price: "1.04", tax_rate: 20 }  // Its tax is -0.1733…
  expect totals([kept, returned], Convention { ..how, tax_by: :invoice }) == "99.13 -0.17 98.96"

  texts = Line { quantity: "1000", unit_price: "0.004", tax_rate: 20 }
  expect totals([texts], Convention { ..how, tax_by: :unit }) == "4.00 0.00 4.00"
}

test "a net that's taken out first is rounded from the exact net" {
  // The gross is 24.813, and its net is 20.6775. Even that of 24.81 is 20.675.
  lines = [Line { quantity: "3", unit_price: "9.19", tax_rate: 20, discount_percent: 10 }]
  tax_by = each(convention.TaxBy.line, convention.TaxBy.invoice)
  how = Convention { ..by_line, prices: :gross_net_first, amounts_by: :total, tax_by }
  expect totals(lines, how) == "20.68 4.13 24.81"
}

test "a fixed discount is only added if quantity times price is below zero, however slightly" {
  (quantity, unit_price, expected) = each(
    ("-1", "10", "-9.00 -1.80 -10.80"),
    ("1", "-10", "-9.00 -1.80 -10.80"),
    ("-1", "-10", "9.00 1.80 10.80"),
    ("-1", "0.001", "1.00 0.20 1.20"),
    ("-1", "0", "-1.00 -0.20 -1.20"),
    ("-0", "10", "-1.00 -0.20 -1.20"),
  )
  line = Line { quantity, unit_price, tax_rate: 20, fixed_discount: 1 }
  expect totals([line], Convention { ..by_line, tax_by: each(convention.TaxBy.all) }) == expected
}

// Returns each line's net, less its share of 5% off the invoice. Each line has a rate of its own.
fn nets_after_discount(prices: [(Str, Percent)], how: Convention) -> Text {
  lines = prices.map(((price, tax_rate)) => Line { quantity: "1", unit_price: price, tax_rate })
  terms = Terms { lines, discount_percent: 5 }
  lines.map(line => amounts(terms, :rate(line.tax_rate), [:net], how)).join(" ")
}

test "a shared discount's odd cents go to the largest sum, and in a tie to the highest rate" {
  how = Convention { ..by_line, amounts_by: :discount }

  // The shares are 0.51 and 1.01, which is a cent more than 1.51.
  expect nets_after_discount([("10.10", 20), ("20.10", 5)], how) == "9.59 19.10"

  // The shares are 0.50 each, which is two cents less than 2.02.
  expect nets_after_discount([("10.08", 5), ("10.08", 20), ("10.08", 0), ("10.08", 7)], how)
    == "9.58 9.56 9.58 9.58"

  // The shares come to 0.40, which is a cent less than 0.41. The credit ties with the first line.
  expect nets_after_discount([("10.05", 5), ("-10.05", 7), ("4.08", 20), ("4.08", 0)], how)
    == "9.55 -9.56 3.88 3.88"
}

test "only amounts by discount moves a cent between the rates" {
  how = Convention { ..by_line, amounts_by: each(:unit, :line, :total) }
  expected = if how.amounts_by is :total { "9.60 19.10" } else { "9.59 19.09" }
  expect nets_after_discount([("10.10", 20), ("20.10", 5)], how) == expected
}
