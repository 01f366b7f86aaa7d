import ./invoice { Line, Part }
import ./samples { bolts, bolts_with_total_row, invoice_for, unit_down, unit_up }

// Unrounded, the bolts have a net of 4.26, a tax of 0.85 and a gross of 5.11.
test "rounding is only large if a total is more than 1.00 from the unrounded one, either way" {
  cases: List<(Money, Money, List<Cents>)> = [
    (5.26, 0.85, []),
    (5.26, 0.86, [1.00, 0.01]),
    (5.27, 0.86, [1.01]),
    (3.26, 0.86, []),
    (3.25, 0.86, [-1.01]),
  ]
  (net, tax, excesses) = each(cases)
  trial = Trial.run(bolts([(:total, :net, net), (:total, :tax, tax)]))
  expect printed_differences(trial, :net).map(difference => difference.excess()) == excesses
}

test "with no gross, the net and the tax are both listed if only their sum is over the limit" {
  cases: List<(Int, Int, List<Int>)> = [
    (50, 50, []),
    (50, 51, [50, 51]),
    (100, 1, [100, 1]),
    (100, -100, []),
    (101, 50, [101]),
    (-50, 101, [101]),
    (101, -101, [101, -101]),
  ]
  (in_net, in_tax, listed) = each(cases)
  sign = each(1, -1)
  (net, tax) = (Money.units(426 + sign * in_net), Money.units(85 + sign * in_tax))
  trial = Trial.run(bolts([(:subtotal, :gross, 5.11), (:total, :net, net), (:total, :tax, tax)]))
  expect printed_differences(trial, :net).map(difference => sign * difference.excess().units)
    == listed
}

test "a printed gross takes the place of the net plus the tax" {
  trial = Trial.run(bolts([(:total, :net, 5), (:total, :tax, 1.50), (:total, :gross, 5.11)]))
  expect printed_differences(trial, :net).is_empty()
}

test "only the total row counts" {
  part = each(Part.line(0), Part.subtotal, Part.rate(20))
  trial = Trial.run(bolts([(part, :net, 9), (:total, :net, 4.26)]))
  expect printed_differences(trial, :net).is_empty()
}

test "the prices give the unrounded amounts and their order" {
  wrong = bolts_with_total_row(9, 9, 9)
  (prices, expected) = each(
    (Prices.net, "4.26 0.85 5.11"),
    (Prices.gross_tax_first, "4.26 0.71 3.55"),
    (Prices.gross_net_first, "4.26 3.55 0.71"),
  )
  found = printed_differences(Trial.run(wrong), prices)
  expect found.map(difference => "{difference.expected}").join(" ") == expected
}

test "what a convention gives only counts on the total row, and over 1.00 either way" {
  part = each(Part.line(0), Part.subtotal, Part.rate(0), Part.total)
  (quantity, is_over) = each(("200", false), ("202", true))
  line = Line { quantity: Text(quantity), unit_price: "0.005", tax_rate: 0 }
  entry = invoice_for([line], [(part, :net, 0), (:total, :tax, 0)])
  expect is_given_by(Trial.run(entry), each(unit_up, unit_down)) == (is_over and part is :total)
}

// Rounding up adds half a cent to each unit's net, and as much to its tax.
test "the net and the tax count together as a gross would, whatever was printed" {
  (quantity, is_over) = each(("100", false), ("102", true), ("-102", true))
  part = each(Part.subtotal, Part.total)
  line = Line { quantity: Text(quantity), unit_price: "0.025", tax_rate: 20 }
  entry = invoice_for([line], [(part, :gross, 0), (:total, :net, 2.55), (:total, :tax, 0.51)])
  expect is_given_by(Trial.run(entry), Convention { ..unit_up, tax_by: :unit }) == is_over
}
