import ./invoice { Part }
import ./samples { bolts, by_line }

// By line, each line of the bolts has a net of 2.13, and the totals are 4.26, 0.86 and 5.12.
test "the gap is the largest difference on any row, ignoring its sign" {
  cases: List<(Money, Money, Cents)> = [
    (2.13, 0.86, 0),
    (2.00, 0.87, 0.13),
    (2.14, 0.80, 0.06),
    (2.18, 0.81, 0.05),
  ]
  (line_net, total_tax, expected) = each(cases)
  trial = Trial.run(bolts([(:line(0), :net, line_net), (:total, :tax, total_tax)]))
  expect gap(trial, by_line) == expected
}

test "the overcharge is in the total's gross, or else in its net and tax together" {
  cases: List<(List<(Part, Figure, Money)>, Cents)> = [
    ([(:total, :net, 9), (:total, :tax, 9), (:total, :gross, 5.10)], -0.02),
    ([(:total, :net, 9), (:total, :gross, 5.12)], 0),
    ([(:total, :net, 4.36), (:total, :tax, 0.83)], 0.07),
    ([(:line(0), :gross, 9), (:subtotal, :gross, 9), (:total, :net, 4.36)], 0.10),
    ([(:rate(20), :net, 9), (:total, :tax, 0.83)], -0.03),
  ]
  (amounts, expected) = each(cases)
  expect overcharge(Trial.run(bolts(amounts)), by_line) == expected
}

test "a gap and an overcharge may be larger than any amount" {
  most: Money = 999_999_999_999_999.99
  trial = Trial.run(bolts([(:total, :net, -most), (:total, :tax, -most)]))
  expect gap(trial, by_line) == 1_000_000_000_000_004.25
  expect overcharge(trial, by_line) == -2_000_000_000_000_005.10
}

test "a span compares amounts with their signs" {
  expect Span.of([0.01, -0.23, 0.17]) == Span { least: -0.23, greatest: 0.17 }
}

test "an invoice gets the first action that fits" {
  cases: List<(Cents, Cents, Tolerance, Action)> = [
    (0, 0, 0.05, :ok),
    (0, 0, 0, :ok),
    (0, 0.05, 0.05, :harmless),
    (0.05, 0.05, 0.05, :harmless),
    (0.05, 0.06, 0.05, :check),
    (0, 0.01, 0, :check),
    (0.06, 9, 0.05, :query),
    (0.01, 0.01, 0, :query),
  ]
  (least, greatest, tolerance, expected) = each(cases)
  expect action_for(Span { least, greatest }, tolerance) == expected
}
