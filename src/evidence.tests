import ./invoice { Line, Money, Part }
import ./samples { bolts, by_line, by_rate, invoice_for }

test "an invoice that breaks its convention is shown the nearest ones that match" {
  evidence = gather(Trial.run(bolts([(:total, :net, 4.26), (:total, :tax, 0.84)])), [by_line])
  expect evidence.differences.map(difference => difference.excess()) == [-0.02]
  expect evidence.alternatives == [
    Convention { ..by_line, tax_by: :unit },
    Convention { ..by_line, rounding: :down },
    Convention { ..by_line, rounding: :tax_down },
  ]
}

test "the nearest conventions that match may be several choices away" {
  // Only net prices, tax by unit and rounding up give 0.15 a unit.
  trial = Trial.run(bolts([(:total, :net, 4.26), (:total, :tax, 0.90)]))
  likely = Convention { ..by_line, prices: each(Prices.all) }
  expect gather(trial, [likely]).alternatives
    == [Convention { ..by_line, tax_by: :unit, rounding: :up }]
}

test "of tied conventions, the one that gets furthest is used" {
  trial = Trial.run(bolts([(:total, :tax, 0.85), (:total, :gross, 15.11)]))
  evidence = gather(trial, [by_line, by_rate])
  expect evidence.compared_with == by_rate and evidence.alternatives.is_empty()
  expect evidence.differences.map(difference => difference.excess()) == [10]
}

test "a disputed invoice is compared with a convention that it breaks" {
  evidence = gather(Trial.run(bolts([(:total, :tax, 0.86)])), [by_line, by_rate])
  expect evidence.compared_with == by_rate and evidence.alternatives.has(by_line)
}

test "with no likely convention, the closest of all is used" {
  evidence = gather(Trial.run(bolts([(:total, :tax, 1.00)])), [])
  expect evidence.differences.map(difference => difference.expected) == [0.90]  // 0.15 a unit
}

const with_tax = Convention { ..by_line, prices: :gross_tax_first }

test "getting further counts for more than fewer wrong amounts" {
  trial = Trial.run(bolts([(:subtotal, :tax, 0.85), (:total, :tax, 0.86), (:total, :gross, 5.12)]))
  expect trial.differences(by_line).size == 1 and trial.differences(by_rate).size == 2
  expect gather(trial, [by_line, by_rate]).compared_with == by_rate
}

// Gross prices give smaller amounts than net ones, so they're nearer to 1.00 and further from 9.00.
test "the lines show their prices if they print only nets or only grosses" {
  cases: List<(List<(Part, Figure, Money)>, Bool)> = [
    ([(:line(1), :net, 1), (:line(1), :tax, 0), (:total, :gross, 1)], true),
    ([(:line(1), :gross, 9), (:subtotal, :net, 9), (:rate(20), :net, 9)], false),
  ]
  (amounts, shows_net) = each(cases)
  gross = Convention { ..by_line, prices: each(:gross_tax_first, :gross_net_first) }
  expect gather(Trial.run(bolts(amounts)), [by_line, gross]).compared_with
    == if shows_net { by_line } else { gross }
}

test "if the lines print both a net and a gross, or neither, the smallest differences decide" {
  (amount, nearest) = each((Money(1), with_tax), (Money(9), by_line))
  (net_part, gross_part) =
    each((Part.line(0), Part.line(0)), (Part.line(0), Part.line(1)), (Part.subtotal, Part.total))
  trial = Trial.run(bolts([(net_part, :net, amount), (gross_part, :gross, amount)]))
  expect gather(trial, [by_line, with_tax]).compared_with == nearest
}

test "differences of opposite signs don't cancel" {
  // With net prices these are off by -0.26 and -0.46, and with gross ones by +0.46 and -0.32.
  trial = Trial.run(bolts([(:total, :net, 4.00), (:total, :tax, 0.40)]))
  expect gather(trial, [by_line, with_tax]).compared_with == by_line
}

test "a full tie goes by prices, amounts by, tax by and rounding, however the candidates are listed" {
  exempt = Line { quantity: "3", unit_price: "0.71", tax_rate: 0 }
  trial = Trial.run(invoice_for([exempt, exempt], [(:total, :gross, 9)]))
  in_order = [
    by_line,
    Convention { ..by_line, rounding: :down },
    by_rate,
    Convention { ..by_line, amounts_by: :total },
    with_tax,
    Convention { ..by_line, prices: :gross_net_first },
  ]
  for index, first in in_order {
    expect gather(trial, in_order[index..].reversed()).compared_with == first
  }
}
