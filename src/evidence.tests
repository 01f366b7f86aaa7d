import ./samples { bolts, by_line, by_rate }

test "an invoice that breaks its convention is shown the nearest ones that match" {
  evidence = gather(Trial.run(bolts("1", [(:total, :net, 4.26), (:total, :tax, 0.84)])), [by_line])
  expect evidence.differences.map(difference => difference.excess()) == [-0.02]
  expect evidence.alternatives == [
    Convention { ..by_line, tax_by: :unit },
    Convention { ..by_line, rounding: :down },
    Convention { ..by_line, rounding: :tax_down },
  ]
}

test "of tied conventions, the one that gets furthest is used" {
  trial = Trial.run(bolts("1", [(:total, :tax, 0.85), (:total, :gross, 15.11)]))
  evidence = gather(trial, [by_line, by_rate])
  expect evidence.compared_with == by_rate and evidence.alternatives.is_empty()
  expect evidence.differences.map(difference => difference.excess()) == [10]
}

test "a disputed invoice is compared with a convention that it breaks" {
  evidence = gather(Trial.run(bolts("1", [(:total, :tax, 0.86)])), [by_line, by_rate])
  expect evidence.compared_with == by_rate and evidence.alternatives.has(by_line)
}

test "with no likely convention, the closest of all is used" {
  evidence = gather(Trial.run(bolts("1", [(:total, :tax, 1.00)])), [])
  expect evidence.differences.map(difference => difference.expected) == [0.90]  // 0.15 a unit
}
