import ./samples { by_line, by_rate }

test "conventions that differ in one choice share a row" {
  conventions = convention.all().filter(how => {
    how == Convention { ..by_line, amounts_by: how.amounts_by }
      or how == by_rate
      or how == Convention { ..by_rate, rounding: :half_even }
  })

  expect table_of(conventions).lines() == [
    "prices  amounts by  tax by  rounding",
    "net     any         line    half-up",
    "net     line        rate    half-up, half-even",
  ]
}

// Reads a printed row as a person would.
fn covers(line: Str, how: Convention) -> Bool {
  labels = [how.prices.label, how.amounts_by.name, how.tax_by.name, how.rounding.label]
  for column, cell in line.replace(", ", ",").words().list() {
    if cell != "any" and not cell.split(',').has(labels[column]) { return false }
  }

  true
}

fn expect_exact_table(conventions: [Convention]) {
  table_text = table_of(conventions)
  rows = table_text.lines()[1..]
  for how in convention.all() {
    expect rows.count(row => covers(row, how)) == if conventions.has(how) { 1 } else { 0 }
  }
}

test "the table lists all of a few conventions, and no others" (chosen: Set<Convention>) {
  expect_exact_table(chosen.keys())
}

test "the table lists all of many conventions, and no others" (left_out: Set<Convention>) {
  expect_exact_table(convention.all().filter(how => not left_out.has(how)))
}
