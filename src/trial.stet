// An invoice that has been recomputed under every convention, and how it compares with each.
import ./arithmetic { Arithmetic }
import ./convention { Convention, Prices }
import ./invoice { Cents, Figure, Invoice, Money, Part, Printed, Supplier }

// `expected` has what each convention would print, in the order of `invoice.printed`.
pub type Trial {
  pub readonly invoice: Invoice,
  pub readonly expected: Map<Convention, List<Money>>,
}
  // No convention is left untried, and no printed amount is left without one to compare with.
  claim every how: Convention { @expected.has(how) }
  claim every _, amounts in @expected { amounts.size == @invoice.printed.size }

// Python's answer lacks a convention or an amount, or has too many.
pub data WrongAnswer {}

spec fn is_taken_from(
  expected: Map<Convention, List<Money>>,
  asked: [Convention],
  answered: [List<Money>],
) -> Bool {
  asked.size == answered.size and every how, amounts in expected {
    any index in 0..asked.size { asked[index] == how and answered[index] == amounts }
  }
}

pub fn Trial.run(take invoice: Invoice) -> Trial {
  claim if succeeds { result.invoice == old invoice }

  // The expected amounts are Python's, for this invoice's terms and steps and for that convention.
  claim if succeeds {
    any Arithmetic.recompute(terms, asked_steps, asked) returned answered {
      terms == result.invoice.terms
        and asked_steps == result.invoice.printed.map(printed => printed.step)
        and is_taken_from(result.expected, asked, answered)
    }
  }

  conventions = convention.all()
  steps = invoice.printed.map(printed => printed.step)
  answers = Arithmetic.recompute(invoice.terms, steps, conventions)
  if answers.size != conventions.size { fail WrongAnswer {} }
  if answers.any(amounts => amounts.size != steps.size) { fail WrongAnswer {} }

  var expected = Map<Convention, List<Money>>()
  for index, how in conventions { expected[how] = answers[index] }

  Trial { invoice, expected }
}

pub data CannotRecompute { message: Text }

pub spec fn are_trials_of(trials: [Trial], supplier: Supplier) -> Bool {
  trials.size == supplier.invoices.size
    and every index, tried in trials { tried.invoice == supplier.invoices[index] }
}

pub fn try_invoices(supplier: Supplier) -> List<Trial> {
  claim if succeeds { are_trials_of(result, supplier) }

  supplier.invoices.map(entry => Trial.run(entry) catch e {
    why = match e {
      arithmetic.TooLarge(_) => "an amount has more than 15 digits before the point"
      WrongAnswer(_) => "the answer from Python is incomplete"
    }

    fail CannotRecompute { message: "invoice {entry.number} from {supplier.name}: {why}" }
  })
}

pub spec fn Trial.is_reproduced_by(self, how: Convention) -> Bool {
  every index, printed in @invoice.printed { printed.amount == @expected[how][index] }
}

pub fn Trial.matches(self, how: Convention) -> Bool {
  claim result == @is_reproduced_by(how)

  amounts = @expected[how]
  for index, printed in @invoice.printed {
    if printed.amount != amounts[index] { return false }
  }

  true
}

// The working goes through the lines, the subtotal, the discount, the rates and the total.
pub spec fn is_earlier_stage(a: Part, b: Part) -> Bool {
  match a {
    :line(_) => b is not :line(_)
    :subtotal => b is :discount | :rate(_) | :total
    :discount => b is :rate(_) | :total
    :rate(_) => b is :total
    :total => false
  }
}

// A row goes through the discount, the figure that the prices give, the figure that's rounded, and
// then the remaining one.
pub spec fn is_earlier_figure(a: Figure, b: Figure, prices: Prices) -> Bool {
  given: Figure = if prices is :net { :net } else { :gross }
  rounded: Figure = if prices is :gross_net_first { :net } else { :tax }
  a != b and b != :discount and (a == :discount or a == given or (a == rounded and b != given))
}

// This is the order of the working. Within a stage, it follows the spreadsheet's rows.
pub spec fn comes_before(a: Printed, b: Printed, how: Convention) -> Bool {
  if is_earlier_stage(a.step.part, b.step.part) { return true }
  if is_earlier_stage(b.step.part, a.step.part) { return false }
  a.row < b.row or (a.row == b.row and is_earlier_figure(a.step.figure, b.step.figure, how.prices))
}

// An amount's place in the working: its stage, its row, and its place within that row.
pub data Position { stage: Int, row: Size, figure: Int }
pub Position is Ordered

table stage_of(part: Part) -> Int {
  :line(_)  => 0
  :subtotal => 1
  :discount => 2
  :rate(_)  => 3
  :total    => 4
}

// A figure comes after those that it's worked out from.
table place_in_row(prices: Prices, figure: Figure) -> Int {
  _                | :discount => 0
  :net             | :net      => 1
  :net             | :tax      => 2
  :net             | :gross    => 3
  _                | :gross    => 1
  :gross_tax_first | :tax      => 2
  :gross_tax_first | :net      => 3
  :gross_net_first | :net      => 2
  :gross_net_first | :tax      => 3
}

pub fn position(printed: Printed, how: Convention) -> Position {
  Position {
    stage: stage_of(printed.step.part),
    row: printed.row,
    figure: place_in_row(how.prices, printed.step.figure),
  }
}

pub proof fn positions_follow_the_working(a: Printed, b: Printed, how: Convention) {
  claim (position(a, how) < position(b, how)) == comes_before(a, b, how)
}

pub data Difference { printed: Printed, expected: Money }

// Returns how much more was printed than expected.
pub fn Difference.excess(self) -> Cents {
  claim @expected.units + result.units == @printed.amount.units

  @printed.amount - @expected
}

// Returns the amounts that this convention doesn't reproduce. The first is where it diverges.
pub fn Trial.differences(self, how: Convention) -> List<Difference> {
  claim result.is_empty() == @is_reproduced_by(how)
  claim every difference in result {
    difference.printed.amount != difference.expected and @invoice.printed.has(difference.printed)
  }

  claim every index, printed in @invoice.printed {
    if printed.amount != @expected[how][index] {
      result.has(Difference { printed, expected: @expected[how][index] })
        and position(result[0].printed, how) <= position(printed, how)
    }
  }

  // No amount is blamed twice, or shown beside what was expected of another.
  claim result.size == range_list(0, @invoice.printed.size)
    .count(index => { @invoice.printed[index].amount != @expected[how][index] })

  claim every difference in result {
    any index, printed in @invoice.printed {
      difference == Difference { printed, expected: @expected[how][index] }
    }
  }

  // They're in the order of the working.
  claim every later in 0..result.size {
    every earlier in 0..later {
      not comes_before(result[later].printed, result[earlier].printed, how)
    }
  }

  amounts = @expected[how]
  List
    .filled_by(amounts.size, index => Difference {
      printed: @invoice.printed[index],
      expected: amounts[index],
    })
    .filter(pair => pair.printed.amount != pair.expected)
    .sorted_by(difference => position(difference.printed, how))
}
