// An invoice that has been recomputed under every convention, and how it compares with each.
import ./arithmetic { Arithmetic }
import ./convention { Convention, Prices }
import ./invoice { Cents, Figure, Invoice, Money, Part, Printed }

// `expected` has what each convention would print, in the order of `invoice.printed`.
pub type Trial {
  pub readonly invoice: Invoice,
  pub readonly expected: Map<Convention, List<Money>>,
}
  // No convention is left untried, and no printed amount is left without one to compare with.
  claim every how: Convention { @expected.has(how) }
  claim every _, amounts in @expected { amounts.size == @invoice.printed.size }

// Python's answer lacks a convention or an amount, or has too many.
pub data WrongAnswer {}

pub fn Trial.run(take invoice: Invoice) -> Trial {
  claim if succeeds { result.invoice == old invoice }

  conventions = convention.all()
  steps = invoice.printed.map(printed => printed.step)
  answers = Arithmetic.recompute(invoice.terms, steps, conventions)
  if answers.size != conventions.size { fail WrongAnswer {} }
  if answers.any(amounts => amounts.size != steps.size) { fail WrongAnswer {} }

  var expected = Map<Convention, List<Money>>()
  for index, how in conventions { expected[how] = answers[index] }
  Trial { invoice, expected }
}

pub spec fn Trial.is_reproduced_by(self, how: Convention) -> Bool {
  every index, printed in @invoice.printed { printed.amount == @expected[how][index] }
}

pub fn Trial.matches(self, how: Convention) -> Bool {
  claim result == @is_reproduced_by(how)

  amounts = @expected[how]
  for index, printed in @invoice.printed {
    if printed.amount != amounts[index] { return false }
  }

  true
}

// An amount's place in the working: its stage, its row, and its place within that row.
pub data Position { stage: Int, row: Size, figure: Int }
pub Position is Ordered

table stage_of(part: Part) -> Int {
  :line(_)  => 0
  :subtotal => 1
  :discount => 2
  :rate(_)  => 3
  :total    => 4
}

// A figure comes after those that it's worked out from.
table place_in_row(prices: Prices, figure: Figure) -> Int {
  _                | :discount => 0
  :net             | :net      => 1
  :net             | :tax      => 2
  :net             | :gross    => 3
  _                | :gross    => 1
  :gross_tax_first | :tax      => 2
  :gross_tax_first | :net      => 3
  :gross_net_first | :net      => 2
  :gross_net_first | :tax      => 3
}

pub fn position(printed: Printed, how: Convention) -> Position {
  Position {
    stage: stage_of(printed.step.part),
    row: printed.row,
    figure: place_in_row(how.prices, printed.step.figure),
  }
}

pub data Difference { printed: Printed, expected: Money }

// Returns how much more was printed than expected.
pub fn Difference.excess(self) -> Cents { @printed.amount - @expected }

// Returns the amounts that this convention doesn't reproduce. The first is where it diverges.
pub fn Trial.differences(self, how: Convention) -> List<Difference> {
  claim result.is_empty() == @is_reproduced_by(how)
  claim every difference in result {
    difference.printed.amount != difference.expected and @invoice.printed.has(difference.printed)
  }

  claim every index, printed in @invoice.printed {
    if printed.amount != @expected[how][index] {
      result.has(Difference { printed, expected: @expected[how][index] })
        and position(result[0].printed, how) <= position(printed, how)
    }
  }

  amounts = @expected[how]
  List
    .filled_by(amounts.size, index => Difference {
      printed: @invoice.printed[index],
      expected: amounts[index],
    })
    .filter(pair => pair.printed.amount != pair.expected)
    .sorted_by(difference => position(difference.printed, how))
}
