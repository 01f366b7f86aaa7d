// Measures how far an invoice is from its yardsticks, and decides what to do about it.
import ./convention { Convention }
import ./invoice { Cents, Figure, Money, Step }
import ./trial { Trial }

// The largest difference that the bookkeeper will write off.
pub type Tolerance = Money where 0 <= it

// How many cents too high one of the printed amounts is.
spec fn cents_over(trial: Trial, how: Convention, index: Int) -> Int {
  if not 0 <= index < trial.invoice.printed.size { return 0 }
  trial.invoice.printed[index].amount.units - trial.expected[how][index].units
}

// No printed amount is more than this many cents from what the convention gives.
pub spec fn is_within(trial: Trial, how: Convention, cents: Int) -> Bool {
  every index in 0..trial.invoice.printed.size { -cents <= cents_over(trial, how, index) <= cents }
}

// Returns how much more was printed than this convention gives, for each printed amount.
fn excesses(trial: Trial, how: Convention) -> List<Cents> {
  claim result.size == trial.invoice.printed.size
  claim every index, excess in result { excess.units == cents_over(trial, how, index) }

  expected = trial.expected[how]
  List.filled_by(expected.size, index => trial.invoice.printed[index].amount - expected[index])
}

// Returns the largest difference in any printed amount, ignoring its sign.
pub fn gap(trial: Trial, how: Convention) -> Cents {
  claim result >= 0
  claim is_within(trial, how, result.units) and not is_within(trial, how, result.units - 1)

  excesses(trial, how).map(excess => excess.abs()).max()
    else panic("an invoice has a printed amount")
}

// Returns none if the total row doesn't print this figure.
fn total_excess(trial: Trial, how: Convention, figure: Figure) -> Cents? {
  spec step = Step { part: :total, figure }
  claim (result is none) == every printed in trial.invoice.printed { printed.step != step }
  claim if result is some(excess) {
    any index, printed in trial.invoice.printed {
      printed.step == step and excess.units == cents_over(trial, how, index)
    }
  }

  index =
    try trial.invoice.printed.find_where(printed => printed.step == Step { part: :total, figure })
  excesses(trial, how)[index]
}

// It's negative if the bookkeeper is charged too little or credited too much.
pub fn overcharge(trial: Trial, how: Convention) -> Cents {
  if total_excess(trial, how, :gross) is some(excess) { return excess }
  (total_excess(trial, how, :net) else 0) + (total_excess(trial, how, :tax) else 0)
}

// The least and the greatest of an amount, over all of an invoice's yardsticks.
pub data Span { least: Cents, greatest: Cents }

pub fn Span.of(amounts: [Cents]) -> Span {
  require amounts.size > 0
  claim amounts.has(result.least) and amounts.has(result.greatest)
  claim every amount in amounts { result.least <= amount <= result.greatest }

  Span {
    least: amounts.min() else panic("there's an amount"),
    greatest: amounts.max() else panic("there's an amount"),
  }
}

// The triage lists its rows in this order.
pub type Action = query | check | harmless | ok

pub fn action_for(gaps: Span, tolerance: Tolerance) -> Action {
  if gaps.greatest == 0 { return :ok }
  if gaps.greatest <= tolerance { return :harmless }
  if gaps.least > tolerance { :query } else { :check }
}
