// Measures how far an invoice is from its yardsticks, and decides what to do about it.
import ./convention { Convention, Prices }
import ./invoice { Cents, Figure, Money, Step }
import ./large_rounding { prints_large_rounding, unrounded }
import ./trial { Trial }

// The largest difference that the bookkeeper will write off.
pub type Tolerance = Money where 0 <= it

// How many cents too high one of the printed amounts is.
spec fn cents_over(trial: Trial, how: Convention, index: Int) -> Int {
  if not 0 <= index < trial.invoice.printed.size { return 0 }
  trial.invoice.printed[index].amount.units - trial.expected[how][index].units
}

// No printed amount is more than this many cents from what the convention gives.
spec fn is_within(trial: Trial, how: Convention, cents: Int) -> Bool {
  every index in 0..trial.invoice.printed.size { -cents <= cents_over(trial, how, index) <= cents }
}

// Returns how much more was printed than this convention gives, for each printed amount.
fn excesses(trial: Trial, how: Convention) -> List<Cents> {
  claim result.size == trial.invoice.printed.size
  claim every index, excess in result { excess.units == cents_over(trial, how, index) }

  expected = trial.expected[how]
  List.filled_by(expected.size, index => trial.invoice.printed[index].amount - expected[index])
}

// Returns the largest difference in any printed amount, ignoring its sign.
fn gap(trial: Trial, how: Convention) -> Cents {
  claim result >= 0
  claim is_within(trial, how, result.units) and not is_within(trial, how, result.units - 1)

  excesses(trial, how).map(excess => excess.abs()).max()
    else panic("an invoice has a printed amount")
}

spec fn total_prints(trial: Trial, figure: Figure) -> Bool {
  any printed in trial.invoice.printed { printed.step == Step { part: :total, figure } }
}

// The total row's figure is this many cents too high. One that isn't printed counts as 0.
spec fn is_total_over_by(trial: Trial, how: Convention, figure: Figure, cents: Int) -> Bool {
  if not total_prints(trial, figure) { return cents == 0 }
  any index, printed in trial.invoice.printed {
    printed.step == Step { part: :total, figure } and cents == cents_over(trial, how, index)
  }
}

fn total_excess(trial: Trial, how: Convention, figure: Figure) -> Cents? {
  claim (result is not none) == total_prints(trial, figure)
  claim is_total_over_by(trial, how, figure, (result else 0).units)

  index = try trial.invoice.find_total(figure)
  excesses(trial, how)[index]
}

// It's negative if the bookkeeper is charged too little or credited too much.
fn overcharge(trial: Trial, how: Convention) -> Cents {
  claim if total_prints(trial, :gross) {
    is_total_over_by(trial, how, :gross, result.units)
  } else {
    any in_net: Int {
      is_total_over_by(trial, how, :net, in_net)
        and is_total_over_by(trial, how, :tax, result.units - in_net)
    }
  }

  if total_excess(trial, how, :gross) is some(excess) { return excess }
  (total_excess(trial, how, :net) else 0) + (total_excess(trial, how, :tax) else 0)
}

// Whichever amounts the total row prints, being charged over 1.00 more or less than the unrounded
// total counts as large rounding.
pub proof fn large_overcharge_is_large_rounding(trial: Trial, prices: Prices) {
  claim prints_large_rounding(trial, prices)
    or -100 <= overcharge(trial, unrounded(prices)).units <= 100
}

// The least and the greatest of an amount, over all of an invoice's yardsticks.
pub data Span { least: Cents, greatest: Cents }

fn Span.of(amounts: [Cents]) -> Span {
  require amounts.size > 0
  claim amounts.has(result.least) and amounts.has(result.greatest)
  claim every amount in amounts { result.least <= amount <= result.greatest }

  Span {
    least: amounts.min() else panic("there's an amount"),
    greatest: amounts.max() else panic("there's an amount"),
  }
}

// The triage lists its rows in this order.
pub type Action = query | check | harmless | ok

fn action_for(gaps: Span, tolerance: Tolerance) -> Action {
  if gaps.greatest == 0 { return :ok }
  if gaps.greatest <= tolerance { return :harmless }
  if gaps.least > tolerance { :query } else { :check }
}

pub data Assessment { action: Action, gap: Span, overcharge: Span }

pub fn assess(trial: Trial, yardsticks: [Convention], tolerance: Tolerance) -> Assessment {
  require yardsticks.size > 0
  claim result.gap == Span.of(yardsticks.map(how => gap(trial, how)))
  claim result.overcharge == Span.of(yardsticks.map(how => overcharge(trial, how)))

  claim (result.action is :ok) == every how in yardsticks { trial.is_reproduced_by(how) }
  claim (result.action is :ok | :harmless)
    == every how in yardsticks { is_within(trial, how, tolerance.units) }
  claim (result.action is :query)
    == every how in yardsticks { not is_within(trial, how, tolerance.units) }

  gaps = Span.of(yardsticks.map(how => gap(trial, how)))
  Assessment {
    action: action_for(gaps, tolerance),
    gap: gaps,
    overcharge: Span.of(yardsticks.map(how => overcharge(trial, how))),
  }
}
