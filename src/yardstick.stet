// Chooses the conventions that the triage measures an invoice against.
import ./convention { Convention, is_listed_before }
import ./evidence
import ./trial { Trial }
import ./warning { is_sum_far, unrounded }

// It's likely or, if none is, it's the one that the report compares the invoice with.
spec fn is_usual(trial: Trial, likely: [Convention], how: Convention) -> Bool {
  if not likely.is_empty() { return likely.has(how) }
  how == evidence.gather(trial, likely).compared_with
}

spec fn is_first_usual(trial: Trial, likely: [Convention], how: Convention) -> Bool {
  is_usual(trial, likely, how) and every other: Convention {
    not is_usual(trial, likely, other) or not is_listed_before(other, how)
  }
}

spec fn moves_total(trial: Trial, how: Convention) -> Bool {
  is_sum_far(trial, trial.expected[how], how.prices)
    or any index, printed in trial.invoice.printed {
      moved = trial.expected[how][index].units - trial.expected[unrounded(how.prices)][index].units
      printed.step.part is :total and (moved > 100 or moved < -100)
    }
}

pub spec fn is_yardstick(trial: Trial, likely: [Convention], how: Convention) -> Bool {
  is_usual(trial, likely, how) or any first: Convention {
    is_first_usual(trial, likely, first)
      and moves_total(trial, first)
      and how == unrounded(first.prices)
  }
}

// Takes the likely conventions of the invoice's supplier.
pub fn yardsticks(trial: Trial, likely: [Convention]) -> List<Convention> {
  claim result.size > 0
  claim every how: Convention { result.has(how) == is_yardstick(trial, likely, how) }

  var chosen = copy likely
  if chosen.is_empty() { chosen.push(evidence.gather(trial, likely).compared_with) }
  first = chosen.min_by(how => how.sort_key()) else panic("one has been chosen")
  if rounds_heavily(trial, first) { chosen.push_unique(unrounded(first.prices)) }
  chosen
}

// Unlike a warning, this goes by what the convention gives, and not by what was printed.
fn rounds_heavily(trial: Trial, how: Convention) -> Bool {
  claim result == moves_total(trial, how)

  rounded = trial.expected[how]
  exact = trial.expected[unrounded(how.prices)]
  for index, printed in trial.invoice.printed {
    if printed.step.part is :total and (rounded[index] - exact[index]).abs() > warning.limit {
      return true
    }
  }

  is_sum_far(trial, rounded, how.prices)
}
