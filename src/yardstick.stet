// Chooses the conventions that the triage measures an invoice against.
import ./convention { Convention, is_listed_before }
import ./evidence
import ./large_rounding { gives_large_rounding, unrounded }
import ./trial { Trial }

// It's likely or, if none is, it's the one that the report compares the invoice with.
spec fn is_usual(trial: Trial, likely: [Convention], how: Convention) -> Bool {
  if not likely.is_empty() { return likely.has(how) }
  how == evidence.gather(trial, likely).compared_with
}

spec fn is_first_usual(trial: Trial, likely: [Convention], how: Convention) -> Bool {
  is_usual(trial, likely, how) and every other: Convention {
    not is_usual(trial, likely, other) or not is_listed_before(other, how)
  }
}

pub spec fn is_yardstick(trial: Trial, likely: [Convention], how: Convention) -> Bool {
  is_usual(trial, likely, how) or any first: Convention {
    is_first_usual(trial, likely, first)
      and gives_large_rounding(trial, first)
      and how == unrounded(first.prices)
  }
}

// Takes the likely conventions of the invoice's supplier.
pub fn yardsticks(trial: Trial, likely: [Convention]) -> List<Convention> {
  claim result.size > 0
  claim every how: Convention { result.has(how) == is_yardstick(trial, likely, how) }

  var chosen = copy likely
  if chosen.is_empty() { chosen.push(evidence.gather(trial, likely).compared_with) }
  first = chosen.min_by(how => how.sort_key()) else panic("one has been chosen")
  if large_rounding.is_given_by(trial, first) { chosen.push_unique(unrounded(first.prices)) }
  chosen
}
