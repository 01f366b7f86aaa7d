// Decides which conventions a supplier is likely to follow, and which of its invoices to flag or
// warn of.
import ./convention { Convention, is_listed_before }
import ./evidence { Evidence }
import ./large_rounding { prints_large_rounding }
import ./trial { Difference, Trial }

pub spec fn reproduced(trials: [Trial], how: Convention) -> Int {
  trials.count(trial => trial.is_reproduced_by(how))
}

// A likely convention reproduces at least one invoice, and no other reproduces more.
pub spec fn is_likely(trials: [Trial], how: Convention) -> Bool {
  reproduced(trials, how) > 0
    and every other: Convention { reproduced(trials, other) <= reproduced(trials, how) }
}

pub fn score(trials: [Trial], how: Convention) -> Int {
  claim result == reproduced(trials, how)

  trials.count(trial => trial.matches(how))
}

fn likely_conventions(trials: [Trial]) -> List<Convention> {
  claim every how: Convention { result.has(how) == is_likely(trials, how) }

  conventions = convention.all()
  best = conventions.map(how => score(trials, how)).max() else return []
  if best == 0 { return [] }
  conventions.filter(how => score(trials, how) == best)
}

pub type Reason =
  | unexplained  // No convention matches it.
  | breaks       // Some convention matches it, but none of the likely ones does.
  | disputed     // Some of the likely conventions match it, and others don't.

// Why one of a supplier's invoices has to be flagged, or none if it has to pass.
spec fn reason_due(trials: [Trial], trial: Trial) -> Reason? {
  opaque
  if every how: Convention { not trial.is_reproduced_by(how) } { return :unexplained }
  if every how: Convention { not is_likely(trials, how) or trial.is_reproduced_by(how) } {
    return none
  }

  if any how: Convention { is_likely(trials, how) and trial.is_reproduced_by(how) } {
    :disputed
  } else {
    :breaks
  }
}

fn reason_to_flag(trial: Trial, likely: [Convention]) -> Reason? {
  spec is_explained = any how: Convention { trial.is_reproduced_by(how) }
  claim (result == :unexplained) == not is_explained
  claim (result is none) == (is_explained and every how in likely { trial.is_reproduced_by(how) })
  claim if result == :breaks {
    every how in likely { not trial.is_reproduced_by(how) }
  }

  claim if result == :disputed {
    any how in likely { trial.is_reproduced_by(how) }
  }

  if not convention.all().any(how => trial.matches(how)) { return :unexplained }
  if likely.all(how => trial.matches(how)) { return none }
  if likely.any(how => trial.matches(how)) { :disputed } else { :breaks }
}

spec fn is_first_likely(trials: [Trial], how: Convention) -> Bool {
  is_likely(trials, how) and every other: Convention {
    not is_likely(trials, other) or not is_listed_before(other, how)
  }
}

spec fn is_warning_due(trials: [Trial], trial: Trial) -> Bool {
  opaque
  reason_due(trials, trial) is none and any how: Convention {
    is_first_likely(trials, how) and prints_large_rounding(trial, how.prices)
  }
}

// What the report and the triage both say about an invoice. It's never both flagged and warned of.
pub type Outcome =
  | flagged(Reason, Evidence)
  | warned(List<Difference>)  // It passes, but these amounts show large rounding.
  | clear

pub fn Outcome.reason(self) -> Reason? {
  if self is :flagged(why, _) { why } else { none }
}

// The invoice has the flag or the warning that's due to it, and no other.
pub spec fn is_outcome_due(outcome: Outcome, trials: [Trial], trial: Trial) -> Bool {
  match outcome {
    :flagged(why, _) => reason_due(trials, trial) == why
    :warned(amounts) => {
      reason_due(trials, trial) is none and is_warning_due(trials, trial) and amounts.size > 0
    }
    :clear => reason_due(trials, trial) is none and not is_warning_due(trials, trial)
  }
}

fn outcome_for(trial: Trial, likely: [Convention]) -> Outcome {
  if reason_to_flag(trial, likely) is some(why) {
    return :flagged(why, evidence.gather(trial, likely))
  }

  first = likely.min_by(how => how.sort_key())
    else panic("an invoice only passes if some convention is likely")
  amounts = large_rounding.printed_differences(trial, first.prices)
  if amounts.is_empty() { :clear } else { :warned(amounts) }
}

// It has an outcome for each trial, in order.
pub data Verdict { likely: List<Convention>, outcomes: List<Outcome> }

// Takes the trials of all of one supplier's invoices.
pub fn judge(trials: [Trial]) -> Verdict {
  claim every how: Convention { result.likely.has(how) == is_likely(trials, how) }
  claim result.outcomes.size == trials.size
  claim every index, trial in trials { is_outcome_due(result.outcomes[index], trials, trial) }

  // An invoice that no convention explains is always flagged as such.
  claim every index, trial in trials {
    (result.outcomes[index] is :flagged(:unexplained, _))
      == every how: Convention { not trial.is_reproduced_by(how) }
  }

  // No wrong invoice passes: each convention that's listed for the supplier reproduces it.
  claim every index, trial in trials {
    if result.outcomes[index] is not :flagged(_, _) {
      result.likely.size > 0 and every how in result.likely { trial.is_reproduced_by(how) }
    }
  }

  // Nobody is chased over an invoice that's right by every convention that's listed for them.
  claim every index, trial in trials {
    if result.outcomes[index] is :flagged(_, _) and result.likely.size > 0 {
      any how in result.likely { not trial.is_reproduced_by(how) }
    }
  }

  // A flag's evidence is about that invoice, and comes from its own supplier's likely conventions.
  claim every index, trial in trials {
    if result.outcomes[index] is :flagged(_, shown) {
      shown == evidence.gather(trial, result.likely)
    }
  }

  // A warning's amounts come from the prices of the first likely convention.
  claim every index, trial in trials {
    every how: Convention {
      if result.outcomes[index] is :warned(amounts) and is_first_likely(trials, how) {
        amounts == large_rounding.printed_differences(trial, how.prices)
      }
    }
  }

  // An invoice only passes in silence if some likely prices put its total within 1.00.
  claim every index, trial in trials {
    if result.outcomes[index] is :clear {
      any how in result.likely { not prints_large_rounding(trial, how.prices) }
    }
  }

  likely = likely_conventions(trials)
  outcomes = trials.map(trial => outcome_for(trial, likely))
  prove every index, trial in trials { outcomes[index].reason() == reason_due(trials, trial) }
  Verdict { likely, outcomes }
}
