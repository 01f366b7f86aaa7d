// Decides which conventions a supplier is likely to follow, and which of its invoices to flag or
// warn of.
import ./convention { Convention, is_listed_before }
import ./trial { Difference, Trial }
import ./warning { has_large_rounding, large_differences }

pub spec fn reproduced(trials: [Trial], how: Convention) -> Int {
  trials.count(trial => trial.is_reproduced_by(how))
}

// A likely convention reproduces at least one invoice, and no other reproduces more.
pub spec fn is_likely(trials: [Trial], how: Convention) -> Bool {
  reproduced(trials, how) > 0
    and every other: Convention { reproduced(trials, other) <= reproduced(trials, how) }
}

pub fn score(trials: [Trial], how: Convention) -> Int {
  claim result == reproduced(trials, how)

  trials.count(trial => trial.matches(how))
}

fn likely_conventions(trials: [Trial]) -> List<Convention> {
  claim every how: Convention { result.has(how) == is_likely(trials, how) }

  conventions = convention.all()
  best = conventions.map(how => score(trials, how)).max() else return []
  if best == 0 { return [] }
  conventions.filter(how => score(trials, how) == best)
}

pub type Reason =
  | unexplained  // No convention matches it.
  | breaks       // Some convention matches it, but none of the likely ones does.
  | disputed     // Some of the likely conventions match it, and others don't.

// Why one of a supplier's invoices has to be flagged, or none if it has to pass.
pub spec fn reason_due(trials: [Trial], trial: Trial) -> Reason? {
  opaque
  if every how: Convention { not trial.is_reproduced_by(how) } { return :unexplained }
  if every how: Convention { not is_likely(trials, how) or trial.is_reproduced_by(how) } {
    return none
  }

  if any how: Convention { is_likely(trials, how) and trial.is_reproduced_by(how) } {
    :disputed
  } else {
    :breaks
  }
}

fn reason_to_flag(trial: Trial, likely: [Convention]) -> Reason? {
  spec is_explained = any how: Convention { trial.is_reproduced_by(how) }
  claim (result == :unexplained) == not is_explained
  claim (result is none) == (is_explained and every how in likely { trial.is_reproduced_by(how) })
  claim if result == :breaks {
    every how in likely { not trial.is_reproduced_by(how) }
  }

  claim if result == :disputed {
    any how in likely { trial.is_reproduced_by(how) }
  }

  if not convention.all().any(how => trial.matches(how)) { return :unexplained }
  if likely.all(how => trial.matches(how)) { return none }
  if likely.any(how => trial.matches(how)) { :disputed } else { :breaks }
}

spec fn is_first_likely(trials: [Trial], how: Convention) -> Bool {
  is_likely(trials, how) and every other: Convention {
    not is_likely(trials, other) or not is_listed_before(other, how)
  }
}

pub spec fn is_warning_due(trials: [Trial], trial: Trial) -> Bool {
  opaque
  reason_due(trials, trial) is none and any how: Convention {
    is_first_likely(trials, how) and has_large_rounding(trial, how.prices)
  }
}

// Returns the amounts to warn of. A flagged invoice has none.
fn warning_for(trial: Trial, reason: Reason?, likely: [Convention]) -> List<Difference> {
  if reason is not none { return [] }
  first = likely.min_by(how => how.sort_key())
    else panic("an invoice only passes if some convention is likely")
  large_differences(trial, first.prices)
}

pub data Verdict {
  likely: List<Convention>,
  reasons: List<Reason?>,  // one for each trial, which is none if that invoice isn't flagged
  warnings: List<List<Difference>>,  // one for each trial, which is empty if there's no warning
}

// Takes the trials of all of one supplier's invoices.
pub fn judge(trials: [Trial]) -> Verdict {
  claim every how: Convention { result.likely.has(how) == is_likely(trials, how) }
  claim result.reasons.size == trials.size
  claim every index, trial in trials { result.reasons[index] == reason_due(trials, trial) }

  // An invoice that no convention explains is always flagged as such.
  claim every index, trial in trials {
    (result.reasons[index] == :unexplained)
      == every how: Convention { not trial.is_reproduced_by(how) }
  }

  // No wrong invoice passes: each convention that's listed for the supplier reproduces it.
  claim every index, trial in trials {
    if result.reasons[index] is none {
      result.likely.size > 0 and every how in result.likely { trial.is_reproduced_by(how) }
    }
  }

  // Nobody is chased over an invoice that's right by every convention that's listed for them.
  claim every index, trial in trials {
    if result.reasons[index] is not none and result.likely.size > 0 {
      any how in result.likely { not trial.is_reproduced_by(how) }
    }
  }

  claim result.warnings.size == trials.size
  claim every index, trial in trials {
    result.warnings[index].is_empty() == not is_warning_due(trials, trial)
  }

  // A warning's amounts come from the prices of the first likely convention.
  claim every index, trial in trials {
    every how: Convention {
      if result.reasons[index] is none and is_first_likely(trials, how) {
        result.warnings[index] == large_differences(trial, how.prices)
      }
    }
  }

  // No invoice is both flagged and warned of.
  claim every index in 0..trials.size {
    result.reasons[index] is none or result.warnings[index].is_empty()
  }

  // An invoice only passes in silence if some likely prices put its total within 1.00.
  claim every index, trial in trials {
    if result.reasons[index] is none and result.warnings[index].is_empty() {
      any how in result.likely { not has_large_rounding(trial, how.prices) }
    }
  }

  likely = likely_conventions(trials)
  reasons = trials.map(trial => reason_to_flag(trial, likely))
  warnings =
    List.filled_by(trials.size, index => warning_for(trials[index], reasons[index], likely))
  Verdict { likely, reasons, warnings }
}
