// Decides which conventions a supplier is likely to follow, and which of its invoices to flag.
import ./convention { Convention }
import ./trial { Trial }

spec fn reproduced(trials: [Trial], how: Convention) -> Int {
  trials.count(trial => trial.is_reproduced_by(how))
}

// A likely convention reproduces at least one invoice, and no other reproduces more.
spec fn is_likely(trials: [Trial], how: Convention) -> Bool {
  reproduced(trials, how) > 0
    and every other: Convention { reproduced(trials, other) <= reproduced(trials, how) }
}

pub fn score(trials: [Trial], how: Convention) -> Int {
  claim result == reproduced(trials, how)

  trials.count(trial => trial.matches(how))
}

fn likely_conventions(trials: [Trial]) -> List<Convention> {
  claim every how: Convention { result.has(how) == is_likely(trials, how) }

  conventions = convention.all()
  best = conventions.map(how => score(trials, how)).max() else return []
  if best == 0 { return [] }
  conventions.filter(how => score(trials, how) == best)
}

pub type Reason =
  | unexplained  // No convention matches it.
  | breaks       // Some convention matches it, but none of the likely ones does.
  | disputed     // Some of the likely conventions match it, and others don't.

// Why one of a supplier's invoices has to be flagged, or none if it has to pass.
pub spec fn reason_due(trials: [Trial], trial: Trial) -> Reason? {
  opaque
  if every how: Convention { not trial.is_reproduced_by(how) } { return :unexplained }
  if every how: Convention { not is_likely(trials, how) or trial.is_reproduced_by(how) } {
    return none
  }

  if any how: Convention { is_likely(trials, how) and trial.is_reproduced_by(how) } {
    :disputed
  } else {
    :breaks
  }
}

fn reason_to_flag(trial: Trial, likely: [Convention]) -> Reason? {
  spec is_explained = any how: Convention { trial.is_reproduced_by(how) }
  claim (result == :unexplained) == not is_explained
  claim (result is none) == (is_explained and every how in likely { trial.is_reproduced_by(how) })
  claim if result == :breaks {
    every how in likely { not trial.is_reproduced_by(how) }
  }

  claim if result == :disputed {
    any how in likely { trial.is_reproduced_by(how) }
  }

  if not convention.all().any(how => trial.matches(how)) { return :unexplained }
  if likely.all(how => trial.matches(how)) { return none }
  if likely.any(how => trial.matches(how)) { :disputed } else { :breaks }
}

// `reasons` has an entry for each trial, which is none if that invoice isn't flagged.
pub data Verdict { likely: List<Convention>, reasons: List<Reason?> }

// Takes the trials of all of one supplier's invoices.
pub fn judge(trials: [Trial]) -> Verdict {
  claim every how: Convention { result.likely.has(how) == is_likely(trials, how) }
  claim result.reasons.size == trials.size
  claim every index, trial in trials { result.reasons[index] == reason_due(trials, trial) }

  // An invoice that no convention explains is always flagged as such.
  claim every index, trial in trials {
    (result.reasons[index] == :unexplained)
      == every how: Convention { not trial.is_reproduced_by(how) }
  }

  // No wrong invoice passes: each convention that's listed for the supplier reproduces it.
  claim every index, trial in trials {
    if result.reasons[index] is none {
      result.likely.size > 0 and every how in result.likely { trial.is_reproduced_by(how) }
    }
  }

  // Nobody is chased over an invoice that's right by every convention that's listed for them.
  claim every index, trial in trials {
    if result.reasons[index] is not none and result.likely.size > 0 {
      any how in result.likely { not trial.is_reproduced_by(how) }
    }
  }

  likely = likely_conventions(trials)
  reasons = trials.map(trial => reason_to_flag(trial, likely))
  Verdict { likely, reasons }
}
