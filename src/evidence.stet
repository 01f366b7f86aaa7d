// Chooses what to show about a flagged invoice.
import ./convention { Convention }
import ./trial { Difference, Trial, position }

pub data Evidence {
  compared_with: Convention,
  differences: List<Difference>,   // The invoice diverges at the first of these.
  alternatives: List<Convention>,  // Of those that do match, these are most like `compared_with`.
}

// Tied conventions may diverge at different steps. This compares the invoice with the one that gets
// furthest, so that a real mistake in a total isn't hidden behind a cent on the first line.
pub fn gather(trial: Trial, likely: [Convention]) -> Evidence {
  claim result.differences == trial.differences(result.compared_with)
  claim result.differences.size > 0
  claim likely.is_empty() or likely.has(result.compared_with)

  candidates = if likely.is_empty() { convention.all() } else { copy likely }
  compared_with = candidates
      .filter(how => not trial.matches(how))
      .max_by(how => closeness(trial, how))
    else panic("a flagged invoice differs from one of the candidates")
  Evidence {
    compared_with,
    differences: trial.differences(compared_with),
    alternatives: nearest_matches(trial, compared_with),
  }
}

// A convention is closer if it reproduces more amounts before it diverges, or else if its
// differences come to less.
fn closeness(trial: Trial, how: Convention) -> (Int, i128) {
  differences = trial.differences(how)
  diverges_at = position(differences[0].printed, how)
  reproduced = trial.invoice.printed.count(printed => position(printed, how) < diverges_at)
  (reproduced, -differences.sum(difference => i128(difference.excess().abs().units)))
}

fn nearest_matches(trial: Trial, target: Convention) -> List<Convention> {
  matching = convention.all().filter(how => trial.matches(how))
  least = matching.map(how => how.distance(target)).min() else return []
  matching.filter(how => how.distance(target) == least)
}
