// Chooses what to show about a flagged invoice.
import ./convention { Convention, Prices }
import ./invoice { Figure, Invoice }
import ./trial { Difference, Trial, position }

pub data Evidence {
  compared_with: Convention,
  differences: List<Difference>,   // The invoice diverges at the first of these.
  alternatives: List<Convention>,  // Of those that do match, these are most like `compared_with`.
}

spec fn is_candidate(trial: Trial, likely: [Convention], how: Convention) -> Bool {
  (likely.is_empty() or likely.has(how)) and not trial.is_reproduced_by(how)
}

// Tied conventions may diverge at different steps. This compares the invoice with the one that gets
// furthest, so that a real mistake in a total isn't hidden behind a cent on the first line.
pub fn gather(trial: Trial, likely: [Convention]) -> Evidence {
  claim result.differences == trial.differences(result.compared_with)
  claim result.differences.size > 0
  claim likely.is_empty() or likely.has(result.compared_with)

  // No candidate gets further.
  claim every other: Convention {
    if is_candidate(trial, likely, other) {
      progress(trial, other) <= progress(trial, result.compared_with)
    }
  }

  // The invoice is never shown more wrong amounts than a candidate that gets as far would show.
  claim every other: Convention {
    if is_candidate(trial, likely, other)
        and progress(trial, other) == progress(trial, result.compared_with) {
      result.differences.size <= trial.differences(other).size
    }
  }

  // The expected amounts come from the prices that the lines show, unless other prices fit better.
  claim every other: Convention {
    if is_candidate(trial, likely, other)
        and progress(trial, other) == progress(trial, result.compared_with)
        and trial.differences(other).size == result.differences.size
        and lines_show(trial.invoice, other.prices) {
      lines_show(trial.invoice, result.compared_with.prices)
    }
  }

  candidates = if likely.is_empty() { convention.all() } else { copy likely }
  compared_with = candidates
      .filter(how => not trial.matches(how))
      .max_by(how => closeness(trial, how))
    else panic("a flagged invoice differs from one of the candidates")
  Evidence {
    compared_with,
    differences: trial.differences(compared_with),
    alternatives: nearest_matches(trial, compared_with),
  }
}

// A convention is closer if it reproduces more amounts before it diverges, or else if its
// differences come to less.
fn closeness(trial: Trial, how: Convention) -> (Int, i128) {
  differences = trial.differences(how)
  (progress(trial, how), -differences.sum(difference => i128(difference.excess().abs().units)))
}

// Returns how many amounts this convention reproduces before it diverges.
fn progress(trial: Trial, how: Convention) -> Int {
  differences = trial.differences(how)
  first = differences.first() else return trial.invoice.printed.size
  diverges_at = position(first.printed, how)
  trial.invoice.printed.count(printed => position(printed, how) < diverges_at)
}

// If the lines print both a net and a gross, or neither, they don't show any kind of prices.
fn lines_show(entry: Invoice, prices: Prices) -> Bool {
  has_net = some_line_prints(entry, :net)
  has_gross = some_line_prints(entry, :gross)
  match prices {
    :net => has_net and not has_gross
    :gross_tax_first | :gross_net_first => has_gross and not has_net
  }
}

fn some_line_prints(entry: Invoice, figure: Figure) -> Bool {
  entry.printed.any(printed => printed.step.part is :line(_) and printed.step.figure == figure)
}

fn nearest_matches(trial: Trial, target: Convention) -> List<Convention> {
  matching = convention.all().filter(how => trial.matches(how))
  least = matching.map(how => how.distance(target)).min() else return []
  matching.filter(how => how.distance(target) == least)
}
