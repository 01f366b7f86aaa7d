// Chooses what to show about a flagged invoice.
import ./convention { Convention, Prices, choices_apart, is_listed_before }
import ./invoice { Figure, Invoice, Printed }
import ./trial { Difference, Trial, comes_before, position }

pub data Evidence {
  compared_with: Convention,
  differences: List<Difference>,   // The invoice diverges at the first of these.
  alternatives: List<Convention>,  // Of those that do match, these are most like `compared_with`.
}

spec fn is_candidate(trial: Trial, likely: [Convention], how: Convention) -> Bool {
  (likely.is_empty() or likely.has(how)) and not trial.is_reproduced_by(how)
}

// This amount comes before every one that the convention doesn't reproduce.
spec fn is_reached(trial: Trial, how: Convention, amount: Printed) -> Bool {
  every index, printed in trial.invoice.printed {
    printed.amount == trial.expected[how][index] or comes_before(amount, printed, how)
  }
}

spec fn has_line_figure(entry: Invoice, figure: Figure) -> Bool {
  any printed in entry.printed {
    printed.step.part is :line(_) and printed.step.figure == figure
  }
}

spec fn lines_show(entry: Invoice, prices: Prices) -> Bool {
  if prices is :net {
    has_line_figure(entry, :net) and not has_line_figure(entry, :gross)
  } else {
    has_line_figure(entry, :gross) and not has_line_figure(entry, :net)
  }
}

spec fn cents_apart(differences: [Difference]) -> Int {
  differences.sum(difference => {
    excess = difference.printed.amount.units - difference.expected.units
    max(excess, -excess)
  })
}

// The first three steps of README.md's rule don't tell these two apart.
spec fn fit_alike(trial: Trial, a: Convention, b: Convention) -> Bool {
  progress(trial, a) == progress(trial, b)
    and trial.differences(a).size == trial.differences(b).size
    and lines_show(trial.invoice, a.prices) == lines_show(trial.invoice, b.prices)
}

// It reproduces the invoice, and none that does is fewer choices away from `target`.
spec fn is_nearest_match(trial: Trial, target: Convention, how: Convention) -> Bool {
  trial.is_reproduced_by(how) and every other: Convention {
    if trial.is_reproduced_by(other) { choices_apart(how, target) <= choices_apart(other, target) }
  }
}

// Tied conventions may diverge at different steps. This compares the invoice with the one that gets
// furthest, so that a real mistake in a total isn't hidden behind a cent on the first line.
pub fn gather(trial: Trial, likely: [Convention]) -> Evidence {
  claim result.differences == trial.differences(result.compared_with)
  claim result.differences.size > 0
  claim likely.is_empty() or likely.has(result.compared_with)

  // No candidate gets further.
  claim every other: Convention {
    if is_candidate(trial, likely, other) {
      progress(trial, other) <= progress(trial, result.compared_with)
    }
  }

  // The invoice is never shown more wrong amounts than a candidate that gets as far would show.
  claim every other: Convention {
    if is_candidate(trial, likely, other)
        and progress(trial, other) == progress(trial, result.compared_with) {
      result.differences.size <= trial.differences(other).size
    }
  }

  // The expected amounts come from the prices that the lines show, unless other prices fit better.
  claim every other: Convention {
    if is_candidate(trial, likely, other)
        and progress(trial, other) == progress(trial, result.compared_with)
        and trial.differences(other).size == result.differences.size
        and shown_prices(trial.invoice).has(other.prices) {
      shown_prices(trial.invoice).has(result.compared_with.prices)
    }
  }

  // What's left is settled by the smallest sum of differences, and then by the order of the
  // choices.
  claim every other: Convention {
    if is_candidate(trial, likely, other) and fit_alike(trial, other, result.compared_with) {
      cents_apart(result.differences) < cents_apart(trial.differences(other))
        or (cents_apart(result.differences) == cents_apart(trial.differences(other))
          and not is_listed_before(other, result.compared_with))
    }
  }

  claim every how: Convention {
    result.alternatives.has(how) == is_nearest_match(trial, result.compared_with, how)
  }

  // An invoice that some convention explains is never left without one, however far away it is.
  claim every how: Convention {
    if trial.is_reproduced_by(how) { result.alternatives.size > 0 }
  }

  shown = shown_prices(trial.invoice)
  candidates = if likely.is_empty() { convention.all() } else { copy likely }
  compared_with = candidates
      .filter(how => not trial.matches(how))
      .min_by(how => rank(trial, shown, how))
    else panic("a flagged invoice differs from one of the candidates")
  prove every other: Convention {
    if is_candidate(trial, likely, other) {
      rank(trial, shown, compared_with) <= rank(trial, shown, other)
    }
  }

  Evidence {
    compared_with,
    differences: trial.differences(compared_with),
    alternatives: nearest_matches(trial, compared_with),
  }
}

// The candidate with the lowest rank is chosen. Each field only settles ties in those above it.
type Rank {
  unreached: Int,  // the amounts from where it diverges to the end
  wrong_amounts: Int,
  lacks_shown_prices: Bool,
  cents_off: i128,  // This comes late, since a wrong convention can absorb part of a real mistake.
  order: (Int, Int, Int, Int),
}

Rank is Ordered

fn rank(trial: Trial, shown: [Prices], how: Convention) -> Rank {
  claim result.cents_off == cents_apart(trial.differences(how))

  differences = trial.differences(how)
  Rank {
    unreached: trial.invoice.printed.size - progress(trial, how),
    wrong_amounts: differences.size,
    lacks_shown_prices: not shown.has(how.prices),
    cents_off: differences.sum(difference => i128(difference.excess().abs().units)),
    order: how.sort_key(),
  }
}

// Returns how many amounts this convention reproduces before it diverges.
fn progress(trial: Trial, how: Convention) -> Int {
  claim result == trial.invoice.printed.count(printed => is_reached(trial, how, printed))

  differences = trial.differences(how)
  first = differences.first() else return trial.invoice.printed.size
  diverges_at = position(first.printed, how)
  trial.invoice.printed.count(printed => position(printed, how) < diverges_at)
}

// If the lines print both a net and a gross, or neither, they don't show any kind of prices.
fn shown_prices(entry: Invoice) -> List<Prices> {
  claim every prices: Prices { result.has(prices) == lines_show(entry, prices) }

  match (some_line_prints(entry, :net), some_line_prints(entry, :gross)) {
    (true, false) => [:net]
    (false, true) => [:gross_tax_first, :gross_net_first]
    else => []
  }
}

fn some_line_prints(entry: Invoice, figure: Figure) -> Bool {
  entry.printed.any(printed => printed.step.part is :line(_) and printed.step.figure == figure)
}

fn nearest_matches(trial: Trial, target: Convention) -> List<Convention> {
  claim every how: Convention { result.has(how) == is_nearest_match(trial, target, how) }
  claim every how: Convention {
    if trial.is_reproduced_by(how) { result.size > 0 }
  }

  matching = convention.all().filter(how => trial.matches(how))
  least = matching.map(how => how.distance(target)).min() else return []
  matching.filter(how => how.distance(target) == least)
}
