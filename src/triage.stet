// Gives each invoice a row that says what to do about it, and puts the worst first.
import ./convention { Convention }
import ./invoice { Supplier }
import ./measure { Action, Assessment, Tolerance, assess }
import ./trial { Trial, are_trials_of, try_invoices }
import ./verdict { Outcome, is_likely, is_outcome_due, reproduced }
import ./yardstick { is_yardstick, yardsticks }

pub data Row {
  supplier: Text,
  number: Text,
  outcome: Outcome,
  assessment: Assessment,
  evidence: Int,  // how many of the supplier's invoices a likely convention matches
}

// One supplier's rows, in the order of its invoices.
pub data Batch {
  trials: ProofOnly<List<Trial>>,  // These are large, so only proofs keep them.
  likely: List<Convention>,
  rows: List<Row>,
}

pub data Triage { rows: List<Row>, batches: ProofOnly<List<Batch>> }

// Nothing is written off if any amount is over the tolerance by any yardstick.
spec fn is_safe(action: Action, tried: Trial, likely: [Convention], tolerance: Tolerance) -> Bool {
  opaque
  action is :query | :check or every how: Convention {
    not is_yardstick(tried, likely, how) or every index, printed in tried.invoice.printed {
      excess = printed.amount.units - tried.expected[how][index].units
      -tolerance.units <= excess <= tolerance.units
    }
  }
}

// It has each invoice's outcome and its assessment, in one row for each. The outcome follows the
// same rule as in the report, which doesn't know of the tolerance.
spec fn is_batch_for(batch: Batch, supplier: Supplier, tolerance: Tolerance) -> Bool {
  opaque
  are_trials_of(batch.trials, supplier)
    and (every how: Convention { batch.likely.has(how) == is_likely(batch.trials, how) })
    and batch.rows.size == batch.trials.size
    and every index, row in batch.rows {
      row.supplier == supplier.name
        and row.number == supplier.invoices[index].number
        and is_outcome_due(row.outcome, batch.trials, batch.trials[index])
        and row.assessment == assessment_for(batch.trials[index], batch.likely, tolerance)
        and is_safe(row.assessment.action, batch.trials[index], batch.likely, tolerance)
        and (batch.likely.size > 0 or row.evidence == 0)
        and every how in batch.likely { row.evidence == reproduced(batch.trials, how) }
    }
}

// Its rows are those of every supplier's batch, each once.
pub spec fn is_triage_of(triage: Triage, suppliers: [Supplier], tolerance: Tolerance) -> Bool {
  triage.batches.size == suppliers.size
    and (every index, supplier in suppliers {
      is_batch_for(triage.batches[index], supplier, tolerance)
    })
    and is_permutation(triage.rows, triage.batches.flat_map(batch => batch.rows))
}

spec fn is_worse(a: Assessment, b: Assessment) -> Bool {
  if a.action == b.action { return a.gap.greatest > b.gap.greatest }
  a.action is :query or b.action is :ok or (a.action is :check and b.action is :harmless)
}

pub fn sort_out(suppliers: [Supplier], tolerance: Tolerance) -> Triage {
  claim if succeeds { is_triage_of(result, suppliers, tolerance) }
  claim if succeeds {
    every later in 0..result.rows.size {
      every earlier in 0..later {
        not is_worse(result.rows[later].assessment, result.rows[earlier].assessment)
      }
    }
  }

  // Ties keep the report's order.
  claim if succeeds {
    keeps_ties(
      result.rows,
      result.batches.flat_map(batch => batch.rows),
      (a, b) => is_worse(a.assessment, b.assessment),
    )
  }

  var batches = List<Batch>()
  for supplier in suppliers { batches.push(batch_for(supplier, tolerance)) }

  rows = batches
    .flat_map(batch => batch.rows)
    .sorted_by(row => (Int(row.assessment.action), -row.assessment.gap.greatest))
  Triage { rows, batches: proof_only(batches) }
}

fn batch_for(supplier: Supplier, tolerance: Tolerance) -> Batch {
  claim if succeeds { is_batch_for(result, supplier, tolerance) }

  trials = try_invoices(supplier)
  found = verdict.judge(trials)
  matched = if found.likely.first() is some(how) { verdict.score(trials, how) } else { 0 }
  rows = List.filled_by(trials.size, index => {
    tried = trials[index]
    Row {
      supplier: supplier.name,
      number: tried.invoice.number,
      outcome: found.outcomes[index],
      assessment: assessment_for(tried, found.likely, tolerance),
      evidence: matched,
    }
  })

  Batch { trials: proof_only(trials), likely: found.likely, rows }
}

fn assessment_for(tried: Trial, likely: [Convention], tolerance: Tolerance) -> Assessment {
  claim result == assess(tried, yardsticks(tried, likely), tolerance)
  claim is_safe(result.action, tried, likely, tolerance)

  // An invoice is only ok if its supplier has likely conventions, and they all reproduce it.
  claim if result.action is :ok {
    likely.size > 0 and every how in likely { tried.is_reproduced_by(how) }
  }

  // No supplier is queried over an invoice that one of its likely conventions reproduces.
  claim if result.action is :query {
    every how in likely { not tried.is_reproduced_by(how) }
  }

  prove every how in likely { is_yardstick(tried, likely, how) }
  assess(tried, yardsticks(tried, likely), tolerance)
}
