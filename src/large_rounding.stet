// Rounding is large if it puts an invoice's total row more than 1.00 from the unrounded one. A
// warning asks that of what was printed, and the triage also asks it of what a convention gives.
import ./convention { Convention, Prices }
import ./invoice { Cents, Money }
import ./trial { Difference, Trial, comes_before }

pub const limit: Cents = 1.00

// This convention only rounds an amount to print it.
pub fn unrounded(prices: Prices) -> Convention {
  claim result.prices == prices and result.amounts_by is :total
  claim result.tax_by is :display and result.rounding is :half_up

  Convention { prices, amounts_by: :total, tax_by: :display, rounding: :half_up }
}

spec fn is_large(cents: Int) -> Bool { cents > 100 or cents < -100 }

// Here and below, `amounts` are the invoice's printed ones, or what a convention gives for them.
spec fn has_large_amount(trial: Trial, amounts: [Money], prices: Prices) -> Bool {
  due = trial.expected[unrounded(prices)]
  any index, printed in trial.invoice.printed {
    printed.step.part is :total and is_large(amounts[index].units - due[index].units)
  }
}

// With no gross on the total row, its net plus its tax stands for one.
spec fn has_large_sum(trial: Trial, amounts: [Money], prices: Prices) -> Bool {
  due = trial.expected[unrounded(prices)]
  trial.invoice.find_total(:gross) is none
    and trial.invoice.find_total(:net) is some(net)
    and trial.invoice.find_total(:tax) is some(tax)
    and is_large(amounts[net].units + amounts[tax].units - due[net].units - due[tax].units)
}

spec fn has_large_rounding(trial: Trial, amounts: [Money], prices: Prices) -> Bool {
  has_large_amount(trial, amounts, prices) or has_large_sum(trial, amounts, prices)
}

spec fn as_printed(trial: Trial) -> [Money] { trial.invoice.printed.map(printed => printed.amount) }

pub spec fn prints_large_rounding(trial: Trial, prices: Prices) -> Bool {
  has_large_rounding(trial, as_printed(trial), prices)
}

pub spec fn gives_large_rounding(trial: Trial, how: Convention) -> Bool {
  has_large_rounding(trial, trial.expected[how], how.prices)
}

// A warning lists the amounts that are over the limit, or the net and the tax if only their sum is.
spec fn is_listed(difference: Difference, trial: Trial, prices: Prices) -> Bool {
  difference.printed.step.part is :total
    and if has_large_amount(trial, as_printed(trial), prices) {
      is_large(difference.printed.amount.units - difference.expected.units)
    } else {
      has_large_sum(trial, as_printed(trial), prices)
    }
}

fn is_over_limit(excess: Cents) -> Bool { excess.abs() > limit }

// Where on the total row the rounding is large.
type Place = an_amount | only_the_sum

// Returns none if these amounts have no large rounding.
fn locate(trial: Trial, amounts: [Money], prices: Prices) -> Place? {
  require amounts.size == trial.invoice.printed.size
  claim (result is not none) == has_large_rounding(trial, amounts, prices)
  claim (result == :an_amount) == has_large_amount(trial, amounts, prices)

  exact = trial.expected[unrounded(prices)]
  for index, printed in trial.invoice.printed {
    if printed.step.part is :total and is_over_limit(amounts[index] - exact[index]) {
      return :an_amount
    }
  }

  if trial.invoice.find_total(:gross) is not none { return none }
  net = try trial.invoice.find_total(:net)
  tax = try trial.invoice.find_total(:tax)
  excess = (amounts[net] + amounts[tax]) - (exact[net] + exact[tax])
  if is_over_limit(excess) { :only_the_sum } else { none }
}

// This goes by what the convention gives for the total row, whatever was printed there.
pub fn is_given_by(trial: Trial, how: Convention) -> Bool {
  claim result == gives_large_rounding(trial, how)

  locate(trial, trial.expected[how], how.prices) is not none
}

// Returns the printed amounts to warn of. Each difference's `expected` is the unrounded amount.
pub fn printed_differences(trial: Trial, prices: Prices) -> List<Difference> {
  claim result.is_empty() == not prints_large_rounding(trial, prices)
  claim every difference: Difference {
    result.has(difference)
      == (trial.differences(unrounded(prices)).has(difference)
        and is_listed(difference, trial, prices))
  }

  // None is there twice, and they're in the order of the working.
  claim result.size == trial.differences(unrounded(prices))
    .count(difference => { is_listed(difference, trial, prices) })

  claim every later in 0..result.size {
    every earlier in 0..later {
      not comes_before(result[later].printed, result[earlier].printed, unrounded(prices))
    }
  }

  amounts = trial.invoice.printed.map(printed => printed.amount)
  place = locate(trial, amounts, prices) else return []
  trial.differences(unrounded(prices)).filter(difference => {
    difference.printed.step.part is :total
      and (place is :only_the_sum or is_over_limit(difference.excess()))
  })
}
