// Finds the amounts on an invoice's total row that rounding has moved by more than 1.00.
import ./convention { Convention, Prices }
import ./invoice { Cents, Money, Printed }
import ./trial { Difference, Trial, comes_before }

pub const limit: Cents = 1.00

spec fn is_far_from(printed: Printed, amount: Money) -> Bool {
  excess = printed.amount.units - amount.units
  printed.step.part is :total and (excess > 100 or excess < -100)
}

// This convention only rounds an amount to print it.
pub fn unrounded(prices: Prices) -> Convention {
  claim result.prices == prices and result.amounts_by is :total
  claim result.tax_by is :display and result.rounding is :half_up

  Convention { prices, amounts_by: :total, tax_by: :display, rounding: :half_up }
}

// With no gross on the total row, its net plus its tax stands for one. `amounts` are the printed
// ones, or what a convention gives for them.
pub fn is_sum_far(trial: Trial, amounts: [Money], prices: Prices) -> Bool {
  require amounts.size == trial.invoice.printed.size
  spec due = trial.expected[unrounded(prices)]
  claim result
    == (trial.invoice.find_total(:gross) is none
      and trial.invoice.find_total(:net) is some(n)
      and trial.invoice.find_total(:tax) is some(t)
      and not -100 <= amounts[n].units + amounts[t].units - due[n].units - due[t].units <= 100)

  if trial.invoice.find_total(:gross) is not none { return false }
  net = trial.invoice.find_total(:net) else return false
  tax = trial.invoice.find_total(:tax) else return false
  exact = trial.expected[unrounded(prices)]
  ((amounts[net] + amounts[tax]) - (exact[net] + exact[tax])).abs() > limit
}

spec fn has_far_amount(trial: Trial, prices: Prices) -> Bool {
  any index, printed in trial.invoice.printed {
    is_far_from(printed, trial.expected[unrounded(prices)][index])
  }
}

fn is_printed_sum_far(trial: Trial, prices: Prices) -> Bool {
  is_sum_far(trial, trial.invoice.printed.map(printed => printed.amount), prices)
}

pub spec fn has_large_rounding(trial: Trial, prices: Prices) -> Bool {
  has_far_amount(trial, prices) or is_printed_sum_far(trial, prices)
}

// A warning lists the amounts that are far out. If only their sum is, it lists the net and the tax.
spec fn is_listed(difference: Difference, trial: Trial, prices: Prices) -> Bool {
  if has_far_amount(trial, prices) { return is_far_from(difference.printed, difference.expected) }
  is_printed_sum_far(trial, prices) and difference.printed.step.part is :total
}

// Each difference's `expected` is the unrounded amount.
pub fn large_differences(trial: Trial, prices: Prices) -> List<Difference> {
  claim result.is_empty() == not has_large_rounding(trial, prices)
  claim every difference: Difference {
    result.has(difference)
      == (trial.differences(unrounded(prices)).has(difference)
        and is_listed(difference, trial, prices))
  }

  // None is there twice, and they're in the order of the working.
  claim result.size == trial.differences(unrounded(prices))
    .count(difference => { is_listed(difference, trial, prices) })

  claim every later in 0..result.size {
    every earlier in 0..later {
      not comes_before(result[later].printed, result[earlier].printed, unrounded(prices))
    }
  }

  differences = trial.differences(unrounded(prices))
  any_is_far = differences.any(is_far)
  prove any_is_far == has_far_amount(trial, prices)
  lists_both = not any_is_far and is_printed_sum_far(trial, prices)
  differences.filter(difference => {
    if lists_both { difference.printed.step.part is :total } else { is_far(difference) }
  })
}

fn is_far(difference: Difference) -> Bool {
  claim result == is_far_from(difference.printed, difference.expected)

  difference.printed.step.part is :total and difference.excess().abs() > limit
}
