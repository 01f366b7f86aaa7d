// Finds the amounts on an invoice's total row that rounding has moved by more than 1.00.
import ./convention { Convention, Prices }
import ./invoice { Cents, Money, Printed }
import ./trial { Difference, Trial, comes_before }

pub const limit: Cents = 1.00

spec fn is_far_from(printed: Printed, amount: Money) -> Bool {
  excess = printed.amount.units - amount.units
  printed.step.part is :total and (excess > 100 or excess < -100)
}

// This convention only rounds an amount to print it.
pub fn unrounded(prices: Prices) -> Convention {
  claim result.prices == prices and result.amounts_by is :total
  claim result.tax_by is :display and result.rounding is :half_up

  Convention { prices, amounts_by: :total, tax_by: :display, rounding: :half_up }
}

pub spec fn has_large_rounding(trial: Trial, prices: Prices) -> Bool {
  any index, printed in trial.invoice.printed {
    is_far_from(printed, trial.expected[unrounded(prices)][index])
  }
}

// Each difference's `expected` is the unrounded amount.
pub fn large_differences(trial: Trial, prices: Prices) -> List<Difference> {
  claim result.is_empty() == not has_large_rounding(trial, prices)
  claim every difference: Difference {
    result.has(difference)
      == (trial.differences(unrounded(prices)).has(difference)
        and is_far_from(difference.printed, difference.expected))
  }

  // None is there twice, and they're in the order of the working.
  claim result.size == trial.differences(unrounded(prices))
    .count(difference => { is_far_from(difference.printed, difference.expected) })

  claim every later in 0..result.size {
    every earlier in 0..later {
      not comes_before(result[later].printed, result[earlier].printed, unrounded(prices))
    }
  }

  trial.differences(unrounded(prices)).filter(difference => {
    difference.printed.step.part is :total and difference.excess().abs() > limit
  })
}
