// Recomputes invoices with Python's decimal module. arithmetic.py answers the port.
import ./convention { Convention }
import ./invoice { Money, Step, Terms }

// An amount doesn't fit in a Money.
pub data TooLarge {}

pub port Arithmetic {
  // Returns a list for each convention, with the amount that it would print at each step. Python
  // isn't told what the invoice did print.
  recompute(terms: Terms, steps: [Step], conventions: [Convention]) readonly -> List<List<Money>>
    fails TooLarge
}
