Acme Tools
  Likely convention, which matches 3 of 5 invoices:
    prices  amounts by  tax by  rounding
    net     line        rate    half-up

  Invoice A-103 BREAKS the supplier's convention, but another one reproduces it.
    Compared with: net prices, amounts by line, tax by rate, half-up
    Diverges at: total tax
      step         row  printed  expected  difference
      total tax     12     1.27      1.26       +0.01
      total gross   12     7.58      7.57       +0.01
    The nearest conventions that reproduce it:
      prices  amounts by  tax by  rounding
      net     line        line    half-up
      net     line        rate    up

  Invoice A-104 is UNEXPLAINED: no convention reproduces it.
    Compared with: net prices, amounts by line, tax by rate, half-up
    Diverges at: line 2 net
      step         row  printed  expected  difference
      line 2 net    14    24.15     21.45       +2.70
      total net     15    48.95     46.25       +2.70
      total tax     15     9.79      9.25       +0.54
      total gross   15    58.74     55.50       +3.24

Corner Cafe
  76 conventions are equally likely, and each matches 1 of 1 invoice:
    prices           amounts by            tax by                  rounding
    gross/tax-first  unit, discount, line  line                    half-up, up, tax-down
    gross/tax-first  unit, discount, line  rate, invoice           half-up, half-even, up
    gross/tax-first  unit, discount, line  display                 half-up, half-even
    gross/tax-first  total                 line                    half-up, tax-down
    gross/tax-first  total                 rate, invoice, display  half-up, half-even
    gross/net-first  unit, discount, line  line                    half-even, up, tax-down
    gross/net-first  any                   rate, invoice, display  half-up, half-even
    gross/net-first  total                 line                    half-even, tax-down

6 invoices checked, 2 flagged (1 unexplained).
