// What the report shows about a flagged invoice: the convention that it's compared with, and the
// steps that differ.
import server/scenarios { run_command }
import ./tool { expect_report, with_tool }

test "the steps below the lines are named" with scenarios {
  input = """
    supplier,invoice,kind,quantity,unit_price,discount_percent,discount_amount,tax_rate,net
    A,1,total,,,,,,1
    A,1,rate,,,,,7.70,1
    A,1,discount,,,10,1,,
    A,1,subtotal,,,,,,1
    A,1,line,1,100,,,7.7,
    """
  with_tool(() => {
    output = run_command("", input: input).stdout
    steps = output.lines().filter(line => line.contains(" 1.00 "))
    expect steps.map(line => line.trim().cut_text("  ").0)
      == ["subtotal net", "invoice discount", "net at 7.7%", "total net"]
  })
}

test "swapped digits in one line don't get a correct line blamed" with scenarios {
  rows = """
    Oak,1,line,3,7.15,,,20,12.45,,
    Oak,1,line,4,6.2,,,20,24.8,,
    Oak,1,total,,,,,,37.25,7.45,44.7
    """
  expected = """
    Oak
      No likely convention, since none matches any invoice.

      Invoice 1 is UNEXPLAINED: no convention reproduces it.
        Compared with: net prices, amounts by unit, tax by unit, half-up
        Diverges at: line 1 net
          step         row  printed  expected  difference
          line 1 net     2    12.45     21.45       -9.00
          total net      4    37.25     46.25       -9.00
          total tax      4     7.45      9.25       -1.80
          total gross    4    44.70     55.50      -10.80

    1 invoice checked, 1 flagged (1 unexplained).
    """
  expect_report(rows, expected)
}

test "a line that prints only its net is expected to have net prices" with scenarios {
  rows = """
    Elm,2,line,3,7.15,,,20,12.45,,
    Elm,2,total,,,,,,12.45,2.49,14.94
    """
  expected = """
    Elm
      No likely convention, since none matches any invoice.

      Invoice 2 is UNEXPLAINED: no convention reproduces it.
        Compared with: net prices, amounts by unit, tax by unit, half-up
        Diverges at: line 1 net
          step         row  printed  expected  difference
          line 1 net     2    12.45     21.45       -9.00
          total net      3    12.45     21.45       -9.00
          total tax      3     2.49      4.29       -1.80
          total gross    3    14.94     25.74      -10.80

    1 invoice checked, 1 flagged (1 unexplained).
    """
  expect_report(rows, expected)
}

test "a line that prints only its gross is expected to have gross prices" with scenarios {
  rows = """
    Cafe,3,line,2,6,,,20,,,18
    Cafe,3,total,,,,,,15,3,18
    """
  expected = """
    Cafe
      No likely convention, since none matches any invoice.

      Invoice 3 is UNEXPLAINED: no convention reproduces it.
        Compared with: gross/tax-first prices, amounts by unit, tax by unit, half-up
        Diverges at: line 1 gross
          step          row  printed  expected  difference
          line 1 gross    2    18.00     12.00       +6.00
          total gross     3    18.00     12.00       +6.00
          total tax       3     3.00      2.00       +1.00
          total net       3    15.00     10.00       +5.00

    1 invoice checked, 1 flagged (1 unexplained).
    """
  expect_report(rows, expected)
}

test "a correct discounted line isn't blamed to make the totals closer" with scenarios {
  rows = """
    Ash,4,line,2,10,,,20,30,,
    Ash,4,line,10,1.09,10,,0,9.81,,
    Ash,4,total,,,,,,39.81,6,45.81
    """
  expected = """
    Ash
      No likely convention, since none matches any invoice.

      Invoice 4 is UNEXPLAINED: no convention reproduces it.
        Compared with: net prices, amounts by discount, tax by unit, half-up
        Diverges at: line 1 net
          step         row  printed  expected  difference
          line 1 net     2    30.00     20.00      +10.00
          total net      4    39.81     29.81      +10.00
          total tax      4     6.00      4.00       +2.00
          total gross    4    45.81     33.81      +12.00

    1 invoice checked, 1 flagged (1 unexplained).
    """
  expect_report(rows, expected)
}

test "fewer wrong amounts count for more than the prices that the lines show" with scenarios {
  rows = """
    Yew,5,line,3,10,,,20,,,24
    Yew,5,line,1,5,,,20,,,6
    Yew,5,total,,,,,,25,5,30
    """
  expected = """
    Yew
      No likely convention, since none matches any invoice.

      Invoice 5 is UNEXPLAINED: no convention reproduces it.
        Compared with: net prices, amounts by unit, tax by unit, half-up
        Diverges at: line 1 gross
          step          row  printed  expected  difference
          line 1 gross    2    24.00     36.00      -12.00
          total net       4    25.00     35.00      -10.00
          total tax       4     5.00      7.00       -2.00
          total gross     4    30.00     42.00      -12.00

    1 invoice checked, 1 flagged (1 unexplained).
    """
  expect_report(rows, expected)
}

test "the prices that the lines show also decide between likely conventions" with scenarios {
  rows = """
    Fir,6,line,1,5,,,0,5,,
    Fir,6,total,,,,,,5,0,5
    Fir,7,line,3,10,,,20,20,,
    Fir,7,total,,,,,,20,4,24
    """
  expected = """
    Fir
      300 conventions are equally likely, and each matches 1 of 2 invoices:
        prices  amounts by  tax by  rounding
        any     any         any     any

      Invoice 7 is UNEXPLAINED: no convention reproduces it.
        Compared with: net prices, amounts by unit, tax by unit, half-up
        Diverges at: line 1 net
          step         row  printed  expected  difference
          line 1 net     4    20.00     30.00      -10.00
          total net      5    20.00     30.00      -10.00
          total tax      5     4.00      6.00       -2.00
          total gross    5    24.00     36.00      -12.00

    2 invoices checked, 1 flagged (1 unexplained).
    """
  expect_report(rows, expected)
}

test "if the lines print no amounts, the smallest differences decide" with scenarios {
  rows = """
    Box,8,line,2,6,,,20,,,
    Box,8,total,,,,,,,,11
    """
  expected = """
    Box
      No likely convention, since none matches any invoice.

      Invoice 8 is UNEXPLAINED: no convention reproduces it.
        Compared with: gross/tax-first prices, amounts by unit, tax by unit, half-up
        Diverges at: total gross
          step         row  printed  expected  difference
          total gross    3    11.00     12.00       -1.00

    1 invoice checked, 1 flagged (1 unexplained).
    """
  expect_report(rows, expected)
}

test "a disputed invoice is compared with a likely convention that it breaks" with scenarios {
  rows = """
    Tie,1,line,1,5,,,20,,,
    Tie,1,total,,,,,,,,6
    Tie,2,line,1,5,,,20,,,
    Tie,2,total,,,,,,,,5
    """
  expected = """
    Tie
      300 conventions are equally likely, and each matches 1 of 2 invoices:
        prices  amounts by  tax by  rounding
        any     any         any     any

      Invoice 1 is DISPUTED: only some of the likely conventions reproduce it.
        Compared with: gross/tax-first prices, amounts by unit, tax by unit, half-up
        Diverges at: total gross
          step         row  printed  expected  difference
          total gross    3     6.00      5.00       +1.00
        The nearest conventions that reproduce it:
          prices  amounts by  tax by  rounding
          net     unit        unit    half-up

      Invoice 2 is DISPUTED: only some of the likely conventions reproduce it.
        Compared with: net prices, amounts by unit, tax by unit, half-up
        Diverges at: total gross
          step         row  printed  expected  difference
          total gross    5     5.00      6.00       -1.00
        The nearest conventions that reproduce it:
          prices                            amounts by  tax by  rounding
          gross/tax-first, gross/net-first  unit        unit    half-up

    2 invoices checked, 2 flagged.
    """
  expect_report(rows, expected)
}

test "a summary row for a rate that no line has is expected to be zero" with scenarios {
  rows = """
    Alp,1,line,1,100,,,7.7,100,,
    Alp,1,total,,,,,,100,7.7,107.7
    Alp,2,line,2,100,,,7.7,200,,
    Alp,2,subtotal,,,,,,210,,
    Alp,2,discount,,,10,21,,,,
    Alp,2,rate,,,,,2.5,,1,
    Alp,2,rate,,,,,7.7,,14.55,
    Alp,2,total,,,,,,189,15.55,204.55
    """
  expected = """
    Alp
      100 conventions are equally likely, and each matches 1 of 2 invoices:
        prices  amounts by  tax by  rounding
        net     any         any     any

      Invoice 2 is UNEXPLAINED: no convention reproduces it.
        Compared with: net prices, amounts by unit, tax by unit, half-up
        Diverges at: subtotal net
          step              row  printed  expected  difference
          subtotal net        5   210.00    200.00      +10.00
          invoice discount    6    21.00     20.00       +1.00
          tax at 2.5%         7     1.00      0.00       +1.00
          tax at 7.7%         8    14.55     13.86       +0.69
          total net           9   189.00    180.00       +9.00
          total tax           9    15.55     13.86       +1.69
          total gross         9   204.55    193.86      +10.69

    2 invoices checked, 1 flagged (1 unexplained).
    """
  expect_report(rows, expected)
}
