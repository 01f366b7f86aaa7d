// Rounding of more than 1.00 on a total row, in the report's warnings and the triage's yardsticks.
import server/scenarios
import ./tool { expect_report, expect_triage }

test "a lone invoice with large rounding is warned of, and doesn't change the exit code"
    with scenarios {
  rows = """
    Pins,1,line,10000,0.001,,,20,100,,
    Pins,1,total,,,,,,100,20,120
    """
  expected = """
    Pins
      4 conventions are equally likely, and each matches 1 of 1 invoice:
        prices  amounts by  tax by                        rounding
        net     unit        line, rate, invoice, display  up

      Invoice 1 passes, but rounding moves its total by more than 1.00.
        step         row  printed  unrounded  difference
        total net      3   100.00      10.00      +90.00
        total tax      3    20.00       2.00      +18.00
        total gross    3   120.00      12.00     +108.00

    1 invoice checked, 0 flagged, 1 with large rounding.
    """
  expect_report(rows, expected, exit_code: 0)
}

test "a warning takes a flag's place, and lists only what's more than 1.00 out" with scenarios {
  rows = """
    Tacks,1,line,1000,0.009,,,0,,,
    Tacks,1,total,,,,,,10,0,10
    Tacks,2,line,1010,0.009,,,0,,,
    Tacks,2,total,,,,,,10.1,0,10.1
    Tacks,3,line,-1000,0.0425,,,20,,,
    Tacks,3,total,,,,,,-50,-10,-60
    Tacks,4,line,1000,0.0425,,,20,,,
    Tacks,4,total,,,,,,70,14,84
    """
  expected = """
    Tacks
      5 conventions are equally likely, and each matches 3 of 4 invoices:
        prices  amounts by  tax by  rounding
        net     unit        any     up

      Invoice 2 passes, but rounding moves its total by more than 1.00.
        step         row  printed  unrounded  difference
        total net      5    10.10       9.09       +1.01
        total gross    5    10.10       9.09       +1.01

      Invoice 3 passes, but rounding moves its total by more than 1.00.
        step         row  printed  unrounded  difference
        total net      7   -50.00     -42.50       -7.50
        total tax      7   -10.00      -8.50       -1.50
        total gross    7   -60.00     -51.00       -9.00

      Invoice 4 is UNEXPLAINED: no convention reproduces it.
        Compared with: net prices, amounts by unit, tax by unit, up
        Diverges at: total net
          step         row  printed  expected  difference
          total net      9    70.00     50.00      +20.00
          total tax      9    14.00     10.00       +4.00
          total gross    9    84.00     60.00      +24.00

    4 invoices checked, 1 flagged (1 unexplained), 2 with large rounding.
    """
  expect_report(rows, expected)
}

test "a warning's unrounded amounts have the supplier's prices" with scenarios {
  rows = """
    Clips,1,line,1000,0.005,,,20,,,5
    Clips,1,total,,,,,,,10,5
    """
  expected = """
    Clips
      6 conventions are equally likely, and each matches 1 of 1 invoice:
        prices           amounts by             tax by  rounding
        gross/tax-first  discount, line, total  unit    up
        gross/net-first  discount, line, total  unit    half-up

      Invoice 1 passes, but rounding moves its total by more than 1.00.
        step       row  printed  unrounded  difference
        total tax    3    10.00       0.83       +9.17

    1 invoice checked, 0 flagged, 1 with large rounding.
    """
  expect_report(rows, expected, exit_code: 0)
}

test "large rounding is also measured against the unrounded amounts" with scenarios {
  rows = """
    Pins,1,line,10000,0.001,,,0,100,,
    Pins,1,total,,,,,,100,,100
    Pins,2,line,20000,0.001,,,0,200,,
    Pins,2,total,,,,,,200.01,,200.01
    Pins,3,line,200,0.005,,,0,2,,
    Pins,3,total,,,,,,2,,2
    Pins,4,line,202,0.005,,,0,2.02,,
    Pins,4,total,,,,,,2.02,,2.02
    """
  expected = """
    check,Pins,2,UNEXPLAINED,total net,5,0.01,180.01,0.01,180.01,3
    check,Pins,1,WARNING,total net,3,0.00,90.00,0.00,90.00,3
    harmless,Pins,4,WARNING,total net,9,0.00,1.01,0.00,1.01,3
    ok,Pins,3,,,,0.00,0.00,0.00,0.00,3
    """
  expect_triage("--tolerance 1.01", rows, expected)
}

// Each unit's price and tax are rounded up. In all, only invoice 3 is within 1.00.
const no_gross = """
  Acme,1,line,100,0.101,,,20,,,
  Acme,1,total,,,,,,11,3,
  Acme,2,line,110,0.101,,,20,,,
  Acme,2,total,,,,,,12.1,3.3,
  Acme,3,line,100,0.128,,,25,,,
  Acme,3,total,,,,,,13,4,
  Acme,4,line,-100,0.101,,,20,,,
  Acme,4,total,,,,,,-11,-3,
  """

test "with no gross, a warning goes by the net and the tax together" with scenarios {
  expected = """
    Acme
      Likely convention, which matches 4 of 4 invoices:
        prices  amounts by  tax by  rounding
        net     unit        unit    up

      Invoice 1 passes, but rounding moves its total by more than 1.00.
        step       row  printed  unrounded  difference
        total net    3    11.00      10.10       +0.90
        total tax    3     3.00       2.02       +0.98

      Invoice 2 passes, but rounding moves its total by more than 1.00.
        step       row  printed  unrounded  difference
        total tax    5     3.30       2.22       +1.08

      Invoice 4 passes, but rounding moves its total by more than 1.00.
        step       row  printed  unrounded  difference
        total net    9   -11.00     -10.10       -0.90
        total tax    9    -3.00      -2.02       -0.98

    4 invoices checked, 0 flagged, 3 with large rounding.
    """
  expect_report(no_gross, expected, exit_code: 0)
}

test "with no gross, the triage's yardsticks go by the net and the tax together" with scenarios {
  expected = """
    check,Acme,2,WARNING,total tax,5,0.00,1.08,0.00,2.07,4
    check,Acme,1,WARNING,total net,3,0.00,0.98,0.00,1.88,4
    check,Acme,4,WARNING,total net,9,0.00,0.98,-1.88,0.00,4
    ok,Acme,3,,,,0.00,0.00,0.00,0.00,4
    """
  expect_triage("", no_gross, expected)
}

test "a flagged invoice gets no warning, so one cent can hide large rounding" with scenarios {
  rows = """
    Pins,1,line,10000,0.001,,,0,100.01,,
    Pins,1,total,,,,,,100.01,,100.01
    """
  expected = """
    Pins
      No likely convention, since none matches any invoice.

      Invoice 1 is UNEXPLAINED: no convention reproduces it.
        Compared with: net prices, amounts by unit, tax by unit, up
        Diverges at: line 1 net
          step         row  printed  expected  difference
          line 1 net     2   100.01    100.00       +0.01
          total net      3   100.01    100.00       +0.01
          total gross    3   100.01    100.00       +0.01

    1 invoice checked, 1 flagged (1 unexplained).
    """
  expect_report(rows, expected)
}
