// Discounts on a line and off the whole invoice, and the lines that a subtotal or a discount
// covers.
import server/scenarios { CommandResult, run_command }
import ./tool { expect_report, expect_triage, triage_output, with_tool }

test "a right discount passes with either sign, on a charge or a credit" with scenarios {
  rows = """
    Birch,1,line,1,10,10,-1,20,9,,
    Birch,1,total,,,,,,9,1.8,10.8
    Birch,2,line,1,10,,,20,,,
    Birch,2,discount,,,10,-1,,,,
    Birch,2,total,,,,,,9,1.8,10.8
    Birch,3,line,1,10,,-1,20,9,,
    Birch,3,total,,,,,,9,1.8,10.8
    Birch,4,line,-1,10,10,1,20,-9,,
    Birch,4,line,1,-10,,1,20,-9,,
    Birch,4,line,-1,-10,,-1,20,9,,
    Birch,4,total,,,,,,-9,-1.8,-10.8
    """
  expected = """
    Birch
      100 conventions are equally likely, and each matches 4 of 4 invoices:
        prices  amounts by  tax by  rounding
        net     any         any     any

    4 invoices checked, 0 flagged.
    """
  expect_report(rows, expected, exit_code: 0)
}

test "a wrong discount is flagged whatever its sign, and is shown without it" with scenarios {
  rows = """
    Cedar,1,line,1,10,,-1,20,11,,
    Cedar,1,total,,,,,,11,2.2,13.2
    Cedar,2,line,-1,10,10,-1.5,20,-9,,
    Cedar,2,total,,,,,,-9,-1.8,-10.8
    """
  expected = """
    Cedar
      No likely convention, since none matches any invoice.

      Invoice 1 is UNEXPLAINED: no convention reproduces it.
        Compared with: net prices, amounts by unit, tax by unit, half-up
        Diverges at: line 1 net
          step         row  printed  expected  difference
          line 1 net     2    11.00      9.00       +2.00
          total net      3    11.00      9.00       +2.00
          total tax      3     2.20      1.80       +0.40
          total gross    3    13.20     10.80       +2.40

      Invoice 2 is UNEXPLAINED: no convention reproduces it.
        Compared with: net prices, amounts by unit, tax by unit, half-up
        Diverges at: line 1 discount
          step             row  printed  expected  difference
          line 1 discount    4     1.50      1.00       +0.50

    2 invoices checked, 2 flagged (2 unexplained).
    """
  expect_report(rows, expected)
}

test "a zero percentage leaves a fixed discount on, and notes may have line breaks" with scenarios {
  input = """
    supplier,invoice,kind,quantity,unit_price,discount_percent,discount_amount,tax_rate,net,tax,gross,note
    Acme,1,line,1,100,0,10,20,,,,"Bolts,
    M8,"
    Acme,1,total,,,,,,,,108,\"\"\"\"
    Acme,2,line,-1,100,0.0%,-10,20,,,,"
    Paid, late
    "
    Acme,2,total,,,,,,,,-108,\"\"\"\"
    Acme,3,line,1,100,0,10,20,,,,
    Acme,3,total,,,,,,,,120,
    Acme,4,line,1,100,10,0,20,,,,
    Acme,4,total,,,,,,,,108,

    """
  expected = """
    query,Acme,3,UNEXPLAINED,total gross,7,12.00,12.00,12.00,12.00,2
    query,Acme,4,UNEXPLAINED,line 1 discount,8,10.00,10.00,0.00,0.00,2
    ok,Acme,1,,,,0.00,0.00,0.00,0.00,2
    ok,Acme,2,,,,0.00,0.00,0.00,0.00,2
    """
  with_tool(() => {
    expect run_command("--triage", input: input)
      == CommandResult { exit_code: 1, stdout: triage_output(expected) }
  })
}

test "a discount on the subtotal is shared between the rates" with scenarios {
  rows = """
    Dale,1,line,1,10.1,,,20,,,
    Dale,1,line,1,20.1,,,5,,,
    Dale,1,subtotal,,,,,,30.2,,
    Dale,1,discount,,,5,1.51,,,,
    Dale,1,rate,,,,,5,19.1,0.96,
    Dale,1,rate,,,,,20,9.59,1.92,
    Dale,1,total,,,,,,28.69,2.88,31.57
    """
  expected = """
    Dale
      6 conventions are equally likely, and each matches 1 of 1 invoice:
        prices  amounts by  tax by            rounding
        net     discount    unit, line        half-up
        net     discount    rate              half-up, up
        net     discount    invoice, display  up

    1 invoice checked, 0 flagged.
    """
  expect_report(rows, expected, exit_code: 0)
}

test "the odd cent goes to the highest rate in a tie, or to a larger credit" with scenarios {
  rows = """
    Eden Farm,E 1,line,1,10.08,,,5,,,
    Eden Farm,E 1,line,1,10.08,,,20,,,
    Eden Farm,E 1,discount,,,5,1.01,,,,
    Eden Farm,E 1,rate,,,,,5,9.58,,
    Eden Farm,E 1,rate,,,,,20,9.57,,
    Eden\u{a0}Farm,e \t1,total,,,,,,19.15,,
    Eden Farm,E 2,line,1,10.08,,,20,,,
    Eden Farm,E 2,line,-1,30.08,,,5,,,
    Eden Farm,E 2,line,1,5.08,,,0,,,
    Eden Farm,E 2,line,1,2.08,,,10,,,
    Eden Farm,E 2,discount,,,5,0.64,,,,
    EDEN \u{a0} farm,E\u{a0}2,rate,,,,,0,4.83,,
    EDEN \u{a0} farm,E\u{a0}2,rate,,,,,5,-28.59,,
    EDEN \u{a0} farm,E\u{a0}2,rate,,,,,10,1.98,,
    EDEN \u{a0} farm,E\u{a0}2,rate,,,,,20,9.58,,
    Eden Farm,E 2,total,,,,,,-12.2,,
    """
  expected = """
    Eden Farm
      15 conventions are equally likely, and each matches 2 of 2 invoices:
        prices  amounts by  tax by  rounding
        net     discount    any     half-up, half-even, tax-down

    2 invoices checked, 0 flagged.
    """
  expect_report(rows, expected, exit_code: 0)
}

test "a fixed discount below a subtotal isn't counted in it" with scenarios {
  rows = """
    Acme,1,line,1,100,,,20,100,,
    Acme,1,subtotal,,,,,,100,,
    Acme,1,line,1,-10,,,20,-10,,
    Acme,1,total,,,,,,90,18,108
    Acme,2,line,1,100,,,20,100,,
    Acme,2,subtotal,,,,,,100,,
    Acme,2,line,1,-10,,,20,-10,,
    Acme,2,total,,,,,,90,20,110
    """
  expected = """
    Acme
      100 conventions are equally likely, and each matches 1 of 2 invoices:
        prices  amounts by  tax by  rounding
        net     any         any     any

      Invoice 2 is UNEXPLAINED: no convention reproduces it.
        Compared with: net prices, amounts by unit, tax by unit, half-up
        Diverges at: total tax
          step         row  printed  expected  difference
          total tax      9    20.00     18.00       +2.00
          total gross    9   110.00    108.00       +2.00

    2 invoices checked, 1 flagged (1 unexplained).
    """
  expect_report(rows, expected)
}

test "a subtotal or a discount covers the lines above it, or all if none is" with scenarios {
  rows = """
    Acme,1,line,1,100,,,20,,,
    Acme,1,subtotal,,,,,,100,,
    Acme,1,line,1,8,,,20,,,
    Acme,1,total,,,,,,108,21.6,129.6
    Acme,2,line,1,100,,,20,,,
    Acme,2,subtotal,,,,,,100,,
    Acme,2,discount,,,10,10,,,,
    Acme,2,line,1,8,,,20,,,
    Acme,2,rate,,,,,20,98,,
    Acme,2,total,,,,,,98,19.6,117.6
    Acme,3,subtotal,,,,,,108,,
    Acme,3,discount,,,10,10.8,,,,
    Acme,3,line,1,100,,,20,,,
    Acme,3,line,1,8,,,20,,,
    Acme,3,total,,,,,,97.2,19.44,116.64
    Acme,4,line,1,100,,,20,,,
    Acme,4,discount,,,10,10,,,,
    Acme,4,line,1,8,,,20,,,
    Acme,4,subtotal,,,,,,108,,
    Acme,4,total,,,,,,98,19.6,117.6
    Acme,5,line,1,100,,,20,,,
    Acme,5,line,1,8,,,20,,,
    Acme,5,subtotal,,,,,,108,,
    Acme,5,discount,,,10,10,,,,
    Acme,5,total,,,,,,98,19.6,117.6
    """
  expected = """
    query,Acme,5,UNEXPLAINED,invoice discount,25,0.96,0.96,0.96,0.96,4
    ok,Acme,1,,,,0.00,0.00,0.00,0.00,4
    ok,Acme,2,,,,0.00,0.00,0.00,0.00,4
    ok,Acme,3,,,,0.00,0.00,0.00,0.00,4
    ok,Acme,4,,,,0.00,0.00,0.00,0.00,4
    """
  expect_triage("", rows, expected)
}
