// Thousands commas in a file's numbers. tolerance.tests has those in the tolerance.
import server/scenarios
import ./tool { expect_refusal, expect_report, expect_triage }

test "numbers may have thousands commas" with scenarios {
  rows = """
    Acme Tools,A-1,line,1,"1,234.50",,,20,"1,234.50",,
    Acme Tools,A-1,line,"10,000",0.4255,,,20,"4,255.00",,
    Acme Tools,A-1,line,3,0.71,,,5,2.13,,
    Acme Tools,A-1,total,,,,,,"5,491.63","1,098.01","6,589.64"
    """
  expected = """
    Acme Tools
      36 conventions are equally likely, and each matches 1 of 1 invoice:
        prices  amounts by             tax by                        rounding
        net     discount, line, total  line, rate, invoice, display  half-up, half-even, up

    1 invoice checked, 0 flagged.
    """
  expect_report(rows, expected, exit_code: 0)
}

test "numbers with and without commas can be mixed, and the report has none" with scenarios {
  rows = """
    Acme Tools,A-1,line,3,1200.71,,,20,"3,602.13",,
    Acme Tools,A-1,line,3,1500.71,,,20,"4,502.13",,
    Acme Tools,A-1,line,"2,500",0.04251,,,20,106.28,,
    Acme Tools,A-1,total,,,,,,"8,210.54",1642.11,"9,852.65"
    Acme Tools,A-2,line,2,2150.00,,,20,"5,300.00",,
    Acme Tools,A-2,total,,,,,,"5,300.00",1060.00,"6,360.00"
    """
  expected = """
    Acme Tools
      25 conventions are equally likely, and each matches 1 of 2 invoices:
        prices  amounts by      tax by                  rounding
        net     discount, line  rate, invoice, display  half-up, half-even, up
        net     total           rate, invoice           half-up, half-even, up
        net     total           display                 up

      Invoice A-2 is UNEXPLAINED: no convention reproduces it.
        Compared with: net prices, amounts by discount, tax by rate, half-up
        Diverges at: line 1 net
          step         row  printed  expected  difference
          line 1 net     6  5300.00   4300.00    +1000.00
          total net      7  5300.00   4300.00    +1000.00
          total tax      7  1060.00    860.00     +200.00
          total gross    7  6360.00   5160.00    +1200.00

    2 invoices checked, 1 flagged (1 unexplained).
    """
  expect_report(rows, expected)
}

test "every kind of row may have thousands commas, on a charge or a credit" with scenarios {
  rows = """
    Plant Hire,P-1,line,1,"1,234,567.125",,"-2,500.00",20,"1,232,067.13",,
    Plant Hire,P-1,line,4,"6,000.00",10,"2,400.00",5,"21,600.00",,
    Plant Hire,P-1,subtotal,,,,,,"1,253,667.13",,
    Plant Hire,P-1,discount,,,2,"25,073.34",,,,
    Plant Hire,P-1,rate,,,,,5,,"1,058.40",
    Plant Hire,P-1,total,,,,,,"1,228,593.79","242,543.56","1,471,137.35"
    Plant Hire,CN-1,line,"-1,500",8.23,,,20,"-12,345.00",,
    Plant Hire,CN-1,total,,,,,,"-12,345.00","-2,469.00","-14,814.00"
    Plant Hire,CN-2,line,1,"-1,234.50",,,20,"-1,234.50",,
    Plant Hire,CN-2,total,,,,,,"-1,234.50",-246.90,"-1,481.40"
    """
  expected = """
    ok,Plant Hire,P-1,,,,0.00,0.00,0.00,0.00,3
    ok,Plant Hire,CN-1,,,,0.00,0.00,0.00,0.00,3
    ok,Plant Hire,CN-2,,,,0.00,0.00,0.00,0.00,3
    """
  expect_triage("", rows, expected, exit_code: 0)
}

test "commas don't count among an amount's 15 digits" with scenarios {
  rows = """
    Big,1,line,1,"999,999,999,999,999.99",,,0,"999,999,999,999,999.99",,
    Big,1,total,,,,,,"999,999,999,999,999.99",0.00,"999,999,999,999,999.99"
    """
  expected = """
    ok,Big,1,,,,0.00,0.00,0.00,0.00,1
    """
  expect_triage("", rows, expected, exit_code: 0)
}

test "an amount with commas that isn't whole cents is refused, as it was typed" with scenarios {
  rows = """
    Acme Tools,A-1,line,1,"1,234.50",,,20,"1,234.50",,
    Acme Tools,A-1,total,,,,,,,,"1,481.405"
    """
  message = "row 3: gross is \"1,481.405\", but has to be whole cents, such as 1234.50, with up to "
    + "15 digits before the point"
  expect_refusal("", rows, message)
}

test "a quantity with a decimal comma is refused" with scenarios {
  rows = """
    Acme,1,line,"0,125",80,,,20,,,
    Acme,1,total,,,,,,,,12
    """
  message = "row 2: quantity is \"0,125\", but has to be a number such as 3 or -0.125"
  expect_refusal("", rows, message)
}
