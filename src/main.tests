// These tests run the real main, and the real Python, on a simulated machine.
import random
import server/scenarios { CommandResult, run_command, write_file }
import ./end_to_end/tool {
  expect_report, expect_triage, one_line, refusal, triage_output, with_tool,
}
import ./plain_report
import ./samples { with_headings }
import ./spreadsheets

const example: [u8] = embed "../examples/invoices.csv"
const example_report: [u8] = embed "../examples/report.txt"

test "the example gives its report" with scenarios {
  with_tool(() => {
    write_file("in.csv", example)
    expect run_command("in.csv")
      == CommandResult { exit_code: 1, stdout: example_report.utf8_lossy() }
  })
}

test "the report and the exit code agree with a plain version" (seed: u32) with scenarios {
  set_time_limit(120s)
  drawn = spreadsheets.draw(seed)
  expected = plain_report.expected(drawn.suppliers)
  with_tool(() => {
    ran = run_command("", input: drawn.text)
    expect (ran.exit_code, plain_report.without_layout(ran.stdout)) == expected
    expect ran.stderr == ""
  })
}

test "a lone invoice with large rounding is warned of, and doesn't change the exit code"
    with scenarios {
  rows = """
    Pins,1,line,10000,0.001,,,20,100,,
    Pins,1,total,,,,,,100,20,120
    """
  expected = """
    Pins
      4 conventions are equally likely, and each matches 1 of 1 invoice:
        prices  amounts by  tax by                        rounding
        net     unit        line, rate, invoice, display  up

      Invoice 1 passes, but rounding moves its total by more than 1.00.
        step         row  printed  unrounded  difference
        total net      3   100.00      10.00      +90.00
        total tax      3    20.00       2.00      +18.00
        total gross    3   120.00      12.00     +108.00

    1 invoice checked, 0 flagged, 1 with large rounding.
    """
  expect_report(rows, expected, exit_code: 0)
}

test "a warning takes a flag's place, and lists only what's more than 1.00 out" with scenarios {
  rows = """
    Tacks,1,line,1000,0.009,,,0,,,
    Tacks,1,total,,,,,,10,0,10
    Tacks,2,line,1010,0.009,,,0,,,
    Tacks,2,total,,,,,,10.1,0,10.1
    Tacks,3,line,-1000,0.0425,,,20,,,
    Tacks,3,total,,,,,,-50,-10,-60
    Tacks,4,line,1000,0.0425,,,20,,,
    Tacks,4,total,,,,,,70,14,84
    """
  expected = """
    Tacks
      5 conventions are equally likely, and each matches 3 of 4 invoices:
        prices  amounts by  tax by  rounding
        net     unit        any     up

      Invoice 2 passes, but rounding moves its total by more than 1.00.
        step         row  printed  unrounded  difference
        total net      5    10.10       9.09       +1.01
        total gross    5    10.10       9.09       +1.01

      Invoice 3 passes, but rounding moves its total by more than 1.00.
        step         row  printed  unrounded  difference
        total net      7   -50.00     -42.50       -7.50
        total tax      7   -10.00      -8.50       -1.50
        total gross    7   -60.00     -51.00       -9.00

      Invoice 4 is UNEXPLAINED: no convention reproduces it.
        Compared with: net prices, amounts by unit, tax by unit, up
        Diverges at: total net
          step         row  printed  expected  difference
          total net      9    70.00     50.00      +20.00
          total tax      9    14.00     10.00       +4.00
          total gross    9    84.00     60.00      +24.00

    4 invoices checked, 1 flagged (1 unexplained), 2 with large rounding.
    """
  expect_report(rows, expected)
}

test "a warning's unrounded amounts have the supplier's prices" with scenarios {
  rows = """
    Clips,1,line,1000,0.005,,,20,,,5
    Clips,1,total,,,,,,,10,5
    """
  expected = """
    Clips
      6 conventions are equally likely, and each matches 1 of 1 invoice:
        prices           amounts by             tax by  rounding
        gross/tax-first  discount, line, total  unit    up
        gross/net-first  discount, line, total  unit    half-up

      Invoice 1 passes, but rounding moves its total by more than 1.00.
        step       row  printed  unrounded  difference
        total tax    3    10.00       0.83       +9.17

    1 invoice checked, 0 flagged, 1 with large rounding.
    """
  expect_report(rows, expected, exit_code: 0)
}

test "the triage puts mistakes first, and writes off up to 0.05" with scenarios {
  rows = """
    Acme Tools,A-101,line,3,3.35,10,1,20,9.05,,
    Acme Tools,A-101,line,7,0.71,,,20,4.97,,
    Acme Tools,A-101,line,1,12.49,,,5,12.49,,
    Acme Tools,A-101,total,,,,,,26.51,3.42,29.93
    Acme Tools,A-102,line,3,0.71,,,20,2.13,,
    Acme Tools,A-102,line,3,0.71,,,20,2.13,,
    Acme Tools,A-102,line,250,0.0425,,,20,10.63,,
    Acme Tools,A-102,total,,,,,,14.89,2.98,17.87
    Acme Tools,A-103,line,3,0.71,,,20,2.13,,
    Acme Tools,A-103,line,1,4.18,,,20,4.18,,
    Acme Tools,A-103,total,,,,,,6.31,1.27,7.58
    Acme Tools,A-104,line,4,6.2,,,20,24.8,,
    Acme Tools,A-104,line,3,7.15,,,20,24.15,,
    Acme Tools,A-104,total,,,,,,48.95,9.79,58.74
    Acme Tools,A-105,line,1,1.03,,,20,1.03,,
    Acme Tools,A-105,line,1,1.03,,,20,1.03,,
    Acme Tools,A-105,total,,,,,,2.06,0.41,2.47
    Birch,B1,line,1,10,,,20,10,,
    Birch,B1,total,,,,,,10,2,12
    Birch,B2,line,1,10,,,20,10,,
    Birch,B2,total,,,,,,10,2.05,12.05
    Birch,B3,line,1,10,,,20,10,,
    Birch,B3,total,,,,,,10,1.94,11.94
    Birch,B4,line,100,125,,,20,13750,,
    Birch,B4,total,,,,,,13750,2750,16500
    """
  expected = """
    query,Birch,B4,UNEXPLAINED,line 1 net,25,1500.00,1500.00,1500.00,1500.00,1
    query,Acme Tools,A-104,UNEXPLAINED,line 2 net,14,3.24,3.24,3.24,3.24,3
    query,Birch,B3,UNEXPLAINED,total tax,24,0.06,0.06,-0.06,-0.06,1
    harmless,Birch,B2,UNEXPLAINED,total tax,22,0.05,0.05,0.05,0.05,1
    harmless,Acme Tools,A-103,BREAKS,total tax,12,0.01,0.01,0.01,0.01,3
    ok,Acme Tools,A-101,,,,0.00,0.00,0.00,0.00,3
    ok,Acme Tools,A-102,,,,0.00,0.00,0.00,0.00,3
    ok,Acme Tools,A-105,,,,0.00,0.00,0.00,0.00,3
    ok,Birch,B1,,,,0.00,0.00,0.00,0.00,1
    """
  expect_triage("", rows, expected)
}

test "the triage exits with 0 if every flag is harmless" with scenarios {
  rows = """
    Acme Tools,A-101,line,3,3.35,10,1,20,9.05,,
    Acme Tools,A-101,line,7,0.71,,,20,4.97,,
    Acme Tools,A-101,line,1,12.49,,,5,12.49,,
    Acme Tools,A-101,total,,,,,,26.51,3.42,29.93
    Acme Tools,A-102,line,3,0.71,,,20,2.13,,
    Acme Tools,A-102,line,3,0.71,,,20,2.13,,
    Acme Tools,A-102,line,250,0.0425,,,20,10.63,,
    Acme Tools,A-102,total,,,,,,14.89,2.98,17.87
    Acme Tools,A-103,line,3,0.71,,,20,2.13,,
    Acme Tools,A-103,line,1,4.18,,,20,4.18,,
    Acme Tools,A-103,total,,,,,,6.31,1.27,7.58
    Acme Tools,A-105,line,1,1.03,,,20,1.03,,
    Acme Tools,A-105,line,1,1.03,,,20,1.03,,
    Acme Tools,A-105,total,,,,,,2.06,0.41,2.47
    Once,1,line,2,5,,,20,10,,
    Once,1,total,,,,,,10,2.02,12.02
    """
  expected = """
    harmless,Once,1,UNEXPLAINED,total tax,17,0.02,0.02,0.02,0.02,0
    harmless,Acme Tools,A-103,BREAKS,total tax,12,0.01,0.01,0.01,0.01,3
    ok,Acme Tools,A-101,,,,0.00,0.00,0.00,0.00,3
    ok,Acme Tools,A-102,,,,0.00,0.00,0.00,0.00,3
    ok,Acme Tools,A-105,,,,0.00,0.00,0.00,0.00,3
    """
  with_tool(() => {
    expect run_command("--triage", input: with_headings(rows))
      == CommandResult { stdout: triage_output(expected) }
  })
}

test "an invoice is to be checked if its yardsticks disagree" with scenarios {
  rows = """
    Cedar,1,line,1,10,,,20,10,,
    Cedar,1,total,,,,,,10,2,12
    Cedar,2,line,40,0.33,,,20,13.2,,
    Cedar,2,total,,,,,,13.2,2.63,15.83
    Cedar,3,line,40,0.33,,,20,13.2,,
    Cedar,3,total,,,,,,13.2,3,16.2
    Dale,1,line,50,0.37,,,20,18.5,,
    Dale,1,total,,,,,,18.5,3.7,22.2
    Dale,2,line,50,0.37,,,20,18.5,,
    Dale,2,total,,,,,,18.5,3.5,22
    """
  expected = """
    query,Cedar,3,UNEXPLAINED,total tax,7,0.20,0.60,0.20,0.60,1
    check,Cedar,2,UNEXPLAINED,total tax,5,0.01,0.23,-0.17,0.23,1
    check,Dale,1,DISPUTED,total tax,9,0.00,0.20,0.00,0.20,1
    check,Dale,2,DISPUTED,total tax,11,0.00,0.20,-0.20,0.00,1
    ok,Cedar,1,,,,0.00,0.00,0.00,0.00,1
    """
  expect_triage("", rows, expected)
}

test "with a tolerance of 0, a cent is queried" with scenarios {
  rows = """
    Acme Tools,A-101,line,3,3.35,10,1,20,9.05,,
    Acme Tools,A-101,line,7,0.71,,,20,4.97,,
    Acme Tools,A-101,line,1,12.49,,,5,12.49,,
    Acme Tools,A-101,total,,,,,,26.51,3.42,29.93
    Acme Tools,A-102,line,3,0.71,,,20,2.13,,
    Acme Tools,A-102,line,3,0.71,,,20,2.13,,
    Acme Tools,A-102,line,250,0.0425,,,20,10.63,,
    Acme Tools,A-102,total,,,,,,14.89,2.98,17.87
    Acme Tools,A-103,line,3,0.71,,,20,2.13,,
    Acme Tools,A-103,line,1,4.18,,,20,4.18,,
    Acme Tools,A-103,total,,,,,,6.31,1.27,7.58
    Acme Tools,A-105,line,1,1.03,,,20,1.03,,
    Acme Tools,A-105,line,1,1.03,,,20,1.03,,
    Acme Tools,A-105,total,,,,,,2.06,0.41,2.47
    """
  expected = """
    query,Acme Tools,A-103,BREAKS,total tax,12,0.01,0.01,0.01,0.01,3
    ok,Acme Tools,A-101,,,,0.00,0.00,0.00,0.00,3
    ok,Acme Tools,A-102,,,,0.00,0.00,0.00,0.00,3
    ok,Acme Tools,A-105,,,,0.00,0.00,0.00,0.00,3
    """
  expect_triage("--tolerance 0", rows, expected)
}

test "heavy rounding is also measured against the unrounded amounts" with scenarios {
  rows = """
    Pins,1,line,10000,0.001,,,0,100,,
    Pins,1,total,,,,,,100,,100
    Pins,2,line,20000,0.001,,,0,200,,
    Pins,2,total,,,,,,200.01,,200.01
    Pins,3,line,200,0.005,,,0,2,,
    Pins,3,total,,,,,,2,,2
    Pins,4,line,202,0.005,,,0,2.02,,
    Pins,4,total,,,,,,2.02,,2.02
    """
  expected = """
    check,Pins,2,UNEXPLAINED,total net,5,0.01,180.01,0.01,180.01,3
    check,Pins,1,WARNING,total net,3,0.00,90.00,0.00,90.00,3
    harmless,Pins,4,WARNING,total net,9,0.00,1.01,0.00,1.01,3
    ok,Pins,3,,,,0.00,0.00,0.00,0.00,3
    """
  expect_triage("--tolerance 1.01", rows, expected)
}

test "the triage quotes names, and measures lines, credits and totals with no gross"
    with scenarios {
  rows = """
    Zed,9,line,2,5,,,20,10,,
    Zed,9,total,,,,,,10,2.5,
    "Smith, ""J"" & Co",A-101,line,3,3.35,10,1,20,9.05,,
    "Smith, ""J"" & Co",A-101,line,7,0.71,,,20,4.97,,
    "Smith, ""J"" & Co",A-101,line,1,12.49,,,5,12.49,,
    "Smith, ""J"" & Co",A-101,total,,,,,,26.51,3.42,29.93
    "Smith, ""J"" & Co",A-102,line,3,0.71,,,20,2.13,,
    "Smith, ""J"" & Co",A-102,line,3,0.71,,,20,2.13,,
    "Smith, ""J"" & Co",A-102,line,250,0.0425,,,20,10.63,,
    "Smith, ""J"" & Co",A-102,total,,,,,,14.89,2.98,17.87
    "Smith, ""J"" & Co",A-105,line,1,1.03,,,20,1.03,,
    "Smith, ""J"" & Co",A-105,line,1,1.03,,,20,1.03,,
    "Smith, ""J"" & Co",A-105,total,,,,,,2.06,0.41,2.47
    "Smith, ""J"" & Co",L,line,2,5,,,20,10.5,,
    "Smith, ""J"" & Co",L,line,1,4,,,20,3.5,,
    "Smith, ""J"" & Co",L,total,,,,,,14,2.8,16.8
    "Smith, ""J"" & Co",N,line,2,5,,,20,10.5,,
    "Smith, ""J"" & Co",N,total,,,,,,10.5,2.1,
    "Smith, ""J"" & Co",C,line,-2,5,,,20,-12,,
    "Smith, ""J"" & Co",C,total,,,,,,-12,-2.4,-14.4
    "Smith, ""J"" & Co",D,line,1,10,10,-1.02,20,9,,
    "Smith, ""J"" & Co",D,total,,,,,,9,1.8,10.8
    """
  expected = """
    query,"Smith, ""J"" & Co",C,UNEXPLAINED,line 1 net,20,2.40,2.40,-2.40,-2.40,3
    query,Zed,9,UNEXPLAINED,total tax,3,0.50,0.50,0.50,0.50,0
    query,"Smith, ""J"" & Co",L,UNEXPLAINED,line 1 net,15,0.50,0.50,0.00,0.00,3
    query,"Smith, ""J"" & Co",N,UNEXPLAINED,line 1 net,18,0.50,0.50,0.60,0.60,3
    harmless,"Smith, ""J"" & Co",D,UNEXPLAINED,line 1 discount,22,0.02,0.02,0.00,0.00,3
    ok,"Smith, ""J"" & Co",A-101,,,,0.00,0.00,0.00,0.00,3
    ok,"Smith, ""J"" & Co",A-102,,,,0.00,0.00,0.00,0.00,3
    ok,"Smith, ""J"" & Co",A-105,,,,0.00,0.00,0.00,0.00,3
    """
  expect_triage("--tolerance 0.1", rows, expected)
}

const two_cents_over = "{one_line}Acme,1,total,,,,6.02\n"

test "a tolerance is written like a printed amount" with scenarios {
  (tolerance, exit_code) =
    each(("0.01", 1), ("-0.00", 1), ("0.02", 0), ("00.020", 0), ("1", 0), ("999999999999999.99", 0))
  with_tool(() => {
    expect run_command("--tolerance {tolerance} --triage", input: two_cents_over).exit_code
      == exit_code
  })
}

test "a negative or malformed tolerance is refused" with scenarios {
  tolerance = each(
    "0.005",
    "-0.01",
    "",
    ".05",
    "1.",
    "+1",
    "1e2",
    "0,05",
    "5%",
    "1000000000000000",
    "0,050",
    "1,00",
    "-1,000",
    "1,000.005",
  )
  message = "the tolerance is \"{tolerance}\", but has to be 0 or more in whole cents, such as "
    + "0.05, with up to 15 digits before the point"
  with_tool(() => {
    expect run_command("--triage --tolerance={tolerance}", input: two_cents_over)
      == refusal(message)
  })
}

test "a tolerance needs --triage and a value, and can't be given twice" with scenarios {
  options = each(
    "--tolerance 0.05",
    "--triage --tolerance",
    "--tolerance --triage",
    "--triage --tolerance -1",
    "--triage --tolerance x --tolerance 1",
  )
  with_tool(() => {
    ran = run_command(options, input: two_cents_over)
    expect ran.exit_code == 2 and ran.stdout == "" and ran.stderr.contains("tolerance")
  })
}

test "the triage and its exit code agree with a plain version" (seed: u32) with scenarios {
  set_time_limit(120s)
  drawn = spreadsheets.draw(seed)

  // A drawn mistake is of 0.01 or 9.00, so some gaps are exactly the tolerance.
  tolerance = [0, 1, 5, 899, 900, 100_000][seed % 6]
  typed = Cents.units(tolerance).text().with_commas()
  (exit_code, rows) = plain_report.expected_triage(drawn.suppliers, tolerance)
  with_tool(() => {
    ran = run_command("--triage --tolerance {typed}", input: drawn.text)
    expect ran == CommandResult { exit_code: u8(exit_code), stdout: triage_output(rows.join("\n")) }
  })
}

test "numbers may have thousands commas" with scenarios {
  rows = """
    Acme Tools,A-1,line,1,"1,234.50",,,20,"1,234.50",,
    Acme Tools,A-1,line,"10,000",0.4255,,,20,"4,255.00",,
    Acme Tools,A-1,line,3,0.71,,,5,2.13,,
    Acme Tools,A-1,total,,,,,,"5,491.63","1,098.01","6,589.64"
    """
  expected = """
    Acme Tools
      36 conventions are equally likely, and each matches 1 of 1 invoice:
        prices  amounts by             tax by                        rounding
        net     discount, line, total  line, rate, invoice, display  half-up, half-even, up

    1 invoice checked, 0 flagged.
    """
  expect_report(rows, expected, exit_code: 0)
}

test "numbers with and without commas can be mixed, and the report has none" with scenarios {
  rows = """
    Acme Tools,A-1,line,3,1200.71,,,20,"3,602.13",,
    Acme Tools,A-1,line,3,1500.71,,,20,"4,502.13",,
    Acme Tools,A-1,line,"2,500",0.04251,,,20,106.28,,
    Acme Tools,A-1,total,,,,,,"8,210.54",1642.11,"9,852.65"
    Acme Tools,A-2,line,2,2150.00,,,20,"5,300.00",,
    Acme Tools,A-2,total,,,,,,"5,300.00",1060.00,"6,360.00"
    """
  expected = """
    Acme Tools
      25 conventions are equally likely, and each matches 1 of 2 invoices:
        prices  amounts by      tax by                  rounding
        net     discount, line  rate, invoice, display  half-up, half-even, up
        net     total           rate, invoice           half-up, half-even, up
        net     total           display                 up

      Invoice A-2 is UNEXPLAINED: no convention reproduces it.
        Compared with: net prices, amounts by discount, tax by rate, half-up
        Diverges at: line 1 net
          step         row  printed  expected  difference
          line 1 net     6  5300.00   4300.00    +1000.00
          total net      7  5300.00   4300.00    +1000.00
          total tax      7  1060.00    860.00     +200.00
          total gross    7  6360.00   5160.00    +1200.00

    2 invoices checked, 1 flagged (1 unexplained).
    """
  expect_report(rows, expected)
}

test "every kind of row may have thousands commas, on a charge or a credit" with scenarios {
  rows = """
    Plant Hire,P-1,line,1,"1,234,567.125",,"-2,500.00",20,"1,232,067.13",,
    Plant Hire,P-1,line,4,"6,000.00",10,"2,400.00",5,"21,600.00",,
    Plant Hire,P-1,subtotal,,,,,,"1,253,667.13",,
    Plant Hire,P-1,discount,,,2,"25,073.34",,,,
    Plant Hire,P-1,rate,,,,,5,,"1,058.40",
    Plant Hire,P-1,total,,,,,,"1,228,593.79","242,543.56","1,471,137.35"
    Plant Hire,CN-1,line,"-1,500",8.23,,,20,"-12,345.00",,
    Plant Hire,CN-1,total,,,,,,"-12,345.00","-2,469.00","-14,814.00"
    Plant Hire,CN-2,line,1,"-1,234.50",,,20,"-1,234.50",,
    Plant Hire,CN-2,total,,,,,,"-1,234.50",-246.90,"-1,481.40"
    """
  expected = """
    ok,Plant Hire,P-1,,,,0.00,0.00,0.00,0.00,3
    ok,Plant Hire,CN-1,,,,0.00,0.00,0.00,0.00,3
    ok,Plant Hire,CN-2,,,,0.00,0.00,0.00,0.00,3
    """
  expect_triage("", rows, expected, exit_code: 0)
}

test "the tolerance may have thousands commas" with scenarios {
  rows = """
    Acme Tools,A-1,line,2,"1,500.00",,,20,"3,000.00",,
    Acme Tools,A-1,total,,,,,,"3,000.00",600.00,"3,600.00"
    Acme Tools,A-2,line,2,"1,500.00",,,20,"3,000.00",,
    Acme Tools,A-2,total,,,,,,"3,000.00",600.00,"4,600.00"
    Acme Tools,A-3,line,2,"1,500.00",,,20,"3,000.00",,
    Acme Tools,A-3,total,,,,,,"3,000.00",600.00,"4,600.01"
    """
  expected = """
    query,Acme Tools,A-3,UNEXPLAINED,total gross,7,1000.01,1000.01,1000.01,1000.01,1
    harmless,Acme Tools,A-2,UNEXPLAINED,total gross,5,1000.00,1000.00,1000.00,1000.00,1
    ok,Acme Tools,A-1,,,,0.00,0.00,0.00,0.00,1
    """
  expect_triage("--tolerance 1,000", rows, expected)
}

test "commas don't count among an amount's 15 digits" with scenarios {
  rows = """
    Big,1,line,1,"999,999,999,999,999.99",,,0,"999,999,999,999,999.99",,
    Big,1,total,,,,,,"999,999,999,999,999.99",0.00,"999,999,999,999,999.99"
    """
  expected = """
    ok,Big,1,,,,0.00,0.00,0.00,0.00,1
    """
  expect_triage("", rows, expected, exit_code: 0)
}

test "an amount with commas that isn't whole cents is refused, as it was typed" with scenarios {
  rows = """
    Acme Tools,A-1,line,1,"1,234.50",,,20,"1,234.50",,
    Acme Tools,A-1,total,,,,,,,,"1,481.405"
    """
  message = "row 3: gross is \"1,481.405\", but has to be whole cents, such as 1234.50, with up to "
    + "15 digits before the point"
  with_tool(() => {
    expect run_command("", input: with_headings(rows)) == refusal(message)
  })
}

test "with no gross, a warning goes by the net and the tax together" with scenarios {
  rows = """
    Acme,1,line,100,0.101,,,20,,,
    Acme,1,total,,,,,,11,3,
    Acme,2,line,110,0.101,,,20,,,
    Acme,2,total,,,,,,12.1,3.3,
    Acme,3,line,100,0.128,,,25,,,
    Acme,3,total,,,,,,13,4,
    Acme,4,line,-100,0.101,,,20,,,
    Acme,4,total,,,,,,-11,-3,
    """
  expected = """
    Acme
      Likely convention, which matches 4 of 4 invoices:
        prices  amounts by  tax by  rounding
        net     unit        unit    up

      Invoice 1 passes, but rounding moves its total by more than 1.00.
        step       row  printed  unrounded  difference
        total net    3    11.00      10.10       +0.90
        total tax    3     3.00       2.02       +0.98

      Invoice 2 passes, but rounding moves its total by more than 1.00.
        step       row  printed  unrounded  difference
        total tax    5     3.30       2.22       +1.08

      Invoice 4 passes, but rounding moves its total by more than 1.00.
        step       row  printed  unrounded  difference
        total net    9   -11.00     -10.10       -0.90
        total tax    9    -3.00      -2.02       -0.98

    4 invoices checked, 0 flagged, 3 with large rounding.
    """
  expect_report(rows, expected, exit_code: 0)
}

test "with no gross, heavy rounding goes by the net and the tax together" with scenarios {
  rows = """
    Acme,1,line,100,0.101,,,20,,,
    Acme,1,total,,,,,,11,3,
    Acme,2,line,110,0.101,,,20,,,
    Acme,2,total,,,,,,12.1,3.3,
    Acme,3,line,100,0.128,,,25,,,
    Acme,3,total,,,,,,13,4,
    Acme,4,line,-100,0.101,,,20,,,
    Acme,4,total,,,,,,-11,-3,
    """
  expected = """
    check,Acme,2,WARNING,total tax,5,0.00,1.08,0.00,2.07,4
    check,Acme,1,WARNING,total net,3,0.00,0.98,0.00,1.88,4
    check,Acme,4,WARNING,total net,9,0.00,0.98,-1.88,0.00,4
    ok,Acme,3,,,,0.00,0.00,0.00,0.00,4
    """
  expect_triage("", rows, expected)
}

// Each unit's price and tax are rounded up, which moves the total by up to two cents a unit.
test "rounding of about 1.00 with no gross agrees with a plain version" (seed: u32) with scenarios {
  set_time_limit(120s)
  var rng = random.new(seed)
  quantity = rng.between(60, 120) * if rng.chance(0.5) { 1 } else { -1 }
  mills = rng.between(100, 999)
  cents = mills.ceil_div(10)
  (net, tax) = (Cents.units(quantity * cents), Cents.units(quantity * cents.ceil_div(5)))
  input = with_headings("A,1,line,{quantity},0.{mills},,,20,,,\nA,1,total,,,,,,{net},{tax},")
  report_due = plain_report.expected(books.read(input))
  (exit_code, rows) = plain_report.expected_triage(books.read(input), 5)
  with_tool(() => {
    ran = run_command("", input: input)
    expect (ran.exit_code, plain_report.without_layout(ran.stdout)) == report_due
    expect run_command("--triage", input: input)
      == CommandResult { exit_code: u8(exit_code), stdout: triage_output(rows.join("\n")) }
  })
}
