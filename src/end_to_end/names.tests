// Which spellings are one supplier or one invoice, and how a name is shown.
import server/scenarios { run_command }
import ./tool { expect_report, expect_triage, one_line, with_tool }

test "a doubled space in a supplier's name doesn't hide a flag" with scenarios {
  rows = """
    Acme Tools,A 1,line,3,0.71,,,20,2.13,,
    Acme Tools,A 1,line,3,0.71,,,20,2.13,,
    Acme Tools,A 1,line,250,0.0425,,,20,10.63,,
    Acme Tools,A 1,total,,,,,,14.89,2.98,17.87
    Acme Tools,A 2,line,1,1.03,,,20,,,
    Acme Tools,A 2,line,1,1.03,,,20,,,
    Acme Tools,A 2,total,,,,,,2.06,0.41,2.47
    Acme Tools,A 3,line,1,2.03,,,20,,,
    Acme Tools,A 3,line,1,2.03,,,20,,,
    Acme Tools,A 3,total,,,,,,4.06,0.81,4.87
    Acme  Tools,A 4,line,3,0.71,,,20,,,
    Acme  Tools,A 4,line,1,4.18,,,20,,,
    Acme  Tools,A 4,total,,,,,,6.31,1.27,7.58
    """
  expected = """
    Acme Tools
      8 conventions are equally likely, and each matches 3 of 4 invoices:
        prices  amounts by      tax by                  rounding
        net     discount, line  rate, invoice, display  half-up
        net     total           rate, invoice           half-up

      Invoice A 4 BREAKS the supplier's convention, but another one reproduces it.
        Compared with: net prices, amounts by discount, tax by rate, half-up
        Diverges at: total tax
          step         row  printed  expected  difference
          total tax     14     1.27      1.26       +0.01
          total gross   14     7.58      7.57       +0.01
        The nearest conventions that reproduce it:
          prices  amounts by  tax by  rounding
          net     discount    line    half-up
          net     discount    rate    up

    4 invoices checked, 1 flagged.
    """
  expect_report(rows, expected)
}

test "capitals, accents, apostrophes and zero-width spaces don't hide a flag" with scenarios {
  rows = """
    Yılmaz,1,line,1,100,,,20,,,
    Yılmaz,1,total,,,,,,,,100
    Yılmaz,2,line,1,50,,,20,,,
    Yılmaz,2,total,,,,,,,,50
    YILMAZ,3,line,1,100,,,20,,,
    YILMAZ,3,total,,,,,,,,120
    Çelik,1,line,1,100,,,20,,,
    Çelik,1,total,,,,,,,,100
    Çelik,2,line,1,50,,,20,,,
    Çelik,2,total,,,,,,,,50
    ÇELİK,3,line,1,100,,,20,,,
    ÇELİK,3,total,,,,,,,,120
    Café,1,line,1,100,,,20,,,
    Café,1,total,,,,,,,,100
    Café,2,line,1,50,,,20,,,
    Café,2,total,,,,,,,,50
    CAFE,3,line,1,100,,,20,,,
    CAFE,3,total,,,,,,,,120
    Παπαδόπουλος,1,line,1,100,,,20,,,
    Παπαδόπουλος,1,total,,,,,,,,100
    Παπαδόπουλος,2,line,1,50,,,20,,,
    Παπαδόπουλος,2,total,,,,,,,,50
    ΠΑΠΑΔΟΠΟΥΛΟΣ,3,line,1,100,,,20,,,
    ΠΑΠΑΔΟΠΟΥΛΟΣ,3,total,,,,,,,,120
    O'Neil,1,line,1,100,,,20,,,
    O'Neil,1,total,,,,,,,,100
    O'Neil,2,line,1,50,,,20,,,
    O'Neil,2,total,,,,,,,,50
    O’Neil,3,line,1,100,,,20,,,
    O’Neil,3,total,,,,,,,,120
    Acme,1,line,1,100,,,20,,,
    Acme,1,total,,,,,,,,100
    Acme,2,line,1,50,,,20,,,
    Acme,2,total,,,,,,,,50
    Ac\u{200b}me,3,line,1,100,,,20,,,
    Ac\u{200b}me,3,total,,,,,,,,120
    ONeil,É-1,line,1,100,,,20,,,
    ONeil,e-1,total,,,,,,,,120
    """
  expected = """
    query,Yılmaz,3,BREAKS,total gross,7,20.00,20.00,20.00,20.00,2
    query,Çelik,3,BREAKS,total gross,13,20.00,20.00,20.00,20.00,2
    query,Café,3,BREAKS,total gross,19,20.00,20.00,20.00,20.00,2
    query,Παπαδόπουλος,3,BREAKS,total gross,25,20.00,20.00,20.00,20.00,2
    query,O'Neil,3,BREAKS,total gross,31,20.00,20.00,20.00,20.00,2
    query,Acme,3,BREAKS,total gross,37,20.00,20.00,20.00,20.00,2
    ok,Yılmaz,1,,,,0.00,0.00,0.00,0.00,2
    ok,Yılmaz,2,,,,0.00,0.00,0.00,0.00,2
    ok,Çelik,1,,,,0.00,0.00,0.00,0.00,2
    ok,Çelik,2,,,,0.00,0.00,0.00,0.00,2
    ok,Café,1,,,,0.00,0.00,0.00,0.00,2
    ok,Café,2,,,,0.00,0.00,0.00,0.00,2
    ok,Παπαδόπουλος,1,,,,0.00,0.00,0.00,0.00,2
    ok,Παπαδόπουλος,2,,,,0.00,0.00,0.00,0.00,2
    ok,O'Neil,1,,,,0.00,0.00,0.00,0.00,2
    ok,O'Neil,2,,,,0.00,0.00,0.00,0.00,2
    ok,Acme,1,,,,0.00,0.00,0.00,0.00,2
    ok,Acme,2,,,,0.00,0.00,0.00,0.00,2
    ok,ONeil,É-1,,,,0.00,0.00,0.00,0.00,1
    """
  expect_triage("", rows, expected)
}

test "a comma still counts in an invoice's number" with scenarios {
  rows = """
    Acme Tools,"1,001",line,1,"1,001.00",,,20,"1,001.00",,
    Acme Tools,"1,001",total,,,,,,"1,001.00",200.20,"1,201.20"
    Acme Tools,1001,line,2,"1,001.00",,,20,"2,002.00",,
    Acme Tools,1001,total,,,,,,"2,002.00",400.40,"2,402.40"
    """
  expected = """
    ok,Acme Tools,"1,001",,,,0.00,0.00,0.00,0.00,2
    ok,Acme Tools,1001,,,,0.00,0.00,0.00,0.00,2
    """
  expect_triage("", rows, expected, exit_code: 0)
}

test "a name can't forge a line of the report or move the cursor" with scenarios {
  input = "{one_line}Acme,1,total,,,,7\n".replace("Acme,1", "\"A\nB\",\x1b[2J")
  with_tool(() => {
    output = run_command("", input: input).stdout
    expect output.starts_with("A\u{fffd}B\n") and output.contains("Invoice \u{fffd}[2J is")
  })
}

test "an iota subscript counts as a letter, and so does a letter with a stroke" with scenarios {
  rows = """
    Θρᾴκη,1,line,1,5,,,20,,,
    Θρᾴκη,1,total,,,,,,,,6
    ΘΡΑΙΚΗ,2,line,1,5,,,20,,,
    ΘΡΑΙΚΗ,2,total,,,,,,,,6
    Θράκη,3,line,1,5,,,20,,,
    Θράκη,3,total,,,,,,,,6
    Søren,4,line,1,5,,,20,,,
    Søren,4,total,,,,,,,,6
    Soren,5,line,1,5,,,20,,,
    Soren,5,total,,,,,,,,6
    """
  expected = """
    ok,Θρᾴκη,1,,,,0.00,0.00,0.00,0.00,2
    ok,Θρᾴκη,2,,,,0.00,0.00,0.00,0.00,2
    ok,Θράκη,3,,,,0.00,0.00,0.00,0.00,1
    ok,Søren,4,,,,0.00,0.00,0.00,0.00,1
    ok,Soren,5,,,,0.00,0.00,0.00,0.00,1
    """
  expect_triage("", rows, expected, exit_code: 0)
}
