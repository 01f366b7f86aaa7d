// The triage's rows: their actions, their amounts and their order.
import server/scenarios { CommandResult, run_command }
import ../samples { with_headings }
import ./tool { expect_triage, triage_output, with_tool }

// Between them, these three invoices leave one likely convention, with tax by rate.
const a_101 = """
  Acme Tools,A-101,line,3,3.35,10,1,20,9.05,,
  Acme Tools,A-101,line,7,0.71,,,20,4.97,,
  Acme Tools,A-101,line,1,12.49,,,5,12.49,,
  Acme Tools,A-101,total,,,,,,26.51,3.42,29.93
  """

const a_102 = """
  Acme Tools,A-102,line,3,0.71,,,20,2.13,,
  Acme Tools,A-102,line,3,0.71,,,20,2.13,,
  Acme Tools,A-102,line,250,0.0425,,,20,10.63,,
  Acme Tools,A-102,total,,,,,,14.89,2.98,17.87
  """

const a_105 = """
  Acme Tools,A-105,line,1,1.03,,,20,1.03,,
  Acme Tools,A-105,line,1,1.03,,,20,1.03,,
  Acme Tools,A-105,total,,,,,,2.06,0.41,2.47
  """

// This one breaks that convention by a cent.
const a_103 = """
  Acme Tools,A-103,line,3,0.71,,,20,2.13,,
  Acme Tools,A-103,line,1,4.18,,,20,4.18,,
  Acme Tools,A-103,total,,,,,,6.31,1.27,7.58
  """

test "the triage puts mistakes first, and writes off up to 0.05" with scenarios {
  rows = """
    {a_101}
    {a_102}
    {a_103}
    Acme Tools,A-104,line,4,6.2,,,20,24.8,,
    Acme Tools,A-104,line,3,7.15,,,20,24.15,,
    Acme Tools,A-104,total,,,,,,48.95,9.79,58.74
    {a_105}
    Birch,B1,line,1,10,,,20,10,,
    Birch,B1,total,,,,,,10,2,12
    Birch,B2,line,1,10,,,20,10,,
    Birch,B2,total,,,,,,10,2.05,12.05
    Birch,B3,line,1,10,,,20,10,,
    Birch,B3,total,,,,,,10,1.94,11.94
    Birch,B4,line,100,125,,,20,13750,,
    Birch,B4,total,,,,,,13750,2750,16500
    """
  expected = """
    query,Birch,B4,UNEXPLAINED,line 1 net,25,1500.00,1500.00,1500.00,1500.00,1
    query,Acme Tools,A-104,UNEXPLAINED,line 2 net,14,3.24,3.24,3.24,3.24,3
    query,Birch,B3,UNEXPLAINED,total tax,24,0.06,0.06,-0.06,-0.06,1
    harmless,Birch,B2,UNEXPLAINED,total tax,22,0.05,0.05,0.05,0.05,1
    harmless,Acme Tools,A-103,BREAKS,total tax,12,0.01,0.01,0.01,0.01,3
    ok,Acme Tools,A-101,,,,0.00,0.00,0.00,0.00,3
    ok,Acme Tools,A-102,,,,0.00,0.00,0.00,0.00,3
    ok,Acme Tools,A-105,,,,0.00,0.00,0.00,0.00,3
    ok,Birch,B1,,,,0.00,0.00,0.00,0.00,1
    """
  expect_triage("", rows, expected)
}

test "the triage exits with 0 if every flag is harmless" with scenarios {
  rows = """
    {a_101}
    {a_102}
    {a_103}
    {a_105}
    Once,1,line,2,5,,,20,10,,
    Once,1,total,,,,,,10,2.02,12.02
    """
  expected = """
    harmless,Once,1,UNEXPLAINED,total tax,17,0.02,0.02,0.02,0.02,0
    harmless,Acme Tools,A-103,BREAKS,total tax,12,0.01,0.01,0.01,0.01,3
    ok,Acme Tools,A-101,,,,0.00,0.00,0.00,0.00,3
    ok,Acme Tools,A-102,,,,0.00,0.00,0.00,0.00,3
    ok,Acme Tools,A-105,,,,0.00,0.00,0.00,0.00,3
    """
  with_tool(() => {
    expect run_command("--triage", input: with_headings(rows))
      == CommandResult { stdout: triage_output(expected) }
  })
}

test "with a tolerance of 0, a cent is queried" with scenarios {
  rows = """
    {a_101}
    {a_102}
    {a_103}
    {a_105}
    """
  expected = """
    query,Acme Tools,A-103,BREAKS,total tax,12,0.01,0.01,0.01,0.01,3
    ok,Acme Tools,A-101,,,,0.00,0.00,0.00,0.00,3
    ok,Acme Tools,A-102,,,,0.00,0.00,0.00,0.00,3
    ok,Acme Tools,A-105,,,,0.00,0.00,0.00,0.00,3
    """
  expect_triage("--tolerance 0", rows, expected)
}

test "an invoice is to be checked if its yardsticks disagree" with scenarios {
  rows = """
    Cedar,1,line,1,10,,,20,10,,
    Cedar,1,total,,,,,,10,2,12
    Cedar,2,line,40,0.33,,,20,13.2,,
    Cedar,2,total,,,,,,13.2,2.63,15.83
    Cedar,3,line,40,0.33,,,20,13.2,,
    Cedar,3,total,,,,,,13.2,3,16.2
    Dale,1,line,50,0.37,,,20,18.5,,
    Dale,1,total,,,,,,18.5,3.7,22.2
    Dale,2,line,50,0.37,,,20,18.5,,
    Dale,2,total,,,,,,18.5,3.5,22
    """
  expected = """
    query,Cedar,3,UNEXPLAINED,total tax,7,0.20,0.60,0.20,0.60,1
    check,Cedar,2,UNEXPLAINED,total tax,5,0.01,0.23,-0.17,0.23,1
    check,Dale,1,DISPUTED,total tax,9,0.00,0.20,0.00,0.20,1
    check,Dale,2,DISPUTED,total tax,11,0.00,0.20,-0.20,0.00,1
    ok,Cedar,1,,,,0.00,0.00,0.00,0.00,1
    """
  expect_triage("", rows, expected)
}

test "the triage quotes names, and measures lines, credits and totals with no gross"
    with scenarios {
  right_invoices = "{a_101}\n{a_102}\n{a_105}".replace("Acme Tools", `"Smith, ""J"" & Co"`)
  rows = """
    Zed,9,line,2,5,,,20,10,,
    Zed,9,total,,,,,,10,2.5,
    {right_invoices}
    "Smith, ""J"" & Co",L,line,2,5,,,20,10.5,,
    "Smith, ""J"" & Co",L,line,1,4,,,20,3.5,,
    "Smith, ""J"" & Co",L,total,,,,,,14,2.8,16.8
    "Smith, ""J"" & Co",N,line,2,5,,,20,10.5,,
    "Smith, ""J"" & Co",N,total,,,,,,10.5,2.1,
    "Smith, ""J"" & Co",C,line,-2,5,,,20,-12,,
    "Smith, ""J"" & Co",C,total,,,,,,-12,-2.4,-14.4
    "Smith, ""J"" & Co",D,line,1,10,10,-1.02,20,9,,
    "Smith, ""J"" & Co",D,total,,,,,,9,1.8,10.8
    """
  expected = """
    query,"Smith, ""J"" & Co",C,UNEXPLAINED,line 1 net,20,2.40,2.40,-2.40,-2.40,3
    query,Zed,9,UNEXPLAINED,total tax,3,0.50,0.50,0.50,0.50,0
    query,"Smith, ""J"" & Co",L,UNEXPLAINED,line 1 net,15,0.50,0.50,0.00,0.00,3
    query,"Smith, ""J"" & Co",N,UNEXPLAINED,line 1 net,18,0.50,0.50,0.60,0.60,3
    harmless,"Smith, ""J"" & Co",D,UNEXPLAINED,line 1 discount,22,0.02,0.02,0.00,0.00,3
    ok,"Smith, ""J"" & Co",A-101,,,,0.00,0.00,0.00,0.00,3
    ok,"Smith, ""J"" & Co",A-102,,,,0.00,0.00,0.00,0.00,3
    ok,"Smith, ""J"" & Co",A-105,,,,0.00,0.00,0.00,0.00,3
    """
  expect_triage("--tolerance 0.1", rows, expected)
}

test "the triage reads a spreadsheet's untidy export, and keeps a name that starts with ="
    with scenarios {
  exported = """
    \u{feff}Date, Supplier ,INVOICE,Kind,Unit Price,Quantity,Tax Rate,Gross,
    1 May,Oak,1,Total,,,,12.00,
    ,,,,,,,,
    2 May,=Elm,7,LINE, 5.00 ,3,5%,,
    1 May,Oak,1,line,10.00,1,20 %,,
    March,,,,,,,,
    2 May,=Elm,7,total,,,,16.75,
    """
  expected = """
    query,=Elm,7,UNEXPLAINED,total gross,7,1.00,1.00,1.00,1.00,0
    ok,Oak,1,,,,0.00,0.00,0.00,0.00,1
    """
  with_tool(() => {
    expect run_command("--triage", input: "{exported}\n".replace("\n", "\r\n"))
      == CommandResult { exit_code: 1, stdout: triage_output(expected) }
  })
}
