// Files that are refused. commas.tests and tolerance.tests have the refusals for their subjects.
import server/scenarios { run_command, write_file }
import ./tool { expect_refusal, one_line, refusal, with_tool }

test "input that can't be checked in full gives a reason, and no report" with scenarios {
  with_tool(() => {
    expect run_command("x") == refusal("\"x\": no such file or folder")
    expect run_command("", input: "") == refusal("there are no invoices to check")
    expect run_command("", input: one_line)
      == refusal("row 2: invoice 1 has no total row with a net, a tax or a gross")
    expect run_command("", input: "{one_line}Acme,1\n")
      == refusal("a row has a different number of cells than the header, on line 3")
    expect run_command("", input: "{one_line}Acme,1,line,1e9,5,0,\n")
      == refusal("row 3: quantity is \"1e9\", but has to be a number such as 3 or -0.125")
    expect run_command(
      "",
      input: "{one_line}Acme,1,line,{"9".repeat(20)},5,0,\nAcme,1,total,,,,6\n",
    ) == refusal("invoice 1 from Acme: an amount has more than 15 digits before the point")

    write_file("latin1.csv", concat(["supplier\nCaf", [0xe9]]))
    expect run_command("latin1.csv") == refusal("the file isn't UTF-8. Save it as \"CSV UTF-8\"")
  })
}

test "the triage refuses what the report does, in the same words" with scenarios {
  too_large = "{one_line}Acme,1,line,{"9".repeat(20)},5,0,\nAcme,1,total,,,,6\n"
  input = each("", one_line, "{one_line}Acme,1\n", too_large)
  with_tool(() => {
    refused = run_command("--triage", input: input)
    expect refused.exit_code == 2 and refused == run_command("", input: input)
  })
}

test "ditto marks don't make an invoice vanish" with scenarios {
  in_descriptions = """
    supplier,invoice,kind,description,quantity,unit_price,tax_rate,gross
    Acme,1,line,Bolts,1,10.00,20,
    Acme,1,total,",,,,12.00
    Acme,2,line,Nuts,1,5.00,20,
    Acme,2,total,",,,,12.00

    """
  in_last_column = """
    supplier,invoice,kind,quantity,unit_price,tax_rate,gross,note
    Acme,1,line,1,10.00,20,,Bolts
    Acme,1,total,,,,12.00,"
    Acme,2,line,1,10.00,20,,Nuts
    Acme,2,total,,,,99.00,"

    """
  message = "row 3: a ditto mark (\") seems to have joined this row to a later one. "
    + "Write out what it stands for"
  with_tool(() => {
    write_file("in.csv", each(in_descriptions, in_last_column))
    expect run_command(each("in.csv", "--triage in.csv")) == refusal(message)
  })
}

test "a total row can't have a percentage, even of zero" with scenarios {
  rows = """
    Acme,1,line,1,100,0,,20,,,
    Acme,1,total,,,0,,,,,120
    """
  expect_refusal("", rows, "row 3: a total row can't have discount_percent")
}

test "an invoice that's entered twice is refused" with scenarios {
  rows = """
    Acme,1,line,1,5,,,20,,,
    Acme,1,total,,,,,,,,6
    Acme,1,line,1,5,,,20,,,
    Acme,1,total,,,,,,,,6
    """
  expect_refusal("--triage", rows, "row 5: this invoice already has this total row")
}
