// Which conventions a supplier is given, and which of its invoices are flagged.
import server/scenarios { CommandResult, run_command }
import ./tool { one_line, with_tool }

test "an invoice that follows its convention isn't flagged" with scenarios {
  expected = """
    Acme
      100 conventions are equally likely, and each matches 1 of 1 invoice:
        prices  amounts by  tax by  rounding
        net     any         any     any

    1 invoice checked, 0 flagged.

    """
  with_tool(() => {
    expect run_command("", input: "{one_line}Acme,1,total,,,,6\n")
      == CommandResult { stdout: expected }
  })
}

test "a supplier's only invoice is flagged if nothing explains it" with scenarios {
  expected = """
    Acme
      No likely convention, since none matches any invoice.

      Invoice 1 is UNEXPLAINED: no convention reproduces it.
        Compared with: net prices, amounts by unit, tax by unit, half-up
        Diverges at: total gross
          step         row  printed  expected  difference
          total gross    3     6.01      6.00       +0.01

    1 invoice checked, 1 flagged (1 unexplained).

    """
  with_tool(() => {
    expect run_command("", input: "{one_line}Acme,1,total,,,,6.01\n")
      == CommandResult { exit_code: 1, stdout: expected }
  })
}

test "each supplier has its own convention, and a tie flags both sides" with scenarios {
  headings = "supplier,invoice,kind,quantity,unit_price,tax_rate,gross\n"
  first = "A,1,line,1,5,20,\nA,1,total,,,,6\n"
  second = "B,2,line,1,5,20,\nB,2,total,,,,5\n"
  with_tool(() => {
    expect run_command("", input: "{headings}{first}{second}").exit_code == 0
    tied = run_command("", input: "{headings}{first}{second.replace("B", "A")}")
    expect tied.exit_code == 1 and tied.stdout.count("is DISPUTED") == 2
  })
}

test "rounding tax down doesn't explain 10.16 of tax in a total of 5.00" with scenarios {
  input = """
    supplier,invoice,kind,quantity,unit_price,tax_rate,tax,gross
    Telco,1,line,1000,0.004,20,,4.00
    Telco,1,line,1,1.00,20,,1.00
    Telco,1,total,,,,10.16,5.00
    """
  with_tool(() => {
    expect run_command("", input: input).stdout.contains("Invoice 1 is UNEXPLAINED")
  })
}

test "a supplier that rounds each line's exact net is given that convention" with scenarios {
  // The exact nets are 20.6775, 8.325 and 7.5225. The last would be 7.525 from its rounded gross.
  input = """
    supplier,invoice,kind,quantity,unit_price,discount_percent,tax_rate,net,tax,gross
    Deli,1,line,3,9.19,10,20,20.68,4.13,24.81
    Deli,1,line,1,9.99,,20,8.33,1.66,9.99
    Deli,1,line,1,10.03,10,20,7.52,1.51,9.03
    Deli,1,total,,,,,36.53,7.30,43.83
    """
  expected = """
    Deli
      2 conventions are equally likely, and each matches 1 of 1 invoice:
        prices           amounts by  tax by         rounding
        gross/net-first  total       line, invoice  half-up

    1 invoice checked, 0 flagged.

    """
  with_tool(() => {
    expect run_command("", input: input) == CommandResult { stdout: expected }
  })
}
