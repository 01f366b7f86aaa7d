// How --tolerance is written, and when it's refused.
import server/scenarios { run_command }
import ./tool { expect_triage, one_line, refusal, with_tool }

const two_cents_over = "{one_line}Acme,1,total,,,,6.02\n"

test "a tolerance is written like a printed amount" with scenarios {
  (tolerance, exit_code) =
    each(("0.01", 1), ("-0.00", 1), ("0.02", 0), ("00.020", 0), ("1", 0), ("999999999999999.99", 0))
  with_tool(() => {
    expect run_command("--tolerance {tolerance} --triage", input: two_cents_over).exit_code
      == exit_code
  })
}

test "the tolerance may have thousands commas" with scenarios {
  rows = """
    Acme Tools,A-1,line,2,"1,500.00",,,20,"3,000.00",,
    Acme Tools,A-1,total,,,,,,"3,000.00",600.00,"3,600.00"
    Acme Tools,A-2,line,2,"1,500.00",,,20,"3,000.00",,
    Acme Tools,A-2,total,,,,,,"3,000.00",600.00,"4,600.00"
    Acme Tools,A-3,line,2,"1,500.00",,,20,"3,000.00",,
    Acme Tools,A-3,total,,,,,,"3,000.00",600.00,"4,600.01"
    """
  expected = """
    query,Acme Tools,A-3,UNEXPLAINED,total gross,7,1000.01,1000.01,1000.01,1000.01,1
    harmless,Acme Tools,A-2,UNEXPLAINED,total gross,5,1000.00,1000.00,1000.00,1000.00,1
    ok,Acme Tools,A-1,,,,0.00,0.00,0.00,0.00,1
    """
  expect_triage("--tolerance 1,000", rows, expected)
}

test "a negative or malformed tolerance is refused" with scenarios {
  tolerance = each(
    "0.005",
    "-0.01",
    "",
    ".05",
    "1.",
    "+1",
    "1e2",
    "0,05",
    "5%",
    "1000000000000000",
    "0,050",
    "1,00",
    "-1,000",
    "1,000.005",
  )
  message = "the tolerance is \"{tolerance}\", but has to be 0 or more in whole cents, such as "
    + "0.05, with up to 15 digits before the point"
  with_tool(() => {
    expect run_command("--triage --tolerance={tolerance}", input: two_cents_over)
      == refusal(message)
  })
}

test "a tolerance needs --triage and a value, and can't be given twice" with scenarios {
  options = each(
    "--tolerance 0.05",
    "--triage --tolerance",
    "--tolerance --triage",
    "--triage --tolerance -1",
    "--triage --tolerance x --tolerance 1",
  )
  with_tool(() => {
    ran = run_command(options, input: two_cents_over)
    expect ran.exit_code == 2 and ran.stdout == "" and ran.stderr.contains("tolerance")
  })
}
