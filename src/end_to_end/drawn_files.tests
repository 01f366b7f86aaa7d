// Compares the tool with plain_report.tests, on files that are drawn at random.
import random
import server/scenarios { CommandResult, run_command }
import ../books
import ../invoice { Cents, Supplier }
import ../plain_report
import ../samples { with_headings }
import ../spreadsheets
import ./tool { triage_output, with_tool }

// `suppliers` are those that the input stands for.
fn expect_plain_report(input: Str, suppliers: [Supplier]) {
  ran = run_command("", input: input)
  expect (ran.exit_code, plain_report.without_layout(ran.stdout))
    == plain_report.expected(suppliers)
  expect ran.stderr == ""
}

// `tolerance` is the one that the options give, in cents.
fn expect_plain_triage(input: Str, suppliers: [Supplier], options: Str, tolerance: Int) {
  (exit_code, rows) = plain_report.expected_triage(suppliers, tolerance)
  expect run_command(options, input: input)
    == CommandResult { exit_code: u8(exit_code), stdout: triage_output(rows.join("\n")) }
}

test "the report and the exit code agree with a plain version" (seed: u32) with scenarios {
  set_time_limit(120s)
  drawn = spreadsheets.draw(seed)
  with_tool(() => expect_plain_report(drawn.text, drawn.suppliers))
}

test "the triage and its exit code agree with a plain version" (seed: u32) with scenarios {
  set_time_limit(120s)
  drawn = spreadsheets.draw(seed)

  // A drawn mistake is of 0.01 or 9.00, so some gaps are exactly the tolerance.
  tolerance = [0, 1, 5, 899, 900, 100_000][seed % 6]
  options = "--triage --tolerance {Cents.units(tolerance).text().with_commas()}"
  with_tool(() => expect_plain_triage(drawn.text, drawn.suppliers, options, tolerance))
}

// Each unit's price and tax are rounded up, which moves the total by up to two cents a unit.
test "rounding of about 1.00 with no gross agrees with a plain version" (seed: u32) with scenarios {
  set_time_limit(120s)
  var rng = random.new(seed)
  quantity = rng.between(60, 120) * if rng.chance(0.5) { 1 } else { -1 }
  mills = rng.between(100, 999)
  cents = mills.ceil_div(10)
  (net, tax) = (Cents.units(quantity * cents), Cents.units(quantity * cents.ceil_div(5)))
  input = with_headings("A,1,line,{quantity},0.{mills},,,20,,,\nA,1,total,,,,,,{net},{tax},")
  suppliers = books.read(input)
  with_tool(() => {
    expect_plain_report(input, suppliers)
    expect_plain_triage(input, suppliers, "--triage", 5)
  })
}
