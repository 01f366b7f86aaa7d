// These tests run the real main, and the real Python, on a simulated machine.
import random
import server/scenarios { CommandResult, run_command, write_file }
import ./end_to_end/tool {
  expect_report, expect_triage, one_line, refusal, triage_output, with_tool,
}
import ./plain_report
import ./samples { with_headings }
import ./spreadsheets

const example: [u8] = embed "../examples/invoices.csv"
const example_report: [u8] = embed "../examples/report.txt"

test "the example gives its report" with scenarios {
  with_tool(() => {
    write_file("in.csv", example)
    expect run_command("in.csv")
      == CommandResult { exit_code: 1, stdout: example_report.utf8_lossy() }
  })
}

test "the report and the exit code agree with a plain version" (seed: u32) with scenarios {
  set_time_limit(120s)
  drawn = spreadsheets.draw(seed)
  expected = plain_report.expected(drawn.suppliers)
  with_tool(() => {
    ran = run_command("", input: drawn.text)
    expect (ran.exit_code, plain_report.without_layout(ran.stdout)) == expected
    expect ran.stderr == ""
  })
}

test "the triage and its exit code agree with a plain version" (seed: u32) with scenarios {
  set_time_limit(120s)
  drawn = spreadsheets.draw(seed)

  // A drawn mistake is of 0.01 or 9.00, so some gaps are exactly the tolerance.
  tolerance = [0, 1, 5, 899, 900, 100_000][seed % 6]
  typed = Cents.units(tolerance).text().with_commas()
  (exit_code, rows) = plain_report.expected_triage(drawn.suppliers, tolerance)
  with_tool(() => {
    ran = run_command("--triage --tolerance {typed}", input: drawn.text)
    expect ran == CommandResult { exit_code: u8(exit_code), stdout: triage_output(rows.join("\n")) }
  })
}

// Each unit's price and tax are rounded up, which moves the total by up to two cents a unit.
test "rounding of about 1.00 with no gross agrees with a plain version" (seed: u32) with scenarios {
  set_time_limit(120s)
  var rng = random.new(seed)
  quantity = rng.between(60, 120) * if rng.chance(0.5) { 1 } else { -1 }
  mills = rng.between(100, 999)
  cents = mills.ceil_div(10)
  (net, tax) = (Cents.units(quantity * cents), Cents.units(quantity * cents.ceil_div(5)))
  input = with_headings("A,1,line,{quantity},0.{mills},,,20,,,\nA,1,total,,,,,,{net},{tax},")
  report_due = plain_report.expected(books.read(input))
  (exit_code, rows) = plain_report.expected_triage(books.read(input), 5)
  with_tool(() => {
    ran = run_command("", input: input)
    expect (ran.exit_code, plain_report.without_layout(ran.stdout)) == report_due
    expect run_command("--triage", input: input)
      == CommandResult { exit_code: u8(exit_code), stdout: triage_output(rows.join("\n")) }
  })
}
