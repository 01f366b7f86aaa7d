// Runs the real main, and the real Python, on a simulated machine. The other files in this folder
// each test one subject in that way.
import server/scenarios { CommandResult, run_command, write_file }
import ../main
import ../samples { with_headings }

// An invoice that still needs its total row. Its gross is 6.00, or 5.00 if the price includes tax.
pub const one_line =
  "supplier,invoice,kind,quantity,unit_price,tax_rate,gross\nAcme,1,line,1,5,20,\n"

pub fn with_tool(scene: fn()) { scenarios.run(main.main, autostart: false, scene) }

pub fn refusal(message: Str) -> CommandResult {
  CommandResult { exit_code: 2, stderr: "detective: {message}\n" }
}

pub fn triage_output(rows: Str) -> Text {
  "action,supplier,invoice,flag,step,row,gap_min,gap_max,overcharge_min,overcharge_max,evidence\n"
    + "{rows}\n"
}

// Expects the tool to print exactly this report on these rows, and by default to flag something.
pub fn expect_report(rows: Str, expected: Str, exit_code: u8 = 1) {
  with_tool(() => {
    write_file("in.csv", with_headings(rows))
    expect run_command("in.csv") == CommandResult { exit_code, stdout: "{expected}\n" }
  })
}

// Expects exactly these rows of the triage, and by default that some are to be queried or checked.
pub fn expect_triage(options: Str, rows: Str, expected: Str, exit_code: u8 = 1) {
  with_tool(() => {
    write_file("in.csv", with_headings(rows))
    expect run_command("--triage {options} in.csv")
      == CommandResult { exit_code, stdout: triage_output(expected) }
  })
}

pub fn expect_refusal(options: Str, rows: Str, message: Str) {
  with_tool(() => {
    write_file("in.csv", with_headings(rows))
    expect run_command("{options} in.csv") == refusal(message)
  })
}
