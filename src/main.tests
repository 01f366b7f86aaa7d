// Runs the examples. The other tests of the whole command are in end_to_end/, by subject.
import server/scenarios { CommandResult, run_command, write_file }
import ./end_to_end/tool { with_tool }

const example: [u8] = embed "../examples/invoices.csv"
const example_report: [u8] = embed "../examples/report.txt"

test "the example gives its report" with scenarios {
  with_tool(() => {
    write_file("in.csv", example)
    expect run_command("in.csv")
      == CommandResult { exit_code: 1, stdout: example_report.utf8_lossy() }
  })
}
