// Runs the examples. The other tests of the whole command are in end_to_end/, by subject.
import server/scenarios { CommandResult, run_command, write_file }
import ./end_to_end/tool { with_tool }

const example: [u8] = embed "../examples/invoices.csv"
const example_report: [u8] = embed "../examples/report.txt"
const small: [u8] = embed "../examples/small.csv"
const readme: [u8] = embed "../README.md"

test "the example gives its report" with scenarios {
  with_tool(() => {
    write_file("in.csv", example)
    expect run_command("in.csv")
      == CommandResult { exit_code: 1, stdout: example_report.utf8_lossy() }
  })
}

test "README.md shows the small example, and just what its commands print" with scenarios {
  expect readme.contains("```\n{small.utf8_lossy()}```")
  arguments = each("examples/small.csv", "--triage examples/small.csv")
  with_tool(() => {
    write_file("examples/small.csv", small)
    expect readme.contains("```\n$ tmp/main {arguments}\n{run_command(arguments).stdout}```")
  })
}
