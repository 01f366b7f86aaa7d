// detective [FILE]
//
// Exits with 0 if no invoice is flagged, with 1 if any is, and with 2 if there's no full report.
import cli
import csv
import io
import system
import ./books
import ./report
import ./sheet

// Works out each supplier's tax and rounding convention, and flags the invoices that break it.
data Options {
  file: cli.File?,  // the invoices, as CSV (standard input if it's left out)
}

Options is cli.Cli { file as "FILE" }

type Failure { message: Text }

fn read_suppliers(file: cli.File?) -> List<books.Supplier> {
  claim if succeeds {
    result.size > 0 and any books.read(contents) returned all_read {
      result == all_read and any io.Reader.read_all returned input { contents.bytes == input }
    }
  }

  bytes = io.reader_or_stdin(file?.path()).read_all() catch e { fail Failure { message: "{e}" } }
  text = bytes.utf8()
    else fail Failure { message: "the file isn't UTF-8. Save it as \"CSV UTF-8\"" }
  suppliers = books.read(text) catch e {
    fail match e {
      csv.ParseError(error) => Failure { message: "{error}" }
      sheet.Mistake(mistake) => Failure { message: "row {mistake.row}: {mistake.message}" }
    }
  }

  if suppliers.is_empty() { fail Failure { message: "there are no invoices to check" } }
  suppliers
}

fn run(options: Options) -> u8 {
  // It prints the whole report on all that it read, and its code says whether anything is flagged.
  claim if succeeds {
    any report.investigate(checked) returned written {
      (any read_suppliers(_) returned all_read { all_read == checked })
        and io.printed() == written.text.bytes
        and result == if written.flag_count == 0 { 0 } else { 1 }
    }
  }

  suppliers = read_suppliers(options.file)
  findings = report.investigate(suppliers) catch e { fail Failure { message: e.message } }
  io.write_stdout(findings.text) catch e {
    fail Failure { message: "the report is incomplete: {e}" }
  }

  if findings.flag_count == 0 { 0 } else { 1 }
}

fn main() -> u8 {
  claim run called or cli.read failed _
  claim every run(_) returned code { result == code }
  claim if run failed _ { result == 2 }

  // Nothing is printed around the report.
  claim run never called
    or run failed _
    or any report.investigate(_) returned written { io.printed() == written.text.bytes }

  options = cli.read<Options>("detective") catch e { return cli.report(e) }
  run(options) catch failure {
    io.report(2, "detective: {system.unquoted_line(failure.message)}")
  }
}
