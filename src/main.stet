// detective [--triage [--tolerance AMOUNT]] [FILE]
//
// Exits with 0 if no invoice is flagged, with 1 if any is, and with 2 if there's no full report.
// With --triage, 1 means that there's an invoice to query or to check.
import cli
import csv
import io
import system
import ./books
import ./invoice { Cents, Supplier }
import ./measure { Tolerance }
import ./numbers
import ./report
import ./sheet
import ./triage
import ./triage_csv

// Works out each supplier's tax and rounding convention, and flags the invoices that break it.
data Options {
  file: cli.File?,   // the invoices, as CSV (standard input if it's left out)
  triage: Bool,      // print CSV that says which invoices to query, in place of the report
  tolerance: Text?,  // with --triage, the largest difference to write off (0.05 if it's left out)
} where triage or tolerance is none, "--tolerance can only be used with --triage"

Options is cli.Cli { file as "FILE", tolerance as "--tolerance AMOUNT" }

type Failure { message: Text }

fn read_tolerance(typed: Str?) -> Tolerance {
  claim if succeeds {
    if typed is some(text) { Cents.read(text.replace(",", "")) == result } else { result == 0.05 }
  }

  text = typed else return 0.05
  if numbers.parse_money(text) is some(amount) and amount >= 0 { return amount }
  fail Failure {
    message: "the tolerance is \"{text}\", but has to be 0 or more in whole cents, such as 0.05, "
      + "with up to 15 digits before the point",
  }
}

fn read_suppliers(file: cli.File?) -> List<Supplier> {
  claim if succeeds {
    result.size > 0 and any books.read(contents) returned all_read {
      result == all_read and any io.Reader.read_all returned input { contents.bytes == input }
    }
  }

  bytes = io.reader_or_stdin(file?.path()).read_all() catch e { fail Failure { message: "{e}" } }
  text = bytes.utf8()
    else fail Failure { message: "the file isn't UTF-8. Save it as \"CSV UTF-8\"" }
  suppliers = books.read(text) catch e {
    fail match e {
      csv.ParseError(error) => Failure { message: "{error}" }
      sheet.Mistake(mistake) => Failure { message: "row {mistake.row}: {mistake.message}" }
    }
  }

  if suppliers.is_empty() { fail Failure { message: "there are no invoices to check" } }
  suppliers
}

fn print_all(text: Str) {
  claim if succeeds { io.printed() == text.bytes }

  io.write_stdout(text) catch e { fail Failure { message: "the report is incomplete: {e}" } }
}

fn run_report(file: cli.File?) -> u8 {
  // It prints the whole report on all that it read, and its code says whether anything is flagged.
  claim if succeeds {
    any report.investigate(checked) returned written {
      (any read_suppliers(_) returned all_read { all_read == checked })
        and io.printed() == written.text.bytes
        and result == if written.flag_count == 0 { 0 } else { 1 }
    }
  }

  suppliers = read_suppliers(file)
  findings = report.investigate(suppliers) catch e { fail Failure { message: e.message } }
  print_all(findings.text)
  if findings.flag_count == 0 { 0 } else { 1 }
}

fn run_triage(file: cli.File?, tolerance: Tolerance) -> u8 {
  // It prints every row for all that it read, and its code says whether all can be let go.
  claim if succeeds {
    any triage.sort_out(checked, allowed) returned sorted {
      (any read_suppliers(_) returned all_read { all_read == checked })
        and allowed == tolerance
        and io.printed() == triage_csv.text_of(sorted.rows).bytes
        and result
          == if sorted.rows.all(row => row.assessment.action is :harmless | :ok) { 0 } else { 1 }
    }
  }

  suppliers = read_suppliers(file)
  sorted = triage.sort_out(suppliers, tolerance) catch e { fail Failure { message: e.message } }
  print_all(triage_csv.text_of(sorted.rows))
  if sorted.rows.any(row => row.assessment.action is :query | :check) { 1 } else { 0 }
}

fn run(options: Options) -> u8 {
  claim if options.triage { run_report never called } else { run_triage never called }
  claim before run_triage(_, tolerance) {
    any read_tolerance(typed) returned given { typed == options.tolerance and given == tolerance }
  }

  claim if succeeds {
    (any run_report(_) returned code { result == code })
      or any run_triage(_, _) returned code { result == code }
  }

  if options.triage {
    run_triage(options.file, read_tolerance(options.tolerance))
  } else {
    run_report(options.file)
  }
}

fn main() -> u8 {
  claim run called or cli.read failed _
  claim every run(_) returned code { result == code }
  claim if run failed _ { result == 2 }

  // Nothing is printed around the report or the triage.
  claim run never called
    or run failed _
    or (any report.investigate(_) returned written { io.printed() == written.text.bytes })
    or any triage.sort_out(_, _) returned sorted {
      io.printed() == triage_csv.text_of(sorted.rows).bytes
    }

  options = cli.read<Options>("detective", reject_repeats: true) catch e { return cli.report(e) }
  run(options) catch failure {
    io.report(2, "detective: {system.unquoted_line(failure.message)}")
  }
}
