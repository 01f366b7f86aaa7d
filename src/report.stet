// Investigates each supplier, and writes up what was found.
import printf
import unicode
import ./convention { Convention }
import ./evidence { Evidence }
import ./invoice { Cents, Supplier }
import ./large_rounding
import ./listing
import ./trial { Difference, Trial, are_trials_of, try_invoices }
import ./verdict { Outcome, Reason, is_outcome_due }

// One invoice's part of the report. Its text is empty if its outcome is clear.
pub data Entry { outcome: Outcome, text: Text }

// One supplier's part of the report.
pub data Finding {
  trials: ProofOnly<List<Trial>>,  // These are large, so only proofs keep them.
  opening: Text,                   // its name, and its likely conventions
  entries: List<Entry>,            // one for each invoice
}

pub data Report { text: Text, flag_count: Int, findings: ProofOnly<List<Finding>> }

// It has each flag or warning that's due to one of this supplier's invoices, and no other.
spec fn is_finding_for(finding: Finding, supplier: Supplier) -> Bool {
  opaque
  are_trials_of(finding.trials, supplier)
    and finding.opening.starts_with("{printf.replace_control_chars(supplier.name)}\n")
    and finding.entries.size == finding.trials.size
    and every index, entry in finding.entries {
      is_outcome_due(entry.outcome, finding.trials, finding.trials[index])
        and is_text_for(entry.text, finding.trials[index].invoice.number, entry.outcome)
    }
}

spec fn is_text_for(text: Str, number: Str, outcome: Outcome) -> Bool {
  shown = printf.replace_control_chars(number)
  match outcome {
    :flagged(why, _) => text.starts_with("\n  Invoice {shown} {headline(why)}\n")
    :warned(_) => text.starts_with("\n  Invoice {shown} {warning_headline}\n")
    :clear => text.is_empty()
  }
}

spec fn section_of(finding: Finding) -> [u8] {
  finding.opening.bytes + finding.entries.flat_map(entry => entry.text.bytes) + ['\n']
}

// It has every supplier's findings, and its count is 0 exactly when no flag is due.
pub spec fn is_report_on(report: Report, suppliers: [Supplier]) -> Bool {
  report.findings.size == suppliers.size
    and (every index, supplier in suppliers { is_finding_for(report.findings[index], supplier) })
    and report.text.bytes.starts_with(report.findings.flat_map(section_of))
    and (report.flag_count == 0) == every finding in report.findings {
      every entry in finding.entries { entry.outcome is not :flagged(_, _) }
    }
}

pub fn investigate(suppliers: [Supplier]) -> Report {
  claim if succeeds { is_report_on(result, suppliers) }

  // Only the closing line follows the findings.
  claim if succeeds {
    result.text == result.findings.flat_map(section_of) + closing_line(result.findings)
  }

  var findings = List<Finding>()
  for index, supplier in suppliers {
    invariant findings.size == index
    invariant every done in 0..index { is_finding_for(findings[done], suppliers[done]) }

    findings.push(examine(supplier))
  }

  var text = ""
  for finding in findings { text.add(section(finding)) }
  flag_count = flag_reasons(findings).size
  Report { text: text + closing_line(findings), flag_count, findings: proof_only(findings) }
}

// However long the file is, an invoice that no convention explains is counted and named.
pub proof fn unexplained_invoice_is_reported(
  report: Report,
  suppliers: [Supplier],
  supplier: Size,
  entry: Size,
) {
  require is_report_on(report, suppliers)
  require supplier < suppliers.size and entry < suppliers[supplier].invoices.size
  require every how: Convention {
    not report.findings[supplier].trials[entry].is_reproduced_by(how)
  }

  spec number = printf.replace_control_chars(suppliers[supplier].invoices[entry].number)
  claim report.flag_count != 0
  claim report.text.contains("\n  Invoice {number} is UNEXPLAINED")

  finding = report.findings[supplier]
  prove finding.entries[entry].outcome is :flagged(:unexplained, _)
  flag = "\n  Invoice {number} is UNEXPLAINED".bytes
  heading = "\n  Invoice {number} {headline(:unexplained)}\n".bytes
  prove heading.starts_with(flag)
  joining_keeps(finding.entries, written => written.text.bytes, entry, flag)
  joining_keeps(report.findings, section_of, supplier, flag)
}

proof fn joining_keeps<T: Exact>(items: [T], piece: fn(T) -> [u8], index: Size, part: [u8]) {
  require index < items.size and piece(items[index]).contains(part)
  claim items.flat_map(piece).contains(part)

  if index < items.size - 1 { joining_keeps(items[..items.size - 1], piece, index, part) }
}

fn section(finding: Finding) -> Text {
  claim result == section_of(finding)

  var text = finding.opening
  for entry in finding.entries { text.add(entry.text) }
  text + "\n"
}

// Returns a reason for each invoice that's flagged.
fn flag_reasons(findings: [Finding]) -> List<Reason> {
  claim result.is_empty() == every finding in findings {
    every entry in finding.entries { entry.outcome is not :flagged(_, _) }
  }

  findings.flat_map(finding => finding.entries.filter_map(entry => entry.outcome.reason()))
}

fn closing_line(findings: [Finding]) -> Text {
  checked = findings.sum(finding => finding.entries.size)
  reasons = flag_reasons(findings)
  var text = "{checked.with_noun("invoice", "invoices")} checked, {reasons.size} flagged"
  unexplained = reasons.count(reason => reason is :unexplained)
  if unexplained > 0 { text.add(" ({unexplained} unexplained)") }
  warned = findings.sum(finding => finding.entries.count(entry => entry.outcome is :warned(_)))
  if warned > 0 { text.add(", {warned} with large rounding") }
  "{text}.\n"
}

fn examine(supplier: Supplier) -> Finding {
  claim if succeeds { is_finding_for(result, supplier) }

  // Each outcome, with its evidence, is the one that was judged from this supplier's own trials.
  claim before verdict.judge(judged) { are_trials_of(judged, supplier) }
  claim if succeeds {
    any verdict.judge(_) returned decided {
      every index, entry in result.entries { entry.outcome == decided.outcomes[index] }
    }
  }

  trials = try_invoices(supplier)
  found = verdict.judge(trials)
  name = printf.replace_control_chars(supplier.name)
  Finding {
    trials: proof_only(trials),
    opening: "{name}\n{indented(likely_section(trials, found.likely))}",
    entries: List.filled_by(trials.size, index => {
      entry_for(trials[index].invoice.number, found.outcomes[index])
    }),
  }
}

fn likely_section(trials: [Trial], likely: [Convention]) -> Text {
  first = likely.first() else return "No likely convention, since none matches any invoice.\n"
  share = "{verdict.score(trials, first)} of {trials.size.with_noun("invoice", "invoices")}"
  heading = if likely.size == 1 {
    "Likely convention, which matches {share}:"
  } else {
    "{likely.size} conventions are equally likely, and each matches {share}:"
  }

  "{heading}\n{indented(listing.table_of(likely))}"
}

table headline(reason: Reason) -> Str {
  :unexplained => "is UNEXPLAINED: no convention reproduces it."
  :breaks      => "BREAKS the supplier's convention, but another one reproduces it."
  :disputed    => "is DISPUTED: only some of the likely conventions reproduce it."
}

const warning_headline = "passes, but rounding moves its total by more than {large_rounding.limit}."

fn entry_for(number: Str, outcome: Outcome) -> Entry {
  claim result.outcome == outcome and is_text_for(result.text, number, outcome)

  heading = "\n  Invoice {printf.replace_control_chars(number)}"
  text = match outcome {
    :flagged(why, shown) => "{heading} {headline(why)}\n{indented(indented(details(shown)))}"
    :warned(amounts) => {
      "{heading} {warning_headline}\n{indented(indented(difference_table(amounts, "unrounded")))}"
    }
    :clear => ""
  }

  Entry { outcome, text }
}

fn details(shown: Evidence) -> Text {
  var text = "Compared with: {summary(shown.compared_with)}\n"
  text.add("Diverges at: {shown.differences[0].printed.step.label()}\n")
  text.add(indented(difference_table(shown.differences, "expected")))
  if not shown.alternatives.is_empty() {
    text.add("The nearest conventions that reproduce it:\n")
    text.add(indented(listing.table_of(shown.alternatives)))
  }

  text
}

fn summary(how: Convention) -> Text {
  "{how.prices.label} prices, amounts by {how.amounts_by.name}, tax by {how.tax_by.name}, "
    + how.rounding.label
}

fn difference_table(differences: [Difference], expected_heading: Str) -> Text {
  var rows: List<List<Text>> = [["step", "row", "printed", expected_heading, "difference"]]
  for difference in differences {
    rows.push([
      difference.printed.step.label(),
      "{difference.printed.row}",
      "{difference.printed.amount}",
      "{difference.expected}",
      signed(difference.excess()),
    ])
  }

  unicode.format_table(rows, [:left, :right, :right, :right, :right])
}

fn signed(amount: Cents) -> Text {
  if amount > 0 { "+{amount}" } else { "{amount}" }
}

fn indented(text: Str) -> Text { text.lines().map(line => "  {line}\n").join("") }
