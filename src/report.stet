// Investigates each supplier, and writes up what was found.
import printf
import unicode
import ./convention { Convention }
import ./evidence
import ./invoice { Cents, Supplier }
import ./listing
import ./trial { Difference, Trial, are_trials_of, try_invoices }
import ./verdict { Reason, Verdict, is_warning_due, reason_due }
import ./warning

// One supplier's part of the report.
pub data Finding {
  trials: ProofOnly<List<Trial>>,  // These are large, so only proofs keep them.
  reasons: List<Reason?>,
  warnings: List<List<Difference>>,
  opening: Text,        // its name, and its likely conventions
  notices: List<Text>,  // one for each invoice: its flag, its warning or nothing
}

pub data Report { text: Text, flag_count: Int, findings: ProofOnly<List<Finding>> }

// It has each flag or warning that's due to one of this supplier's invoices, and no other.
spec fn is_finding_for(finding: Finding, supplier: Supplier) -> Bool {
  opaque
  are_trials_of(finding.trials, supplier)
    and finding.opening.starts_with("{printf.replace_control_chars(supplier.name)}\n")
    and finding.reasons.size == finding.trials.size
    and finding.warnings.size == finding.trials.size
    and finding.notices.size == finding.trials.size
    and every index, tried in finding.trials {
      finding.reasons[index] == reason_due(finding.trials, tried)
        and finding.warnings[index].is_empty() == not is_warning_due(finding.trials, tried)
        and if finding.reasons[index] is some(why) {
          is_flag_for(finding.notices[index], tried.invoice.number, why)
        } else {
          is_warning_for(finding.notices[index], tried.invoice.number, finding.warnings[index])
        }
    }
}

spec fn is_flag_for(text: Str, number: Str, why: Reason) -> Bool {
  text.starts_with("\n  Invoice {printf.replace_control_chars(number)} {headline(why)}\n")
}

spec fn is_warning_for(text: Str, number: Str, amounts: [Difference]) -> Bool {
  if amounts.is_empty() { return text.is_empty() }
  text.starts_with("\n  Invoice {printf.replace_control_chars(number)} {warning_headline}\n")
}

spec fn section_of(finding: Finding) -> [u8] {
  finding.opening.bytes + finding.notices.flat_map(notice => notice.bytes) + ['\n']
}

// It has every supplier's findings, and its count is 0 exactly when no flag is due.
pub spec fn is_report_on(report: Report, suppliers: [Supplier]) -> Bool {
  report.findings.size == suppliers.size
    and (every index, supplier in suppliers { is_finding_for(report.findings[index], supplier) })
    and report.text.bytes.starts_with(report.findings.flat_map(section_of))
    and (report.flag_count == 0) == every finding in report.findings {
      every reason in finding.reasons { reason is none }
    }
}

pub fn investigate(suppliers: [Supplier]) -> Report {
  claim if succeeds { is_report_on(result, suppliers) }

  // Only the closing line follows the findings.
  claim if succeeds {
    result.text == result.findings.flat_map(section_of) + closing_line(result.findings)
  }

  var findings = List<Finding>()
  for index, supplier in suppliers {
    invariant findings.size == index
    invariant every done in 0..index { is_finding_for(findings[done], suppliers[done]) }

    findings.push(examine(supplier))
  }

  var text = ""
  for finding in findings { text.add(section(finding)) }
  flag_count = all_reasons(findings).count(reason => reason is not none)
  Report { text: text + closing_line(findings), flag_count, findings: proof_only(findings) }
}

// However long the file is, an invoice that no convention explains is counted and named.
pub proof fn unexplained_invoice_is_reported(
  report: Report,
  suppliers: [Supplier],
  supplier: Size,
  entry: Size,
) {
  require is_report_on(report, suppliers)
  require supplier < suppliers.size and entry < suppliers[supplier].invoices.size
  require every how: Convention {
    not report.findings[supplier].trials[entry].is_reproduced_by(how)
  }

  spec number = printf.replace_control_chars(suppliers[supplier].invoices[entry].number)
  claim report.flag_count != 0
  claim report.text.contains("\n  Invoice {number} is UNEXPLAINED")

  finding = report.findings[supplier]
  prove finding.reasons[entry] == :unexplained
  flag = "\n  Invoice {number} is UNEXPLAINED".bytes
  heading = "\n  Invoice {number} {headline(:unexplained)}\n".bytes
  prove heading.starts_with(flag)
  joining_keeps(finding.notices, notice => notice.bytes, entry, flag)
  joining_keeps(report.findings, section_of, supplier, flag)
}

proof fn joining_keeps<T: Exact>(items: [T], piece: fn(T) -> [u8], index: Size, part: [u8]) {
  require index < items.size and piece(items[index]).contains(part)
  claim items.flat_map(piece).contains(part)

  if index < items.size - 1 { joining_keeps(items[..items.size - 1], piece, index, part) }
}

fn section(finding: Finding) -> Text {
  claim result == section_of(finding)

  var text = finding.opening
  for notice in finding.notices { text.add(notice) }
  text + "\n"
}

fn all_reasons(findings: [Finding]) -> List<Reason?> {
  claim (result.count(reason => reason is not none) == 0) == every finding in findings {
    every reason in finding.reasons { reason is none }
  }

  findings.flat_map(finding => finding.reasons)
}

fn closing_line(findings: [Finding]) -> Text {
  reasons = all_reasons(findings)
  flag_count = reasons.count(reason => reason is not none)
  var text = "{reasons.size.with_noun("invoice", "invoices")} checked, {flag_count} flagged"
  unexplained = reasons.count(reason => reason == :unexplained)
  if unexplained > 0 { text.add(" ({unexplained} unexplained)") }
  warned = findings.sum(finding => finding.warnings.count(amounts => not amounts.is_empty()))
  if warned > 0 { text.add(", {warned} with large rounding") }
  "{text}.\n"
}

fn examine(supplier: Supplier) -> Finding {
  claim if succeeds { is_finding_for(result, supplier) }

  // A flagged invoice's candidates come from the likely conventions of its own supplier.
  claim before verdict.judge(judged) { are_trials_of(judged, supplier) }
  claim before evidence.gather(_, likely) {
    any verdict.judge(_) returned decided { decided.likely == likely }
  }

  trials = try_invoices(supplier)
  found = verdict.judge(trials)
  name = printf.replace_control_chars(supplier.name)
  Finding {
    trials: proof_only(trials),
    reasons: found.reasons,
    warnings: found.warnings,
    opening: "{name}\n{indented(likely_section(trials, found.likely))}",
    notices: List.filled_by(trials.size, index => match found.reasons[index] {
      some(why) => flag_section(trials[index], why, found.likely)
      none => warning_section(trials[index].invoice.number, found.warnings[index])
    }),
  }
}

fn likely_section(trials: [Trial], likely: [Convention]) -> Text {
  first = likely.first() else return "No likely convention, since none matches any invoice.\n"
  share = "{verdict.score(trials, first)} of {trials.size.with_noun("invoice", "invoices")}"
  heading = if likely.size == 1 {
    "Likely convention, which matches {share}:"
  } else {
    "{likely.size} conventions are equally likely, and each matches {share}:"
  }

  "{heading}\n{indented(listing.table_of(likely))}"
}

table headline(reason: Reason) -> Str {
  :unexplained => "is UNEXPLAINED: no convention reproduces it."
  :breaks      => "BREAKS the supplier's convention, but another one reproduces it."
  :disputed    => "is DISPUTED: only some of the likely conventions reproduce it."
}

fn flag_section(tried: Trial, why: Reason, likely: [Convention]) -> Text {
  claim is_flag_for(result, tried.invoice.number, why)
  claim before evidence.gather(compared, _) { compared.invoice == tried.invoice }

  found = evidence.gather(tried, likely)
  var details = "Compared with: {summary(found.compared_with)}\n"
  details.add("Diverges at: {found.differences[0].printed.step.label()}\n")
  details.add(indented(difference_table(found.differences, "expected")))
  if not found.alternatives.is_empty() {
    details.add("The nearest conventions that reproduce it:\n")
    details.add(indented(listing.table_of(found.alternatives)))
  }

  number = printf.replace_control_chars(tried.invoice.number)
  "\n  Invoice {number} {headline(why)}\n{indented(indented(details))}"
}

const warning_headline = "passes, but rounding moves its total by more than {warning.limit}."

// Returns an empty text if there are no amounts to warn of.
fn warning_section(number: Str, amounts: [Difference]) -> Text {
  claim is_warning_for(result, number, amounts)

  if amounts.is_empty() { return "" }
  details = indented(indented(difference_table(amounts, "unrounded")))
  "\n  Invoice {printf.replace_control_chars(number)} {warning_headline}\n{details}"
}

fn summary(how: Convention) -> Text {
  "{how.prices.label} prices, amounts by {how.amounts_by.name}, tax by {how.tax_by.name}, "
    + how.rounding.label
}

fn difference_table(differences: [Difference], expected_heading: Str) -> Text {
  var rows: List<List<Text>> = [["step", "row", "printed", expected_heading, "difference"]]
  for difference in differences {
    rows.push([
      difference.printed.step.label(),
      "{difference.printed.row}",
      "{difference.printed.amount}",
      "{difference.expected}",
      signed(difference.excess()),
    ])
  }

  unicode.format_table(rows, [:left, :right, :right, :right, :right])
}

fn signed(amount: Cents) -> Text {
  if amount > 0 { "+{amount}" } else { "{amount}" }
}

fn indented(text: Str) -> Text { text.lines().map(line => "  {line}\n").join("") }
