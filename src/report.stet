// Investigates each supplier, and writes up what was found.
import printf
import unicode
import ./arithmetic
import ./books { Supplier }
import ./convention { Convention }
import ./evidence
import ./invoice { Cents, Step }
import ./listing
import ./trial { Difference, Trial }
import ./verdict { Reason, Verdict }

pub data Report { text: Text, flag_count: Int }
pub data CannotRecompute { message: Text }

pub fn investigate(suppliers: [Supplier]) -> Report {
  var text = "", reasons = List<Reason?>()
  for supplier in suppliers {
    trials = try_invoices(supplier)
    found = verdict.judge(trials)
    text.add("{supplier_section(supplier.name, trials, found)}\n")
    reasons.extend(found.reasons)
  }

  flag_count = reasons.count(reason => reason is not none)
  text.add("{reasons.size.with_noun("invoice", "invoices")} checked, {flag_count} flagged")
  unexplained = reasons.count(reason => reason == :unexplained)
  if unexplained > 0 { text.add(" ({unexplained} unexplained)") }
  Report { text: "{text}.\n", flag_count }
}

fn try_invoices(supplier: Supplier) -> List<Trial> {
  supplier.invoices.map(entry => Trial.run(entry) catch e {
    why = match e {
      arithmetic.TooLarge(_) => "an amount has more than 15 digits before the point"
      trial.WrongAnswer(_) => "the answer from Python is incomplete"
    }

    fail CannotRecompute { message: "invoice {entry.number} from {supplier.name}: {why}" }
  })
}

fn supplier_section(name: Str, trials: [Trial], found: Verdict) -> Text {
  var text =
    "{printf.replace_control_chars(name)}\n{indented(likely_section(trials, found.likely))}"
  for index, reason in found.reasons {
    if reason is some(why) {
      text.add("\n{indented(flag_section(trials[index], why, found.likely))}")
    }
  }

  text
}

fn likely_section(trials: [Trial], likely: [Convention]) -> Text {
  first = likely.first() else return "No likely convention, since none matches any invoice.\n"
  share = "{verdict.score(trials, first)} of {trials.size.with_noun("invoice", "invoices")}"
  heading = if likely.size == 1 {
    "Likely convention, which matches {share}:"
  } else {
    "{likely.size} conventions are equally likely, and each matches {share}:"
  }

  "{heading}\n{indented(listing.table_of(likely))}"
}

table headline(reason: Reason) -> Str {
  :unexplained => "is UNEXPLAINED: no convention reproduces it."
  :breaks      => "BREAKS the supplier's convention, but another one reproduces it."
  :disputed    => "is DISPUTED: only some of the likely conventions reproduce it."
}

fn flag_section(flagged: Trial, reason: Reason, likely: [Convention]) -> Text {
  found = evidence.gather(flagged, likely)
  var details = "Compared with: {summary(found.compared_with)}\n"
  details.add("Diverges at: {step_name(found.differences[0].printed.step)}\n")
  details.add(indented(difference_table(found.differences)))
  if not found.alternatives.is_empty() {
    details.add("The nearest conventions that reproduce it:\n")
    details.add(indented(listing.table_of(found.alternatives)))
  }

  number = printf.replace_control_chars(flagged.invoice.number)
  "Invoice {number} {headline(reason)}\n{indented(details)}"
}

fn summary(how: Convention) -> Text {
  "{how.prices.label} prices, amounts by {how.amounts_by.name}, tax by {how.tax_by.name}, "
    + how.rounding.label
}

fn step_name(step: Step) -> Text {
  match step.part {
    :line(index) => "line {index + 1} {step.figure.name}"
    :subtotal => "subtotal {step.figure.name}"
    :discount => "invoice discount"
    :rate(rate) => "{step.figure.name} at {rate.text().without_trailing_zeros()}%"
    :total => "total {step.figure.name}"
  }
}

fn difference_table(differences: [Difference]) -> Text {
  var rows: List<List<Text>> = [["step", "row", "printed", "expected", "difference"]]
  for difference in differences {
    rows.push([
      step_name(difference.printed.step),
      "{difference.printed.row}",
      "{difference.printed.amount}",
      "{difference.expected}",
      signed(difference.excess()),
    ])
  }

  unicode.format_table(rows, [:left, :right, :right, :right, :right])
}

fn signed(amount: Cents) -> Text {
  if amount > 0 { "+{amount}" } else { "{amount}" }
}

fn indented(text: Str) -> Text { text.lines().map(line => "  {line}\n").join("") }
