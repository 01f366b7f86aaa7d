// Writes the triage's rows as CSV.
import printf
import ./measure { Assessment }
import ./triage { Row }
import ./verdict { Outcome }

const heading =
  "action,supplier,invoice,flag,step,row,gap_min,gap_max,overcharge_min,overcharge_max,evidence\n"

pub fn text_of(rows: [Row]) -> Text {
  claim result == heading.bytes + rows.flat_map(row => line_for(row).bytes)

  var text = Text(heading)
  for row in rows { text.add(line_for(row)) }
  text
}

fn line_for(row: Row) -> Text {
  Assessment { action, gap, overcharge } = row.assessment
  "{action.name},{name_cell(row.supplier)},{name_cell(row.number)},{outcome_cells(row.outcome)},"
    + "{gap.least},{gap.greatest},{overcharge.least},{overcharge.greatest},{row.evidence}\n"
}

// Returns the flag, and the step and the row of the first amount in the report's table.
fn outcome_cells(outcome: Outcome) -> Text {
  (flag, first) = match outcome {
    :flagged(why, shown) => (why.name.upper_ascii(), shown.differences[0].printed)
    :warned(amounts) => (Text("WARNING"), amounts[0].printed)
    :clear => return ",,"
  }

  "{flag},{first.step.label()},{first.row}"
}

// Only a name can have a comma or a quote. The csv library would also quote one that starts with a
// byte-order mark, which the owner's format doesn't allow.
fn name_cell(name: Str) -> Text {
  shown = printf.replace_control_chars(name)
  if shown.has(',') or shown.has('"') { "\"{shown.replace("\"", "\"\"")}\"" } else { shown }
}

test "a name is shown as in the report, and is only quoted for a comma or a quote" {
  expect name_cell("A, B") == "\"A, B\""
  expect name_cell("5\" bolts") == "\"5\"\" bolts\""
  expect name_cell("A\r\nB\t\x1b") == "A\u{fffd}\u{fffd}B\u{fffd}\u{fffd}"
  plain = each("Acme Tools", "O'Neil; Co", "=1+1", "-7", "\u{feff}A")
  expect name_cell(plain) == plain
}
