// A slow, plain version of the report and the triage, written from the owner's rules. It takes its
// amounts from Python and its list of conventions from the program, and shares no other code.
import printf
import ./arithmetic { Arithmetic }
import ./convention { Convention }
import ./invoice { Cents, Figure, Invoice, Money, Printed, Step, Supplier }

// Conventions are named by their index here, which is in the order that settles ties.
const conventions = convention.all()

fn choices(how: Int) -> List<Text> {
  Convention { prices, amounts_by, tax_by, rounding } = conventions[how]
  [prices.label, amounts_by.name, tax_by.name, rounding.label]
}

fn those(is_wanted: fn(Int) -> Bool) -> List<Int> {
  List.filled_by(conventions.size, how => how).filter(how => is_wanted(how))
}

// An invoice, with what each convention would print.
data Worked { entry: Invoice, expected: List<List<Money>> }

fn Worked.matches(self, how: Int) -> Bool {
  @expected[how] == @entry.printed.map(printed => printed.amount)
}

fn place_in_working(printed: Printed, how: Int) -> (Int, Int, Int) {
  stage = match printed.step.part {
    :line(_) => 0
    :subtotal => 1
    :discount => 2
    :rate(_) => 3
    :total => 4
  }

  figures: [Figure; 4] = match conventions[how].prices {
    :net => [:discount, :net, :tax, :gross]
    :gross_tax_first => [:discount, :gross, :tax, :net]
    :gross_net_first => [:discount, :gross, :net, :tax]
  }

  (stage, printed.row, figures.find(printed.step.figure) else panic("every figure is listed"))
}

// Returns each printed amount, and how many cents too high it is, in the order of the working.
fn Worked.working(self, how: Int) -> List<(Printed, Int)> {
  var amounts = List<(Printed, Int)>()
  for index, printed in @entry.printed {
    amounts.push((printed, printed.amount.units - @expected[how][index].units))
  }

  amounts.sorted_by(((printed, _)) => place_in_working(printed, how))
}

fn Worked.lines_print(self, figure: Figure) -> Bool {
  @entry.printed.any(printed => printed.step.part is :line(_) and printed.step.figure == figure)
}

// README.md's five steps. The lowest is chosen.
fn Worked.rank(self, how: Int) -> (Int, Int, Bool, Int, Int) {
  excesses = @working(how).map(((_, excess)) => excess)
  (shown, other) = if conventions[how].prices is :net {
    (Figure.net, Figure.gross)
  } else {
    (Figure.gross, Figure.net)
  }

  (
    -(excesses.find_where(excess => excess != 0) else panic("a candidate doesn't match")),
    excesses.count(excess => excess != 0),
    not @lines_print(shown) or @lines_print(other),
    excesses.sum(excess => excess.abs()),
    how,
  )
}

fn step_name(step: Step) -> Text {
  match step.part {
    :line(index) => "line {index + 1} {step.figure.name}"
    :subtotal => "subtotal {step.figure.name}"
    :discount => "invoice discount"
    :rate(rate) => "{step.figure.name} at {rate.text().without_trailing_zeros()}%"
    :total => "total {step.figure.name}"
  }
}

fn Worked.comparison(self, how: Int) -> List<Text> {
  wrong = @working(how).filter(((_, excess)) => excess != 0)
  chosen = choices(how)
  lines: List<Text> = [
    "Compared with: {chosen[0]} prices, amounts by {chosen[1]}, tax by {chosen[2]}, {chosen[3]}",
    "Diverges at: {step_name(wrong[0].0.step)}",
    "step row printed expected difference",
  ]
  lines + wrong.map(((printed, excess)) => amount_row(printed, excess))
}

fn amount_row(printed: Printed, excess: Int) -> Text {
  expected = Money.units(printed.amount.units - excess)
  difference = "{if excess > 0 { "+" } else { "-" }}{Money.units(excess.abs())}"
  "{step_name(printed.step)} {printed.row} {printed.amount} {expected} {difference}"
}

fn choices_apart(a: Int, b: Int) -> Int {
  [0, 1, 2, 3].count(choice => choices(a)[choice] != choices(b)[choice])
}

// Returns nothing if the invoice passes.
fn Worked.flag(self, likely: [Int]) -> List<Text> {
  matching = those(how => @matches(how))
  candidates = those(how => (likely.is_empty() or likely.has(how)) and not @matches(how))
  compared_with = candidates.min_by(how => @rank(how)) else return []
  headline = if matching.is_empty() {
    "is UNEXPLAINED: no convention reproduces it."
  } else if candidates.size == likely.size {
    "BREAKS the supplier's convention, but another one reproduces it."
  } else {
    "is DISPUTED: only some of the likely conventions reproduce it."
  }

  var lines: List<Text> = ["Invoice {@entry.number} {headline}"]
  lines.append(@comparison(compared_with))
  for distance in 1..=4 {
    nearest = matching.filter(how => choices_apart(how, compared_with) == distance)
    if nearest.is_empty() { continue }
    lines.append(["The nearest conventions that reproduce it:", "table of {nearest}"])
    break
  }

  lines
}

fn unrounded(like: Int) -> Int {
  those(how => choices(how) == [choices(like)[0], "total", "display", "half-up"])[0]
}

// Takes amounts with how far each is from the unrounded one, and returns those to warn of.
fn large_rounding_in(amounts: [(Printed, Int)]) -> List<(Printed, Int)> {
  totals = amounts.filter(((printed, _)) => printed.step.part is :total)
  large = totals.filter(((_, excess)) => excess.abs() > 100)
  figures = totals.map(((printed, _)) => Text(printed.step.figure.name)).sorted()
  is_sum_large = figures == ["net", "tax"] and totals.sum(((_, excess)) => excess).abs() > 100
  if large.is_empty() and is_sum_large { totals } else { large }
}

// Returns nothing if its total is near the unrounded one.
fn Worked.warning(self, first_likely: Int) -> List<Text> {
  large = large_rounding_in(@working(unrounded(first_likely)))
  if large.is_empty() { return [] }

  lines: List<Text> = [
    "Invoice {@entry.number} passes, but rounding moves its total by more than 1.00.",
    "step row printed unrounded difference",
  ]
  lines + large.map(((printed, excess)) => amount_row(printed, excess))
}

// `best` is how many of a supplier's invoices each of its likely conventions matches.
data Scored { invoices: List<Worked>, best: Int, likely: List<Int> }

fn scored(supplier: Supplier) -> Scored {
  invoices = supplier.invoices.map(entry => {
    steps = entry.printed.map(printed => printed.step)
    Worked { entry, expected: Arithmetic.recompute(entry.terms, steps, conventions) }
  })

  scores = List.filled_by(conventions.size, how => invoices.count(worked => worked.matches(how)))
  best = scores.max() else 0
  Scored { invoices, best, likely: those(how => scores[how] == best and best > 0) }
}

// Returns what the report says about this invoice, if anything.
fn Worked.notice(self, likely: [Int]) -> List<Text> {
  flag = @flag(likely)
  if flag.is_empty() { @warning(likely[0]) } else { flag }
}

fn supplier_lines(supplier: Supplier) -> List<Text> {
  Scored { invoices, best, likely } = scored(supplier)
  share = "{best} of {invoices.size.with_noun("invoice")}"
  var lines: List<Text> = [supplier.name]
  lines.push(match likely.size {
    0 => "No likely convention, since none matches any invoice."
    1 => "Likely convention, which matches {share}:"
    else => "{likely.size} conventions are equally likely, and each matches {share}:"
  })

  if best > 0 { lines.push("table of {likely}") }
  lines + invoices.flat_map(worked => worked.notice(likely))
}

// Returns the exit code, and the report in the form that `without_layout` gives.
pub fn expected(suppliers: [Supplier]) -> (Int, List<Text>) {
  var lines = suppliers.flat_map(supplier_lines)
  checked = suppliers.sum(supplier => supplier.invoices.size)
  flagged = lines.count(line => line.starts_with("Diverges at"))
  warned = lines.count(line => line.contains("passes, but"))
  unexplained = lines.count(line => line.contains("UNEXPLAINED"))
  aside = if unexplained > 0 { " ({unexplained} unexplained)" } else { "" }
  ending = if warned > 0 { ", {warned} with large rounding" } else { "" }
  lines.push("{checked.with_noun("invoice")} checked, {flagged} flagged{aside}{ending}.")
  (min(flagged, 1), lines.map(line => single_spaced(printf.replace_control_chars(line))))
}

fn Worked.yardsticks(self, likely: [Int]) -> List<Int> {
  usual = if likely.is_empty() {
    those(_ => true).sorted_by(how => @rank(how))[..1]
  } else {
    likely
  }

  exact = unrounded(usual[0])
  excesses = List.filled_by(@entry.printed.size, index => {
    (@entry.printed[index], @expected[usual[0]][index].units - @expected[exact][index].units)
  })

  if large_rounding_in(excesses).is_empty() { copy usual } else { usual + [exact] }
}

fn Worked.overcharge(self, how: Int) -> Int {
  totals = @working(how).filter(((printed, _)) => printed.step.part is :total)
  gross = totals.filter(((printed, _)) => printed.step.figure is :gross)
  counted = if gross.is_empty() { totals } else { gross }
  counted.sum(((_, excess)) => excess)
}

// Reads the flag, the step and the row out of what the report says.
fn notice_cells(notice: [Text]) -> Text {
  heading = notice.find_where(line => line.starts_with("step row")) else return ",,"
  flag = ["UNEXPLAINED", "BREAKS", "DISPUTED"].first_where(word => notice[0].contains(word))
  words = notice[heading + 1].words().list()
  "{flag else "WARNING"},{words[..words.size - 4].join(" ")},{words[words.size - 4]}"
}

fn name_cell(name: Str) -> Text {
  cell = printf.replace_control_chars(name).replace("\"", "\"\"")
  if cell.contains(",") or cell.contains("\"") { "\"{cell}\"" } else { cell }
}

const actions: List<Text> = ["query", "check", "harmless", "ok"]

fn action(gaps: [Int], tolerance: Int) -> Str {
  if gaps.all(gap => gap == 0) { return "ok" }
  if gaps.all(gap => gap <= tolerance) { return "harmless" }
  if gaps.all(gap => gap > tolerance) { "query" } else { "check" }
}

fn ends_of(sorted: [Int]) -> Text {
  "{Cents.units(sorted[0])},{Cents.units(sorted[sorted.size - 1])}"
}

// Returns the exit code and the triage's rows, for a tolerance in cents.
pub fn expected_triage(suppliers: [Supplier], tolerance: Int) -> (Int, List<Text>) {
  var rows = List<((Int, Int, Int), Text)>()
  for supplier in suppliers {
    Scored { invoices, best, likely } = scored(supplier)
    for worked in invoices {
      against = worked.yardsticks(likely)
      gaps = against
        .map(how => worked.working(how).map(((_, excess)) => excess.abs()).max() else 0)
        .sorted()
      chosen = action(gaps, tolerance)
      cells: List<Text> = [
        chosen,
        name_cell(supplier.name),
        name_cell(worked.entry.number),
        notice_cells(worked.notice(likely)),
        ends_of(gaps),
        ends_of(against.map(how => worked.overcharge(how)).sorted()),
        "{best}",
      ]
      stage = actions.find(chosen) else panic("every action is listed")
      rows.push(((stage, -gaps[gaps.size - 1], rows.size), cells.join(",")))
    }
  }

  lines = rows.sorted().map(((_, line)) => line)
  (min(lines.count(line => line.starts_with("query") or line.starts_with("check")), 1), lines)
}

fn single_spaced(line: Str) -> Text { line.words().list().join(" ") }

// Returns the conventions that a row of a table stands for. Any other line stands for none.
fn covered_by(line: Str) -> List<Int> {
  cells = line.replace(", ", ",").words().map(cell => Text(cell))
  if cells.size != 4 { return [] }
  those(how => {
    labels = choices(how)
    [0, 1, 2, 3].all(
      choice => cells[choice] == "any" or cells[choice].split(',').has(labels[choice])
    )
  })
}

// Drops a report's blank lines and extra spaces, and lists what each table of conventions covers.
pub fn without_layout(report: Str) -> List<Text> {
  var lines = List<Text>(), covered = List<Int>()
  for line in report.lines().map(line => single_spaced(line)) {
    if line == "prices amounts by tax by rounding" { continue }
    in_row = covered_by(line)
    covered.extend(in_row)
    if not in_row.is_empty() { continue }
    if not covered.is_empty() { lines.push("table of {covered.sorted()}") }
    covered.clear()
    if line != "" { lines.push(line) }
  }

  lines
}
