// Draws a bookkeeper's spreadsheet at random, along with the invoices that it stands for.
import random { Rng }
import ./arithmetic { Arithmetic }
import ./convention { Convention }
import ./invoice {
  DiscountPercent, Figure, Invoice, Line, Money, Part, Percent, Printed, Step, Supplier, Terms,
}

type Content = line(Line) | subtotal | discount(DiscountPercent) | rate(Percent) | total

// One row, before it's written out. It's in the invoice with this number, of this supplier.
data Entry { supplier: Size, number: Size, content: Content, amounts: List<(Figure, Money)> }

// Each supplier and each number has several spellings. "1" and "01" are different invoices, and a
// name without its space or its apostrophe is another name.
const supplier_names: List<List<Text>> = [
  ["Acme", "ACME", "acme", "Ac\u{200b}me"],
  ["Café, \"Le\" Coin", "CAFÉ, \"LE\" COIN", "Cafe\u{301}, \"Le\" Coin", "CAFE, \"LE\" COIN"],
  ["Acme Tools", "acme tools", "Acme \u{200b} Tools \u{200b}"],
  ["AcmeTools"],
  ["Işık Çelik", "IŞIK ÇELİK", "Isik Celik"],
  ["O'Neil", "O’Neil", "O‘NEIL"],
  ["ONeil"],
]

const invoice_numbers: List<List<Text>> = [
  ["1"],
  ["01"],
  ["A-1", "a-1", "Á-1"],
  ["A1", "a1", "A\u{200b}1"],
  ["A 1", "a 1"],
]

const rates: List<Percent> = [0, 5, 8.875, 20]
const discounts: List<DiscountPercent> = [0, 0, 10, 12.345678]
const no_percentages: List<Text> = ["", "", "", "0", "00", "-0", "0.0%", "0 %", "0.00000000"]

const headings: List<Text> = [
  "supplier", "invoice", "kind", "quantity", "unit_price", "discount_percent", "discount_amount",
  "tax_rate", "net", "tax", "gross", "date", "description", "note", "",
]

fn pick<T: Copy>(edit rng: Rng, items: [T]) -> T { items[rng.below(items.size)] }

// These are all of Unicode's white space.
const white_space = "\t\n\u{b}\u{c}\r \u{85}\u{a0}\u{1680}\u{2000}\u{2001}\u{2002}\u{2003}\u{2004}"
  + "\u{2005}\u{2006}\u{2007}\u{2008}\u{2009}\u{200a}\u{2028}\u{2029}\u{202f}\u{205f}\u{3000}"

fn draw_gap(edit rng: Rng) -> Text {
  var gap = ""
  for _ in 0..rng.between(1, 3) {
    gap.push_char(if rng.chance(0.5) { ' ' } else { pick(edit rng, white_space.char_list()) })
  }

  gap
}

// Picks a spelling, and types each of its spaces as any run of white space.
fn draw_name(edit rng: Rng, spellings: [Text]) -> Text {
  words = pick(edit rng, spellings).split(' ').map(word => Text(word))
  var name = words[0]
  for word in words[1..] { name.add(draw_gap(edit rng) + word) }
  name
}

fn draw_line(edit rng: Rng) -> Line {
  scale = if rng.chance(0.15) { 100_000 } else { 1 }  // Some lines are large enough for commas.
  discount_percent = pick(edit rng, discounts)
  has_fixed_discount = discount_percent == 0 and rng.chance(0.3)
  Line {
    quantity: Text(pick(edit rng, ["1", "3", "7", "-2", "0.125", "12", "1000"])),
    unit_price: "{rng.below(30 * scale)}.{rng.below(1000).zero_pad(3)}",
    tax_rate: pick(edit rng, rates),
    discount_percent,
    fixed_discount: Money.units(if has_fixed_discount { rng.between(1, 200 * scale) } else { 0 }),
  }
}

fn draw_figures(edit rng: Rng, content: Content) -> List<Figure> {
  (figures, least) = match content {
    :line(line) if line.discount_percent > 0 => (copy Figure.all[..], 0)
    :discount(_) => (copy Figure.all[..1], 0)
    :total => (copy Figure.all[1..], 1)
    else => (copy Figure.all[1..], 0)
  }

  chosen = rng.sample(figures, rng.between(least, figures.size))
  figures.filter(figure => chosen.has(figure))
}

fn part_of(contents: [Content], index: Size) -> Part {
  match contents[index] {
    :line(_) => :line(contents[..index].count(above => above is :line(_)))
    :subtotal => :subtotal
    :discount(_) => :discount
    :rate(rate) => :rate(rate)
    :total => :total
  }
}

// Takes an invoice's rows, from the top down.
fn terms_of(contents: [Content]) -> Terms {
  var terms = Terms { lines: [] }
  for content in contents {
    if content is :line(line) { terms.lines.push(line) }
    if content is :subtotal { terms.lines_above_subtotal = terms.lines.size }
    if content is :discount(percent) {
      terms.discount_percent = percent
      terms.lines_above_discount = terms.lines.size
    }
  }

  terms
}

// Its rows are in any order. Its amounts follow this convention, apart from a rare mistake.
fn draw_invoice(edit rng: Rng, supplier: Size, number: Size, how: Convention) -> List<Entry> {
  var contents = List.filled_by(rng.between(1, 3), _ => Content.line(draw_line(edit rng)))
  if rng.chance(0.3) { contents.push(:subtotal) }
  if rng.chance(0.3) { contents.push(:discount(pick(edit rng, discounts))) }
  for rate in rates {
    if rng.chance(0.2) { contents.push(:rate(rate)) }
  }

  contents.push(:total)
  rng.shuffle(edit contents)

  terms = terms_of(contents)
  var entries = List<Entry>()
  for index, content in contents {
    part = part_of(contents, index)
    steps = draw_figures(edit rng, content).map(figure => Step { part, figure })
    var amounts = List<(Figure, Money)>()
    for place, right in Arithmetic.recompute(terms, steps, [how])[0] {
      mistake = if rng.chance(0.05) { pick(edit rng, [-1, 1, 900]) } else { 0 }
      figure = steps[place].figure
      cents = right.units + mistake
      amounts.push((figure, Money.units(if figure is :discount { cents.abs() } else { cents })))
    }

    entries.push(Entry { supplier, number, content, amounts })
  }

  entries
}

// Returns from 1 to `most` different indexes into a list of this size.
fn draw_indexes(edit rng: Rng, size: Size, most: Size) -> List<Size> {
  rng.sample(List.filled_by(size, index => Size(index)), rng.between(1, most))
}

// Returns the rows of all the suppliers, mixed together. Each invoice's rows keep their order.
fn draw_entries(edit rng: Rng) -> List<Entry> {
  var invoices = List<List<Entry>>()
  for supplier in draw_indexes(edit rng, supplier_names.size, 3) {
    usual = pick(edit rng, convention.all())
    for number in draw_indexes(edit rng, invoice_numbers.size, 4) {
      how = if rng.chance(0.3) { pick(edit rng, convention.all()) } else { usual }
      invoices.push(draw_invoice(edit rng, supplier, number, how))
    }
  }

  var turns = List<Int>()
  for index, entries in invoices { turns.grow_by(entries.size, index) }
  rng.shuffle(edit turns)
  turns.map(index => invoices[index].remove(0))
}

fn cells_of(edit rng: Rng, entry: Entry) -> Map<Text, Text> {
  var cells = Map<Text, Text>()
  cells["supplier"] = draw_name(edit rng, supplier_names[entry.supplier])
  cells["invoice"] = draw_name(edit rng, invoice_numbers[entry.number])
  cells["description"] = Text(pick(edit rng, ["", "5\" bolts, zinc", "two\nlines", "12.50"]))
  sign = pick(edit rng, ["", "%"])
  match entry.content {
    :line(line) => {
      cells["kind"] = Text(pick(edit rng, ["line", "Line"]))
      cells["quantity"] = line.quantity
      cells["unit_price"] = line.unit_price
      cells["tax_rate"] = "{line.tax_rate}{sign}"
      cells["discount_percent"] = if line.discount_percent > 0 {
        "{line.discount_percent}{sign}"
      } else {
        pick(edit rng, no_percentages)
      }

      if line.fixed_discount > 0 { cells["discount_amount"] = "{line.fixed_discount}" }
    }
    :subtotal => cells["kind"] = "subtotal"
    :discount(percent) => {
      cells["kind"] = "discount"
      cells["discount_percent"] = "{percent}{sign}"
    }
    :rate(rate) => {
      cells["kind"] = "rate"
      cells["tax_rate"] = "{rate.text().without_trailing_zeros()}{sign}"
    }
    :total => cells["kind"] = Text(pick(edit rng, ["total", "TOTAL"]))
  }

  for (figure, amount) in entry.amounts {
    cells[if figure is :discount { "discount_amount" } else { figure.name }] = "{amount}"
  }

  if edit cells.get("discount_amount") is some(discount) {
    discount = "{pick(edit rng, ["", "-"])}{discount}"
  }

  for column in ["quantity", "unit_price", "discount_amount", "net", "tax", "gross"] {
    if edit cells.get(column) is some(number) and rng.chance(0.5) { number = number.with_commas() }
  }

  cells
}

fn csv_cell(edit rng: Rng, text: Str) -> Text {
  padded = if rng.chance(0.2) { " {text} " } else { Text(text) }
  needs_quotes = text.has(',') or text.has('"') or text.has('\n') or text.has('\r')
  if needs_quotes or rng.chance(0.1) { "\"{padded.replace("\"", "\"\"")}\"" } else { padded }
}

// An entry as it was typed, in this row of the spreadsheet.
data Typed { entry: Entry, row: Size, name: Text, number: Text }

fn invoice_of(rows: [Typed]) -> Invoice {
  contents = rows.map(typed => typed.entry.content)
  var printed = List<Printed>()
  for index, typed in rows {
    part = part_of(contents, index)
    for (figure, amount) in typed.entry.amounts {
      printed.push(Printed { step: Step { part, figure }, amount, row: typed.row })
    }
  }

  Invoice { number: rows[0].number, terms: terms_of(contents), printed }
}

pub data Spreadsheet { text: Text, suppliers: List<Supplier> }

// It has up to three suppliers, each with up to four invoices. Its columns are in any order.
pub fn draw(seed: u32) -> Spreadsheet {
  var rng = random.new(seed), columns = headings
  rng.shuffle(edit columns)
  var lines: List<Text> = [columns.join(",")], rows = List<Typed>()
  for entry in draw_entries(edit rng) {
    if rng.chance(0.1) {
      lines.push(",".repeat(pick(edit rng, [0, columns.size - 1])))
    }

    cells = cells_of(edit rng, entry)
    lines.push(columns.map(column => csv_cell(edit rng, cells.get(column) else "")).join(","))
    rows.push(Typed { entry, row: lines.size, name: cells["supplier"], number: cells["invoice"] })
  }

  suppliers = rows.group_by(typed => typed.entry.supplier).values().map(theirs => Supplier {
    name: theirs[0].name,
    invoices: theirs.group_by(typed => typed.entry.number).values().map(invoice_of),
  })

  Spreadsheet { text: lines.join(pick(edit rng, ["\n", "\r\n"])), suppliers }
}
