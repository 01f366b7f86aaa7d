import ./sheet { Mistake }
import ./spreadsheets

const headings = "supplier,invoice,kind,quantity,unit_price,discount_percent,discount_amount,tax_rate,net,tax,gross"
const a_line = "Acme,1,line,1,5,,,20,,,"
const a_total = "Acme,1,total,,,,,,,,6"

fn read_rows(rows: [Str]) -> List<Supplier> { read("{headings}\n{rows.join("\n")}") }

const every_kind: List<Text> = [
  "Acme,1,line,3,0.335,10,0.10,20,0.90,0.18,1.08",
  "Acme,1,Line,-1,2,,0.50,5,,,",
  "Acme,1,subtotal,,,,,,1,,",
  "Acme,1,discount,,,5%,2,,,,",
  "Acme,1,rate,,,,,20,3,4,",
  "Acme,1,total,,,,,,5,6,7",
]

test "every kind of row gives its terms and its printed amounts" {
  found = read_rows(every_kind.map(row => row[..]))[0].invoices[0]
  expect found.terms == Terms {
    lines: [
      Line { quantity: "3", unit_price: "0.335", tax_rate: 20, discount_percent: 10 },
      Line { quantity: "-1", unit_price: "2", tax_rate: 5, fixed_discount: 0.50 },
    ],
    discount_percent: 5,
    lines_above_subtotal: 2,
    lines_above_discount: 2,
  }

  expect found.printed.map(cell => (cell.row, cell.step.part, cell.step.figure, cell.amount)) == [
    (2, :line(0), :discount, 0.10),
    (2, :line(0), :net, 0.90),
    (2, :line(0), :tax, 0.18),
    (2, :line(0), :gross, 1.08),
    (4, :subtotal, :net, 1),
    (5, :discount, :discount, 2),
    (6, :rate(20), :net, 3),
    (6, :rate(20), :tax, 4),
    (7, :total, :net, 5),
    (7, :total, :tax, 6),
    (7, :total, :gross, 7),
  ]
}

test "beside a zero percentage, a discount row's amount is still a printed one" {
  found = read_rows([a_line, "Acme,1,discount,,,0,2,,,,", a_total])[0].invoices[0]
  expect found.printed[0]
    == Printed { step: Step { part: :discount, figure: :discount }, amount: 2, row: 3 }
}

test "rows are gathered by supplier and number, wherever they are" {
  suppliers = read_rows([
    a_total,
    "Bolt,1,line,1,5,,,20,,,",
    "ACME,2,line,1,5,,,20,,,",
    "Bolt,1,total,,,,,,,,6",
    "acme,2,total,,,,,,,,6",
    a_line,
  ])
  expect suppliers.map(supplier => "{supplier.name} {supplier.invoices.size}")
    == ["Acme 2", "Bolt 1"]
}

// Asks whether the two would be gathered together, as suppliers and as invoice numbers alike.
fn is_same_name(a: Str, b: Str) -> Bool {
  rows = [a, b].map(name => Row {
    number: 2,
    cells: Map.of_pairs([(Column.supplier, Text(name)), (Column.invoice, Text(name))]),
  })

  count = grouped(rows, :supplier).size
  expect grouped(rows, :invoice).size == count
  count == 1
}

fn all_characters() -> List<Char> {
  List.filled_by(0x11_0000, code => u32(code)).filter_map(code => Char.of(code))
}

test "a name is the same in capitals or in lower case, whatever its characters" {
  for character in all_characters() {
    name = "a{character}"
    for recased in [unicode.upper(name), unicode.lower(name)] {
      if recased[1..] != name[1..] { expect (name, is_same_name(name, recased)) == (name, true) }
    }
  }
}

// This leaves out the Greek iota subscript, whose capital is a letter.
fn is_accent(character: Char) -> Bool {
  character is '\u{300}'..='\u{36f}' and character != '\u{345}'
}

test "a name is the same without an accent, whether or not that's built into a letter" {
  for character in all_characters() {
    parts = unicode.nfd("{character}").char_list()
    if not parts.any(is_accent) { continue }
    bare = parts.filter(part => not is_accent(part)).map(part => "{part}").join("")
    expect (character, is_same_name("a{character}b", "a{bare}b")) == (character, true)
  }
}

test "what doesn't count in a name doesn't make the spaces around it count" {
  unseen = each("\u{200b}", "\u{301}")
  expect is_same_name("{unseen} Acme {unseen} Tools {unseen}", "Acme Tools")
  expect not is_same_name("Acme{unseen}Tools", "Acme Tools")
}

test "other marks and punctuation make another name" {
  mark = each(
    "'",
    "’",
    "`",
    "´",
    "ʼ",
    "-",
    ".",
    "\u{2ff}",
    "\u{370}",
    "\u{200c}",
    "\u{1ab0}",
    "\u{20d7}",
  )
  expect not is_same_name("O{mark}Neil", "ONeil")
  expect is_same_name("O{mark}Neil", "O'Neil") == (mark == "'" or mark == "’")
}

test "a letter with a stroke, or with a mark of another script, is another letter" {
  (marked, bare) = each(("Søren", "Soren"), ("Łuk", "Luk"), ("ガス", "カス"), ("कुल", "कल"))
  expect not is_same_name(marked, bare)
}

table Flaw        | row: Str                    | message: Str {
  no_supplier     | ",1,line,1,5,,,20,,,"       | "supplier is missing"
  no_number       | "Acme,,line,1,5,,,20,,,"    | "invoice is missing"
  no_kind         | "Acme,1,,1,5,,,20,,,"       | "kind is missing"
  odd_kind        | "Acme,1,sum,,,,,,,,6"       | "kind is \"sum\""
  no_quantity     | "Acme,1,line,,5,,,20,,,"    | "quantity is missing"
  no_price        | "Acme,1,line,1,,,,20,,,"    | "unit_price is missing"
  no_rate         | "Acme,1,line,1,5,,,,,,"     | "tax_rate is missing"
  no_summary_rate | "Acme,1,rate,,,,,,5,1,"     | "tax_rate is missing"
  fixed_discount  | "Acme,1,discount,,,,1,,,,"  | "discount_percent is missing"
  unused_cell     | "Acme,1,subtotal,,,5,,,5,," | "a subtotal row can't have discount_percent"
  second_total    | "Acme,1,total,,,,,,,,6"     | "this invoice already has this total row"
  no_lines        | "Acme,2,total,,,,,,,,6"     | "invoice 2 has no lines"
  no_total        | "Acme,2,line,1,5,,,20,5,,"  | "invoice 2 has no total row"
}

test "a row that's incomplete or contradictory is refused" {
  flaw = each(Flaw.all)
  _ = read_rows([a_line, a_total, flaw.row]) catch Mistake(mistake) {
    expect mistake.row == 4 and mistake.message.starts_with(flaw.message)
    return
  }

  panic("the row was accepted")
}

test "no cell is ignored: changing any one changes what's read, or is refused" {
  var rows = every_kind
  edit changed = rows[each(0..every_kind.size)]
  var cells = changed.split(',').map(cell => Text(cell))
  cells[each(0..cells.size)] = "9"
  changed = cells.join(",")
  found = read_rows(rows.map(row => row[..])) catch Mistake(_) { return }
  expect found != read_rows(every_kind.map(row => row[..]))
}

test "a repeated subtotal, discount or rate row is refused" {
  repeated = each(every_kind[2], every_kind[3], every_kind[4], "ACME,1,rate,,,,,20.0%,3,,")
  expect read_rows(every_kind.map(row => row[..]) + [repeated[..]]) fails Mistake { row: 8, .. }
}

test "an invoice with nothing to check is refused" {
  expect read_rows([a_line, "Acme,1,total,,,,,,,,"]) fails Mistake { row: 2, .. }
}

test "damaged input is read or refused, without a panic" (position: u16, new_byte: Ascii?) {
  var input = copy "{headings}\n{every_kind.join("\n")}".bytes
  index = Int(position) % input.size
  if new_byte is some(byte) { input[index] = byte } else { input.truncate(index) }
  _ = read(input.utf8_lossy()) catch _ { return }
}

test "a spreadsheet is read back as the invoices that it was written from" (seed: u32) {
  drawn = spreadsheets.draw(seed)
  expect read(drawn.text) == drawn.suppliers
}
