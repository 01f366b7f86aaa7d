import ./invoice { Line, Printed, Step, Terms }
import ./samples { with_headings }
import ./sheet { Mistake }
import ./spreadsheets

const a_line = "Acme,1,line,1,5,,,20,,,"
const a_total = "Acme,1,total,,,,,,,,6"

fn read_rows(rows: [Str]) -> List<Supplier> { read(with_headings(rows.join("\n"))) }

const every_kind: List<Text> = [
  "Acme,1,line,3,0.335,10,0.10,20,0.90,0.18,1.08",
  "Acme,1,Line,-1,2,,0.50,5,,,",
  "Acme,1,subtotal,,,,,,1,,",
  "Acme,1,discount,,,5%,2,,,,",
  "Acme,1,rate,,,,,20,3,4,",
  "Acme,1,total,,,,,,5,6,7",
]

test "every kind of row gives its terms and its printed amounts" {
  found = read_rows(every_kind.map(row => row[..]))[0].invoices[0]
  expect found.terms == Terms {
    lines: [
      Line { quantity: "3", unit_price: "0.335", tax_rate: 20, discount_percent: 10 },
      Line { quantity: "-1", unit_price: "2", tax_rate: 5, fixed_discount: 0.50 },
    ],
    discount_percent: 5,
    lines_above_subtotal: 2,
    lines_above_discount: 2,
  }

  expect found.printed.map(cell => (cell.row, cell.step.part, cell.step.figure, cell.amount)) == [
    (2, :line(0), :discount, 0.10),
    (2, :line(0), :net, 0.90),
    (2, :line(0), :tax, 0.18),
    (2, :line(0), :gross, 1.08),
    (4, :subtotal, :net, 1),
    (5, :discount, :discount, 2),
    (6, :rate(20), :net, 3),
    (6, :rate(20), :tax, 4),
    (7, :total, :net, 5),
    (7, :total, :tax, 6),
    (7, :total, :gross, 7),
  ]
}

test "beside a zero percentage, a discount row's amount is still a printed one" {
  found = read_rows([a_line, "Acme,1,discount,,,0,2,,,,", a_total])[0].invoices[0]
  expect found.printed[0]
    == Printed { step: Step { part: :discount, figure: :discount }, amount: 2, row: 3 }
}

test "rows are gathered by supplier and number, wherever they are" {
  suppliers = read_rows([
    a_total,
    "Bolt,1,line,1,5,,,20,,,",
    "ACME,2,line,1,5,,,20,,,",
    "Bolt,1,total,,,,,,,,6",
    "acme,2,total,,,,,,,,6",
    a_line,
  ])
  expect suppliers.map(supplier => "{supplier.name} {supplier.invoices.size}")
    == ["Acme 2", "Bolt 1"]
}

table Flaw        | row: Str                    | message: Str {
  no_supplier     | ",1,line,1,5,,,20,,,"       | "supplier is missing"
  no_number       | "Acme,,line,1,5,,,20,,,"    | "invoice is missing"
  no_kind         | "Acme,1,,1,5,,,20,,,"       | "kind is missing"
  odd_kind        | "Acme,1,sum,,,,,,,,6"       | "kind is \"sum\""
  no_quantity     | "Acme,1,line,,5,,,20,,,"    | "quantity is missing"
  no_price        | "Acme,1,line,1,,,,20,,,"    | "unit_price is missing"
  no_rate         | "Acme,1,line,1,5,,,,,,"     | "tax_rate is missing"
  no_summary_rate | "Acme,1,rate,,,,,,5,1,"     | "tax_rate is missing"
  fixed_discount  | "Acme,1,discount,,,,1,,,,"  | "discount_percent is missing"
  unused_cell     | "Acme,1,subtotal,,,5,,,5,," | "a subtotal row can't have discount_percent"
  second_total    | "Acme,1,total,,,,,,,,6"     | "this invoice already has this total row"
  no_lines        | "Acme,2,total,,,,,,,,6"     | "invoice 2 has no lines"
  no_total        | "Acme,2,line,1,5,,,20,5,,"  | "invoice 2 has no total row"
}

test "a row that's incomplete or contradictory is refused" {
  flaw = each(Flaw.all)
  _ = read_rows([a_line, a_total, flaw.row]) catch Mistake(mistake) {
    expect mistake.row == 4 and mistake.message.starts_with(flaw.message)
    return
  }

  panic("the row was accepted")
}

test "no cell is ignored: changing any one changes what's read, or is refused" {
  var rows = every_kind
  edit changed = rows[each(0..every_kind.size)]
  var cells = changed.split(',').map(cell => Text(cell))
  cells[each(0..cells.size)] = "9"
  changed = cells.join(",")
  found = read_rows(rows.map(row => row[..])) catch Mistake(_) { return }
  expect found != read_rows(every_kind.map(row => row[..]))
}

test "a repeated subtotal, discount or rate row is refused" {
  repeated = each(every_kind[2], every_kind[3], every_kind[4], "ACME,1,rate,,,,,20.0%,3,,")
  expect read_rows(every_kind.map(row => row[..]) + [repeated[..]]) fails Mistake { row: 8, .. }
}

test "an invoice with nothing to check is refused" {
  expect read_rows([a_line, "Acme,1,total,,,,,,,,"]) fails Mistake { row: 2, .. }
}

test "damaged input is read or refused, without a panic" (position: u16, new_byte: Ascii?) {
  var input = with_headings(every_kind.join("\n")).into_bytes()
  index = Int(position) % input.size
  if new_byte is some(byte) { input[index] = byte } else { input.truncate(index) }
  _ = read(input.utf8_lossy()) catch _ { return }
}

test "a spreadsheet is read back as the invoices that it was written from" (seed: u32) {
  drawn = spreadsheets.draw(seed)
  expect read(drawn.text) == drawn.suppliers
}
