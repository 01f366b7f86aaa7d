import ./grouping { grouped }
import ./sheet { Column, Row }

// Asks whether the two would be gathered together, as suppliers and as invoice numbers alike.
fn is_same_name(a: Str, b: Str) -> Bool {
  rows = [a, b].map(name => Row {
    number: 2,
    cells: Map.of_pairs([(Column.supplier, Text(name)), (Column.invoice, Text(name))]),
  })

  count = grouped(rows, :supplier).size
  expect grouped(rows, :invoice).size == count
  count == 1
}

fn all_characters() -> List<Char> {
  List.filled_by(0x11_0000, code => u32(code)).filter_map(code => Char.of(code))
}

test "a name is the same in capitals or in lower case, whatever its characters" {
  for character in all_characters() {
    name = "a{character}"
    for recased in [unicode.upper(name), unicode.lower(name)] {
      if recased[1..] != name[1..] { expect (name, is_same_name(name, recased)) == (name, true) }
    }
  }
}

// This leaves out the Greek iota subscript, whose capital is a letter.
fn is_accent(character: Char) -> Bool {
  character is '\u{300}'..='\u{36f}' and character != '\u{345}'
}

test "a name is the same without an accent, whether or not that's built into a letter" {
  for character in all_characters() {
    parts = unicode.nfd("{character}").char_list()
    if not parts.any(is_accent) { continue }
    bare = parts.filter(part => not is_accent(part)).map(part => "{part}").join("")
    expect (character, is_same_name("a{character}b", "a{bare}b")) == (character, true)
  }
}

test "what doesn't count in a name doesn't make the spaces around it count" {
  unseen = each("\u{200b}", "\u{301}")
  expect is_same_name("{unseen} Acme {unseen} Tools {unseen}", "Acme Tools")
  expect not is_same_name("Acme{unseen}Tools", "Acme Tools")
}

test "other marks and punctuation make another name" {
  mark = each(
    "'",
    "’",
    "`",
    "´",
    "ʼ",
    "-",
    ".",
    "\u{2ff}",
    "\u{370}",
    "\u{200c}",
    "\u{1ab0}",
    "\u{20d7}",
  )
  expect not is_same_name("O{mark}Neil", "ONeil")
  expect is_same_name("O{mark}Neil", "O'Neil") == (mark == "'" or mark == "’")
}

test "a letter with a stroke, or with a mark of another script, is another letter" {
  (marked, bare) = each(("Søren", "Soren"), ("Łuk", "Luk"), ("ガス", "カス"), ("कुल", "कल"))
  expect not is_same_name(marked, bare)
}
