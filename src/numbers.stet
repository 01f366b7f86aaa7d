// How numbers, amounts and percentages are written, in the spreadsheet and on the command line.
import ./invoice { Cents, Money, Number, Percent, SixPlaces }

// No comma comes first or after the point, and each is before a group of exactly three.
pub spec fn has_no_stray_comma(text: [u8]) -> Bool {
  every comma in 0..text.size {
    if text[comma] == ',' {
      0 < comma <= text.size - 4
        and (every index in 0..comma + 4 { text[index] != '.' })
        and (every index in comma + 1..comma + 4 { text[index] != ',' })
        and (comma + 4 == text.size or text[comma + 4] is ',' | '.')
    }
  }
}

// Any other comma may be a decimal one or a slip, so dropping it would be a guess.
fn has_thousands_commas(text: Str) -> Bool {
  (whole, fraction) = text.trim_prefix("-").cut('.')
  if whole.starts_with(",") or (fraction else "").has(',') { return false }
  for index, byte in whole.bytes {
    // Counting back from the point, every fourth character is a comma.
    if (byte == ',') != ((whole.size - index) % 4 == 0) { return false }
  }

  // 0,125 has no thousands.
  whole.size > 4 and whole.bytes[..whole.size - 4].any(byte => byte is '1'..='9')
}

pub fn parse_number(text: Str) -> Number? {
  claim if result is some(number) { number == text.replace(",", "") and has_no_stray_comma(text) }
  claim if not text.has(',') { result == Number.of(Text(text)) }

  if text.has(',') and not has_thousands_commas(text) { return none }
  Number.of(text.replace(",", ""))
}

pub fn parse_money(text: Str) -> Money? { Money.of(try Cents.read(try parse_number(text))) }

pub fn parse_percent(cell: Str) -> Percent? {
  Percent.of(try SixPlaces.read(try Number.of(Text(cell.trim_suffix("%").trim()))))
}
