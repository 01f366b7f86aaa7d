// Which spellings of a supplier's name, or of an invoice's number, count as the same.
import unicode

// Case, accents and zero-width spaces don't count, and any run of white space is one space.
pub fn name_key(name: Str) -> Text {
  // Case is folded first, since the capital of the accent U+0345 is a letter: ᾳ becomes ΑΙ.
  folded = unicode.nfd(unicode.name_key(name))
  var plain = ""
  for character in folded.chars {
    match character {
      '\u{300}'..='\u{36f}' | '\u{200b}' => {}
      'ı' => plain.push('i')
      '‘' | '’' => plain.push('\'')
      else => plain.push_char(character)
    }
  }

  // Dropping a character can leave the marks around it out of their normal order.
  unicode.nfd(unicode.words(plain).join(" "))
}
