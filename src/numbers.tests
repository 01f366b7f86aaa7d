test "a number is accepted with std's commas, and with no others" {
  digits = "9081726354"[..each(1..=10)]
  plain = "{each("", "-")}{digits}{each("", ".5", ".1250")}"

  // Each bit of `places` says whether a comma comes before one of the characters.
  for places in 0..(1 << plain.size) {
    var typed = ""
    for index, character in plain.char_list() {
      if ((places >> index) & 1) == 1 { typed.push(',') }
      typed.push_char(character)
    }

    is_right = typed == plain or typed == plain.with_commas()
    expect parse_number(typed) == if is_right { some(plain) } else { none }
  }
}

test "an amount with commas is still whole cents, with up to 15 digits before the point" {
  expect parse_money("-999,999,999,999,999.99") == -999_999_999_999_999.99
  expect parse_money("1,481.400") == 1481.40
  expect parse_money(each("1,481.405", "1,000,000,000,000,000", "-1,000,000,000,000,000")) is none
}
