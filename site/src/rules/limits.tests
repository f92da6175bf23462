test "the spaces around a limit are dropped, and a blank is none" {
  expect parse(" \u{a0}Only to  show notice\t ") == "Only to  show notice"
  expect parse(each("", "  ", "\u{a0}")) is none
}

test "a limit is one line of up to 200 characters, however many bytes they take" {
  letter = each("x", "é", "“", "𠮷")
  expect parse("  {letter.repeat(200)}  ") == letter.repeat(200)
  expect parse(letter.repeat(201)) fails Unfit {}
  expect parse("{letter}{each("\n", "\r")}{letter}") fails Unfit {}
}
