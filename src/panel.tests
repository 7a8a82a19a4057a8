test "names are trimmed, and kept in the order given" {
  expect parse_names("Chen, Asha ,\tBen Lee\u{a0}") == ["Chen", "Asha", "Ben Lee"]
}

test "a panel has 2 to 40 names" {
  size = each(1, 2, 40, 41)
  list = List.filled_by(size, number => "Taster {number}").join(",")
  expect (parse_names(list) is not none) == (size == 2 or size == 40)
}

test "a name has up to 20 characters, as a reader counts them" {
  letter = each("a", "é", "e\u{301}", "茶", "क्\u{200d}ष")
  expect parse_names("Ben, {letter.repeat(20)} ") == ["Ben", letter.repeat(20)]
  expect parse_names("Ben,{letter.repeat(21)}") is none
}

expect parse_names("Ben,ප්\u{200d}රියා") is not none

test "a name that's blank or unprintable is refused" {
  name = each("", " ", "A\nB", "A\tB", "\x1b[2J", "A\x7f", "\u{202e}Al", "\u{200b}", "\u{200d}")
  expect parse_names("Asha,{name},Ben") is none and parse_names("Asha,Ben,{name}") is none
}

test "names that differ only in case, or in how an accent was typed, are the same" {
  expect parse_names(each("Asha,Ben, asha", "Émile,éMILE", "José,Jose\u{301}")) is none
  expect parse_names("José,Jose") is not none
}

test "the shares have to add up to the tray count" {
  names: Names = ["Asha", "Ben", "Chen"]
  expect Panel { names, max_each: 4 }.can_answer(12)
  expect not Panel { names, max_each: 4 }.can_answer(13)
  expect Panel { names, max_each: Int.max_value() }.can_answer(3000)
  expect Panel { names }.can_answer(3000)
}
