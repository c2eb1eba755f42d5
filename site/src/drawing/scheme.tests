fn values(scheme: Scheme, theme: Theme) -> Text {
  Color.all.map(color => scheme.hex(color, theme)).join(" ")
}

expect values(Scheme(), :light) == "2470B8 CF4436 DFA012"
expect values(Scheme(), :dark) == "5BA4EA F0705F F3CB55"

test "a value may be in either case, with or without #, and with spaces around it" {
  expect parse(each("#7B3294", "7b3294", " 7b3294 ", "\t#7b3294\u{a0}")) == "7B3294"
}

test "any six hex digits are read as they were given" (bytes: [u8; 3]) {
  digits = bytes.map(byte => Int(byte).hex(2)).join("")
  expect parse(digits) == digits.upper_ascii() and parse("#{digits}") == digits.upper_ascii()
}

test "nothing else is a value" {
  expect parse(each("", "  ")) fails Refusal.empty
  for typed in [
    "#", "#12345", "#00883G", "green", "#abc", "#7B3294FF", "##7B3294", "# 7B3294", "7B 3294",
    "+12345", "0x1234", "7B3294#", "１２", "ﬀﬀﬀ",
  ] {
    expect parse(typed) fails Refusal.not_hex
  }
}

test "a chosen color is the same in both themes, and leaves the others alone" {
  var scheme = Scheme()
  scheme.choose(:red, "008837")
  expect values(scheme, :light) == "2470B8 008837 DFA012"
  expect values(scheme, :dark) == "5BA4EA 008837 F3CB55"
}

test "a value that another color has in either theme is refused, until that one changes" {
  var scheme = Scheme()
  expect scheme.choose(:gold, "2470B8") fails Refusal.looks_like(:blue, :light)
  expect scheme.choose(:gold, "5BA4EA") fails Refusal.looks_like(:blue, :dark)
  scheme.choose(:blue, "2470B8")
  scheme.choose(:gold, "5BA4EA")
  expect values(scheme, :dark) == "2470B8 F0705F 5BA4EA"
}

fn read_back(chosen: Str) -> Scheme? {
  json.try_decode<Saved>("\{\"chosen\":[{chosen}]}")?.scheme()
}

test "a saved scheme is read back, unless it's damaged or has colors that look alike" {
  expect read_back(`null,"008837",null`).map(it => values(it, :light)) == "2470B8 008837 DFA012"
  for chosen in [
    `"008837","008837",null`,
    `null,"2470B8",null`,
    `null,"F3CB56",null`,
    `null,"red",null`,
    `null`,
  ] {
    expect read_back(chosen) is none
  }
}

fn hex_of(levels: [Int]) -> Hex { parse(levels.map(level => level.hex(2)).join("")) }

test "colors look alike until one of red, green and blue differs by 32" (levels: [u8; 3]) {
  start = levels.map(level => Int(level))
  var moved = start.map(level => if level < 128 { level + 31 } else { level - 31 })
  expect look_alike(hex_of(start), hex_of(moved))
  which = each(0..3)
  moved[which] += if start[which] < 128 { 1 } else { -1 }
  expect not look_alike(hex_of(start), hex_of(moved))
}
