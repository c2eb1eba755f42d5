// A code as someone wrote it, in any of the three notations. Its parts may not agree.
import unicode
import ./gauss { Symbol }

pub const highest_number = 999

pub type Written = gauss(List<Symbol>) | dowker(List<Int>) | planar(List<[Int; 4]>)

// `part` is the first that's wrong, as it was typed. `unclosed` has one whose bracket never closes.
pub type Unreadable = empty | wrong(part: Text, due: Due) | unclosed(part: Text)

// What should have come in place of a part that's wrong.
pub type Due = code | pass | number | entry | nothing

// The first part says which notation it is.
pub fn parse(text: Str) -> Written fails Unreadable {
  parts = parts_of(text)
  first = parts.first() else fail Unreadable.empty
  opening = first.plain()
  if opening is "dt[" | "pd[" | "[" {
    has_entries = parts.get(1)?.is_opening() == true
    is_planar = opening == "pd[" or (opening == "[" and has_entries)
    return bracketed(text, parts, is_planar)
  }

  if opening.starts_with("o") or opening.starts_with("u") { return :gauss(parts.map(symbol)) }
  if opening.to_int() is none { fail Unreadable.wrong(first.typed, :code) }
  :dowker(parts.map(number))
}

// A closing bracket, or a word with any opening bracket that follows it. `at` is its first byte.
data Part { typed: Text, at: Int }

fn Part.plain(self) -> Text { @typed.lower_ascii().replace("−", "-") }

fn Part.is_opening(self) -> Bool { @typed.ends_with("[") }

fn parts_of(text: Str) -> List<Part> {
  var parts = List<Part>(), word: Part? = none
  for (at, char) in unicode.char_indices(text) {
    is_separator = char == ',' or unicode.trim("{char}").is_empty()
    if is_separator or char == ']' {
      if word.take() is some(ended) { parts.push(ended) }
      if is_separator { continue }
    }

    // A space may come between a name and its bracket.
    if char == '[' and word is none and parts.last()?.plain() is some("dt" | "pd" | "x") {
      word = parts.pop()
    }

    var part = word.take() else Part { typed: "", at }
    part.typed.push_char(char)
    if char is '[' | ']' { parts.push(part) } else { word = part }
  }

  if word is some(last) { parts.push(last) }
  parts
}

fn bracketed(text: Str, parts: [Part], is_planar: Bool) -> Written fails Unreadable {
  var numbers = List<Int>(), entries = List<[Int; 4]>(), rest = parts[1..]
  loop {
    part = rest.first() else fail Unreadable.unclosed(parts[0].typed)
    if part.typed == "]" { break }
    if is_planar { entries.push(entry(text, rest)) } else { numbers.push(number(part)) }
    rest = rest[if is_planar { 6 } else { 1 }..]
  }

  if rest.get(1) is some(extra) { fail Unreadable.wrong(extra.typed, :nothing) }
  if is_planar { :planar(entries) } else { :dowker(numbers) }
}

// Reads the six parts of an entry such as X[1,5,2,4], and quotes it whole if any is wrong.
fn entry(text: Str, parts: [Part]) -> [Int; 4] fails Unreadable {
  opening = parts[0]
  if not opening.is_opening() { fail Unreadable.wrong(opening.typed, :entry) }
  end = parts.find_where(part => part.typed == "]")
    else fail Unreadable.unclosed(unicode.trim(text[opening.at..]))
  edges = parts[1..end].filter_map(part => part.plain().to_int())
  if opening.plain() is "x[" | "[" and end == 5 and edges is [a, b, c, d] { return [a, b, c, d] }
  fail Unreadable.wrong(text[opening.at..parts[end].at + 1], :entry)
}

fn number(part: Part) -> Int fails Unreadable {
  part.plain().to_int() else fail Unreadable.wrong(part.typed, :number)
}

fn symbol(part: Part) -> Symbol fails Unreadable {
  symbol_in(part.plain()) else fail Unreadable.wrong(part.typed, :pass)
}

fn symbol_in(word: Str) -> Symbol? {
  signed = try (word.strip_prefix("o") else word.strip_prefix("u"))
  digits = try (signed.strip_suffix("+") else signed.strip_suffix("-"))
  found = try digits.parse_digits(10)
  if not (1 <= found <= highest_number) { return none }
  Symbol { number: found, is_over: word.starts_with("o"), is_positive: word.ends_with("+") }
}
