// The colors that a coloring is painted in. Blue, red and gold name its three parts, whatever is
// chosen for them.
import json { Json }
import unicode
import ../knot/coloring { Color }

// Six hex digits, in capitals as TikZ needs them.
pub type Hex = Text where it.size == 6 and it.bytes.all(digit => digit is '0'..='9' | 'A'..='F')

// The files always have the light theme's colors.
pub type Theme = light | dark

pub table standard(color: Color, theme: Theme) -> Hex {
  :blue | :light => "2470B8"
  :blue | :dark  => "5BA4EA"
  :red  | :light => "CF4436"
  :red  | :dark  => "F0705F"
  :gold | :light => "DFA012"
  :gold | :dark  => "F3CB55"
}

pub type Refusal = empty | not_hex | taken(by: Color, theme: Theme)

pub type Scheme { chosen: [Hex?; 3] }
  // Arcs of different colors never come out the same, or the picture wouldn't be a coloring.
  claim every theme in Theme.all {
    every a in Color.all {
      every b in Color.all {
        a == b or painted(@chosen, a, theme) != painted(@chosen, b, theme)
      }
    }
  }

pub Scheme is Json { is_saved = true }

fn painted(chosen: [Hex?; 3], color: Color, theme: Theme) -> Hex {
  chosen[Int(color)] else standard(color, theme)
}

pub fn Scheme.new() -> Scheme { Scheme { chosen: [none, none, none] } }

pub fn Scheme.hex(self, color: Color, theme: Theme = :light) -> Hex {
  painted(@chosen, color, theme)
}

// What a screen reader calls it.
pub fn Scheme.name(self, color: Color) -> Text {
  if @hex(color) == standard(color, :light) { color.name } else { "#{@hex(color)}" }
}

pub fn Scheme.choose(edit self, color: Color, hex: Hex) {
  // A value is refused just when another color has it, in either theme.
  claim fails == any other: Color {
    other != color and any theme: Theme { (old self).hex(other, theme) == hex }
  }

  claim if fails { identical(self, old self) }

  // Otherwise that color has exactly that value in both themes, and the others are as they were.
  claim if succeeds {
    every some_color: Color {
      every theme: Theme {
        @hex(some_color, theme)
          == if some_color == color { hex } else { (old self).hex(some_color, theme) }
      }
    }
  }

  for other in Color.all {
    for theme in Theme.all {
      if other != color and @hex(other, theme) == hex { fail Refusal.taken(other, theme) }
    }
  }

  @chosen[Int(color)] = hex
}

pub fn parse(typed: Str) -> Hex fails Refusal {
  text = unicode.trim(typed)
  if text.is_empty() { fail Refusal.empty }
  Hex.of((text.strip_prefix("#") else text).upper_ascii()) else fail Refusal.not_hex
}

// Two colors look alike when their red, green and blue each differ by less than this.
const visible_difference = 32

pub fn look_alike(a: Hex, b: Hex) -> Bool {
  claim if a == b { result }

  [0, 2, 4].all(at => (level(a, at) - level(b, at)).abs() < visible_difference)
}

fn level(hex: Hex, at: Int) -> Int {
  hex.bytes[at..at + 2].parse_digits(16) else panic("a value has only hex digits")
}

// However a scheme was made, no two of its colors look alike in either theme.
pub proof fn colors_look_different(scheme: Scheme, theme: Theme, a: Color, b: Color) {
  claim a == b or not look_alike(scheme.hex(a, theme), scheme.hex(b, theme))
}
