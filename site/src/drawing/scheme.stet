// The colors that a coloring is painted in. Blue, red and gold name its three parts, whatever is
// chosen for them.
import json { Json }
import unicode
import ../knot/coloring { Color }

// Six hex digits, in capitals as TikZ needs them.
pub type Hex = Text where it.size == 6 and it.bytes.all(digit => digit is '0'..='9' | 'A'..='F')

// The files always have the light theme's colors.
pub type Theme = light | dark

pub table standard(color: Color, theme: Theme) -> Hex {
  :blue | :light => "2470B8"
  :blue | :dark  => "5BA4EA"
  :red  | :light => "CF4436"
  :red  | :dark  => "F0705F"
  :gold | :light => "DFA012"
  :gold | :dark  => "F3CB55"
}

pub table paper(theme: Theme) -> Hex {
  :light => "FFFDF8"
  :dark  => "211F1C"
}

// Two colors look alike when their red, green and blue each differ by less than this.
const visible_difference = 32

pub fn look_alike(a: Hex, b: Hex) -> Bool {
  claim if a == b { result }

  [0, 2, 4].all(at => (level(a, at) - level(b, at)).abs() < visible_difference)
}

fn level(hex: Hex, at: Int) -> Int {
  hex.bytes[at..at + 2].parse_digits(16) else panic("a value has only hex digits")
}

pub type Refusal = empty | not_hex | looks_like(other: Color, theme: Theme)

pub type Scheme { chosen: [Hex?; 3] }
  // Arcs of different colors never look alike, or the picture wouldn't be a coloring.
  claim every theme in Theme.all {
    every a in Color.all {
      every b in Color.all {
        a == b or not look_alike(painted(@chosen, a, theme), painted(@chosen, b, theme))
      }
    }
  }

// A scheme as it's stored. An older page may have saved colors that look alike.
pub data Saved { chosen: [Hex?; 3] }
pub Saved is Json { is_saved = true }

pub fn Scheme.saved(self) -> Saved {
  // Colors that were taken never give way when they're read back.
  claim result.scheme() == some(self)

  Saved { chosen: @chosen }
}

// Returns none if two of the colors look alike.
pub fn Saved.scheme(self) -> Scheme? {
  if Color.all.any(color => clash(@chosen, color) is not none) { return none }
  Scheme { chosen: @chosen }
}

// The first of the other colors that this one looks like, and the theme in which it does.
fn clash(chosen: [Hex?; 3], color: Color) -> (Color, Theme)? {
  for other in Color.all {
    for theme in Theme.all {
      if other != color
          and look_alike(painted(chosen, other, theme), painted(chosen, color, theme)) {
        return (other, theme)
      }
    }
  }

  none
}

fn painted(chosen: [Hex?; 3], color: Color, theme: Theme) -> Hex {
  chosen[Int(color)] else standard(color, theme)
}

pub fn Scheme.new() -> Scheme { Scheme { chosen: [none, none, none] } }

pub fn Scheme.hex(self, color: Color, theme: Theme = :light) -> Hex {
  painted(@chosen, color, theme)
}

// Such a color needs an outline, or its arcs would vanish.
pub fn Scheme.is_faint(self, color: Color, theme: Theme) -> Bool {
  look_alike(@hex(color, theme), paper(theme))
}

// What a screen reader calls it.
pub fn Scheme.name(self, color: Color) -> Text {
  if @hex(color) == standard(color, :light) { color.name } else { "#{@hex(color)}" }
}

pub fn Scheme.choose(edit self, color: Color, hex: Hex) {
  // A value is refused just when it looks like another color, in either theme.
  claim fails == any other: Color {
    other != color and any theme: Theme { look_alike((old self).hex(other, theme), hex) }
  }

  claim if fails { identical(self, old self) }

  // Otherwise that color has exactly that value in both themes, and the others are as they were.
  claim if succeeds {
    every some_color: Color {
      every theme: Theme {
        @hex(some_color, theme)
          == if some_color == color { hex } else { (old self).hex(some_color, theme) }
      }
    }
  }

  var wanted = @chosen
  wanted[Int(color)] = hex
  if clash(wanted, color) is some((other, theme)) { fail Refusal.looks_like(other, theme) }

  prove every other: Hex { look_alike(hex, other) == look_alike(other, hex) }
  @chosen = wanted
}

pub fn parse(typed: Str) -> Hex fails Refusal {
  text = unicode.trim(typed)
  if text.is_empty() { fail Refusal.empty }
  Hex.of((text.strip_prefix("#") else text).upper_ascii()) else fail Refusal.not_hex
}
