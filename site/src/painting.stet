// This browser's colors. They're apart from the drawing, so no link or Undo step has them.
import colors
import storage
import ./drawing/scheme { Scheme, Theme }
import ./knot/coloring { Color }

live saved = storage.slot("colors", Scheme())

pub live scheme = @saved.value

pub fn paint(color: Color, theme: Theme) -> colors.Color {
  colors.parse("#{@scheme.hex(color, theme)}") else panic("six hex digits are a color")
}
