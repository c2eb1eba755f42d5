// What can be read off a drawing. The page gets its code and its coloring only from here.
import ../geometry/flaws { Flaw }
import ../geometry/legibility
import ../knot/coloring { Coloring }
import ../knot/gauss { Code }
import ./diagram { Diagram }

pub type Reading {
  pub readonly flaws: List<Flaw>,
  pub readonly code: Code?,
  pub readonly coloring: Coloring?,
}
  claim (@code is not none) == @flaws.is_empty()
  claim if @coloring is some(found) { identical(@code, some(found.code)) }
  claim if @code is some(code) { (@coloring is not none) == coloring.can_be_colored(code) }

pub fn Reading.new(diagram: Diagram) -> Reading {
  claim (result.code is not none) == legibility.is_legible(diagram.curve, diagram.meetings())
  claim if result.code is some(code) { identical(code, Code(diagram.crossings)) }

  found = flaws.find(diagram.curve, diagram.meetings())
  if not found.is_empty() { return Reading { flaws: found, code: none, coloring: none } }
  code = Code(diagram.crossings)
  Reading { flaws: [], coloring: coloring.find(code), code }
}

// This is none while the drawing has no code.
pub fn Reading.is_colorable(self) -> Bool? {
  claim (result is none) == (@code is none)
  claim if @code is some(code) { result == some(coloring.can_be_colored(code)) }

  if @code is none { none } else { @coloring is not none }
}
