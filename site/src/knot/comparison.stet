// How a code that someone gave compares with a drawing's.
import ./gauss { Code, Symbol }
import ./given { Given }
import ./notations
import ./written { Written }

pub type Verdict = matches | same_diagram | different

// The page would write `code` as this, except that a PD code's entries may come in any order.
pub spec fn is_written_as(code: Code, written: Written) -> Bool {
  match written {
    :gauss(symbols) => code.symbols() == symbols
    :dowker(evens) => notations.dowker(code) == evens
    :planar(entries) => is_permutation(notations.planar(code), entries)
  }
}

pub fn compare(given: Given, code: Code) -> Verdict {
  claim (result is :matches) == is_written_as(code, given.written)

  if is_match(given.written, code) { return :matches }
  if is_retraced(given, code) { :same_diagram } else { :different }
}

pub fn is_match(written: Written, code: Code) -> Bool {
  claim result == is_written_as(code, written)

  match written {
    :gauss(symbols) => code.symbols() == symbols
    :dowker(evens) => notations.dowker(code) == evens
    :planar(entries) => {
      own = notations.planar(code)
      (own + entries).all(entry => own.count(it => it == entry) == entries.count(it => it == entry))
    }
  }
}

// Whether the code is the drawing's from some start, in some direction. Going the other way turns
// both strands round, so it leaves each sign as it was.
fn is_retraced(given: Given, code: Code) -> Bool {
  if code.passes.size != given.route.symbols.size { return false }
  wanted = gauss.renumbered(as_told_by(given.written, given.route.symbols))
  own = as_told_by(given.written, code.symbols())
  for way in [own, own.reversed()] {
    for start in 0..way.size {
      if gauss.renumbered(way[start..] + way[..start]) == wanted { return true }
    }
  }

  false
}

// A DT code tells no signs, so for one of those they're all made positive.
fn as_told_by(written: Written, symbols: [Symbol]) -> List<Symbol> {
  symbols.map(it => Symbol { ..it, is_positive: it.is_positive or written is :dowker(_) })
}
