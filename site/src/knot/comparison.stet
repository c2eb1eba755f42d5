// How a code that someone gave compares with a drawing's.
import ./gauss { Code, Symbol }
import ./given { Given }
import ./notations
import ./written { Written }

pub type Verdict = matches | same_diagram | different

// The page would write `code` as this, except that a PD code's entries may come in any order.
pub spec fn is_written_as(code: Code, written: Written) -> Bool {
  match written {
    :gauss(symbols) => code.symbols() == symbols
    :dowker(evens) => notations.dowker(code) == evens
    :planar(entries) => is_permutation(notations.planar(code), entries)
  }
}

pub fn compare(given: Given, code: Code) -> Verdict {
  claim (result is :matches) == is_written_as(code, given.written)

  if is_match(given.written, code) { return :matches }
  if is_retraced(given, code) { :same_diagram } else { :different }
}

pub fn is_match(written: Written, code: Code) -> Bool {
  claim result == is_written_as(code, written)

  match written {
    :gauss(symbols) => code.symbols() == symbols
    :dowker(evens) => notations.dowker(code) == evens
    :planar(entries) => {
      own = notations.planar(code)
      (own + entries).all(entry => own.count(it => it == entry) == entries.count(it => it == entry))
    }
  }
}

// Whether the code is the drawing's from some start, in some direction. Going the other way turns
// both strands round, so it leaves each sign as it was.
fn is_retraced(given: Given, code: Code) -> Bool {
  if code.passes.size != given.route.symbols.size { return false }
  has_signs = given.written is not :dowker(_)
  wanted = in_travel_order(given.route.symbols, has_signs)
  for way in [code.symbols(), code.symbols().reversed()] {
    for start in 0..way.size {
      if in_travel_order(way[start..] + way[..start], has_signs) == wanted { return true }
    }
  }

  false
}

// Numbers the crossings afresh. Without signs, they're all written as positive.
fn in_travel_order(symbols: [Symbol], has_signs: Bool) -> List<Symbol> {
  var numbers = Map<Int, Int>(), renumbered = List<Symbol>()
  for symbol in symbols {
    number: Int = numbers.get_or_insert(symbol.number, numbers.size + 1)
    renumbered.push(Symbol { ..symbol, number, is_positive: symbol.is_positive or not has_signs })
  }

  renumbered
}
