// The signed Gauss code, which is what a traveler meets in one lap of the curve. The other codes
// and the invariants are all worked out from it.
import fields
import ./crossings { Crossing, Crossings }

// One trip through a crossing, at a distance `along` the curve.
pub data Pass { number: Int, is_over: Bool, is_positive: Bool, along: F64 }

pub type Code { pub readonly passes: List<Pass> }
  claim every pass in @passes { is_once_over_and_once_under(@passes, pass.number) }

spec fn is_once_over_and_once_under(passes: [Pass], number: Int) -> Bool {
  passes.count(pass => pass.number == number and pass.is_over) == 1
    and passes.count(pass => pass.number == number and not pass.is_over) == 1
}

pub fn Code.new(crossings: Crossings) -> Code {
  // The code has each crossing's two passes, and nothing else, in travel order.
  claim every crossing in crossings.all {
    is_once_over_and_once_under(result.passes, crossing.number)
  }

  claim is_permutation(result.passes, crossings.all.flat_map(passes_through))
  claim every i in 1..result.passes.size {
    not (result.passes[i].along < result.passes[i - 1].along)
  }

  var passes = List<Pass>()
  for index, crossing in crossings.all {
    invariant identical(passes, crossings.all[..index].flat_map(passes_through))

    // The rule holds for each crossing so far. The next has a new number, so it disturbs no count.
    invariant every done in crossings.all[..index] {
      is_once_over_and_once_under(passes, done.number)
    }

    invariant every pass in passes {
      any done in crossings.all[..index] { done.number == pass.number }
    }

    prove every pass in passes { pass.number != crossing.number }
    passes.append(passes_through(crossing))
  }

  Code { passes: passes.sorted_by(pass => pass.along) }
}

fn passes_through(crossing: Crossing) -> List<Pass> {
  (number, is_positive) = (crossing.number, crossing.is_positive())
  [
    Pass { number, is_over: true, is_positive, along: crossing.over().along },
    Pass { number, is_over: false, is_positive, along: crossing.under().along },
  ]
}

// A crossing as the code sees it. `over` and `under` are the indexes of its two passes.
pub data Visits { key number: Int, is_positive: Bool, over: Int, under: Int }
pub Visits is fields.Fields

spec fn Visits.is_at(self, passes: [Pass]) -> Bool {
  0 <= @over < passes.size
    and passes[@over].number == @number
    and 0 <= @under < passes.size
    and passes[@under].number == @number
}

pub spec fn Visits.matches(self, passes: [Pass]) -> Bool {
  @is_at(passes) and passes[@over].is_over and not passes[@under].is_over
}

// Lists the crossings in the order that a traveler first reaches them.
pub fn Code.visits(self) -> List<Visits> {
  claim every visits in result { visits.matches(@passes) }
  claim every pass in @passes {
    any visits in result { visits.number == pass.number }
  }

  var found = Map<Int, Visits>()
  for index, pass in @passes {
    invariant every done in @passes[..index] { found.has(done.number) }
    invariant every number, visits in found {
      visits.number == number and visits.is_at(@passes) and every done in @passes[..index] {
        if done.number == number {
          @passes[if done.is_over { visits.over } else { visits.under }].is_over == done.is_over
        }
      }
    }

    first = Visits { number: pass.number, is_positive: pass.is_positive, over: index, under: index }
    edit visits = found.get_or_insert(pass.number, first)
    if pass.is_over { visits.over = index } else { visits.under = index }
  }

  found.values()
}

// Such as "O3+", for a pass over crossing 3, which is positive.
pub fn Pass.text(self) -> Text {
  level = if @is_over { "O" } else { "U" }
  sign = if @is_positive { "+" } else { "-" }
  "{level}{@number}{sign}"
}

pub fn Code.text(self) -> Text { @passes.map(pass => pass.text()).join(" ") }

// A pass as it's written, which doesn't say where on a curve it is.
pub data Symbol { number: Int, is_over: Bool, is_positive: Bool }

pub fn Code.symbols(self) -> List<Symbol> {
  claim result.size == @passes.size
  claim every i, pass in @passes {
    result[i].number == pass.number
      and result[i].is_over == pass.is_over
      and result[i].is_positive == pass.is_positive
  }

  @passes.map(it => Symbol { number: it.number, is_over: it.is_over, is_positive: it.is_positive })
}

// The same passes, with their crossings numbered from 1 in the order that a traveler first reaches
// them.
pub fn renumbered(symbols: [Symbol]) -> List<Symbol> {
  var numbers = Map<Int, Int>(), passes = List<Symbol>()
  for symbol in symbols {
    number: Int = numbers.get_or_insert(symbol.number, numbers.size + 1)
    passes.push(Symbol { ..symbol, number })
  }

  passes
}
