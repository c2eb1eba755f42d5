// Routes for the tests: every one of a size, or a random one.
import random
import ../knot/gauss { Symbol }
import ../knot/route { Route }

// Every way to pair off the passes of so many crossings, as each one's partner.
pub fn pairings(crossings: Int) -> List<List<Int>> {
  var all: List<List<Int>> = [List.filled(2 * crossings, -1)]
  for _ in 0..crossings {
    var longer = List<List<Int>>()
    for partners in all {
      first = partners.find(-1) else panic("two passes are left")
      for second in first + 1..partners.size {
        if partners[second] != -1 { continue }
        var paired = partners
        (paired[first], paired[second]) = (second, first)
        longer.push(paired)
      }
    }

    all = longer
  }

  all
}

// Tries every choice of signs. Each crossing is passed over first.
pub fn routes_with(partners: [Int]) -> List<Route> {
  firsts = List.filled_by(partners.size, i => Int(i)).filter(pass => pass < partners[pass])
  List
    .filled_by(1 << firsts.size, signs => {
      Route.of(List.filled_by(partners.size, pass => {
        index = firsts.count(first => first < min(Int(pass), partners[pass]))
        is_positive = (signs >> index) & 1 == 1
        Symbol { number: index + 1, is_over: pass < partners[pass], is_positive }
      }))
    })
    .filter_map(route => route)
}

// Grows a curve a crossing at a time. Smoothing any crossing of a curve in the way that keeps it in
// one piece leaves a smaller curve, so by doing the reverse this can make every one. `kinks` is the
// share of the steps that only add a kink.
pub fn random_route(seed: Int, crossings: Int, kinks: F64 = 0.1) -> Route {
  var generator = random.new(seed), route = Route.of([]) else panic("a loop is a curve")
  while route.crossing_count() < crossings {
    var from = generator.between(0, route.symbols.size), to = from
    if route.crossing_count() > 0 and not generator.chance(kinks) {
      faces = route.faces()
      [a, b] = generator.sample(faces[generator.below(faces.size)], 2) else continue
      (from, to) = (min(a.edge, b.edge), max(a.edge, b.edge))
    }

    (is_over, is_positive) = (generator.chance(0.5), generator.chance(0.5))
    added = Symbol { number: route.crossing_count() + 1, is_over, is_positive }
    route = Route.of(pinched(route.symbols, from, to, added)) else continue
  }

  route
}

// Joins two edges at a new crossing, which reverses the strand between them.
fn pinched(symbols: [Symbol], from: Int, to: Int, added: Symbol) -> List<Symbol> {
  between = symbols[from..to]
  turned = symbols.map(symbol => {
    is_one_way = between.count(other => other.number == symbol.number) == 1
    Symbol { ..symbol, is_positive: symbol.is_positive != is_one_way }
  })

  again = Symbol { ..added, is_over: not added.is_over }
  turned[..from] + [added] + turned[from..to].reversed() + [again] + turned[to..]
}
