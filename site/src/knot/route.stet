// The way that a closed curve runs through its crossings, known from a code and not from a picture.
import ./gauss { Symbol }

// Passes are counted from 0. `partners` has the other pass through each one's crossing.
pub type Route { pub readonly symbols: List<Symbol>, pub readonly partners: List<Int> }

// Returns none if no closed curve on a flat sheet has this code, which has each crossing twice.
pub fn Route.of(take symbols: List<Symbol>) -> Route? {
  claim if result is some(route) { route.symbols == symbols }

  partners = List.filled_by(symbols.size, own => {
    others =
      List.filled_by(symbols.size, i => i != own and symbols[i].number == symbols[own].number)
    Int(others.find(true) else panic("each crossing has two passes"))
  })

  // By Euler's formula, a curve with n crossings cuts a flat sheet into n + 2 faces. A code with
  // fewer needs a surface with handles.
  route = Route { symbols, partners }
  if symbols.is_empty() or route.faces().size == route.crossing_count() + 2 { route } else { none }
}

pub fn Route.crossing_count(self) -> Int { @symbols.size / 2 }

// The first pass through each crossing, in travel order.
pub fn first_passes(partners: [Int]) -> List<Int> {
  List.filled_by(partners.size, pass => Int(pass)).filter(pass => pass < partners[pass])
}

// One side of an edge, which is on the right of someone who walks it this way. Each edge has the
// index of the pass that it leads to.
pub data Side { edge: Int, is_forward: Bool }

// Each face has its sides in the order that they're walked.
pub fn Route.faces(self) -> List<List<Side>> {
  var faces = List<List<Side>>(), walked = Set<Side>()
  for edge in 0..@symbols.size {
    for is_forward in [true, false] {
      var side = Side { edge, is_forward }, face = List<Side>()
      while not walked.has(side) {
        walked.add(side)
        face.push(side)
        side = @after_right_turn(side)
      }

      if not face.is_empty() { faces.push(face) }
    }
  }

  faces
}

fn Route.after_right_turn(self, side: Side) -> Side {
  count = @symbols.size
  pass = if side.is_forward { side.edge } else { (side.edge + count - 1) % count }

  // By the right-hand rule, the other strand runs to the left of an overpass that's positive.
  runs_right = @symbols[pass].is_over != @symbols[pass].is_positive
  is_forward = runs_right == side.is_forward
  Side { edge: (@partners[pass] + if is_forward { 1 } else { 0 }) % count, is_forward }
}

// The route of a code that has no signs, or none if no choice of them gives one. The first crossing
// of each part of a sum is made positive, and crossings are numbered in travel order.
pub fn Route.with_signs_chosen(partners: [Int], overpasses: [Bool]) -> Route? {
  firsts = first_passes(partners)

  // Whether the second strand runs to the right of the first, at each crossing's first pass.
  var runs_right = Map<Int, Bool>()
  for first in firsts {
    if runs_right.has(first) { continue }
    runs_right[first] = not overpasses[first]
    var waiting: List<Int> = [first]
    while waiting.pop() is some(known) {
      for other in firsts {
        if runs_right.has(other) or not are_interlaced(partners, known, other) { continue }

        // This is Rosenstiehl's rule, which every curve on a flat sheet obeys. It leaves no choice
        // here, so if the signs that it gives won't do, none will.
        shared = firsts.count(third => {
          are_interlaced(partners, third, known) and are_interlaced(partners, third, other)
        })

        runs_right[other] = runs_right[known] == ((shared + known + other) % 2 == 1)
        waiting.push(other)
      }
    }
  }

  symbols = List.filled_by(partners.size, pass => {
    first = min(Int(pass), partners[pass])
    is_positive = overpasses[first] != runs_right[first]
    Symbol { number: first, is_over: overpasses[pass], is_positive }
  })

  Route.of(gauss.renumbered(symbols))
}

// A traveler meets these two crossings by turns. Each is named by its first pass.
fn are_interlaced(partners: [Int], a: Int, b: Int) -> Bool {
  a < b < partners[a] < partners[b] or b < a < partners[b] < partners[a]
}
