// A code that someone gave, once it's known to be that of a curve.
import ./gauss { Symbol }
import ./route { Route }
import ./written { Unreadable, Written }

pub const most_crossings = 40

// A bad code gets the first of these that applies.
pub type Refusal =
  | unreadable(Unreadable)
  | too_many(crossings: Int)
  | disagreement(Fault)
  | impossible

pub type Fault =
  | wrong_passes(crossing: Int)
  | two_signs(crossing: Int)
  | stray_number(number: Int, highest: Int)
  | repeated_number(number: Int)
  | stray_edge(edge: Int, highest: Int)
  | wrong_ends(edge: Int)
  | several_loops
  | out_of_order(edge: Int, next: Int)

pub type Given { pub readonly written: Written, pub readonly route: Route }

pub fn read(text: Str) -> Given fails Refusal {
  code = written.parse(text) catch fault { fail Refusal.unreadable(fault) }
  crossings = match code {
    :gauss(symbols) => Set.of(symbols.map(symbol => symbol.number)).size
    :dowker(evens) => evens.size
    :planar(entries) => entries.size
  }

  if crossings > most_crossings { fail Refusal.too_many(crossings) }
  found = route_of(code) catch fault { fail Refusal.disagreement(fault) }
  Given { written: code, route: found else fail Refusal.impossible }
}

fn route_of(code: Written) -> Route? fails Fault {
  match code {
    :gauss(symbols) => gauss_route(symbols)
    :dowker(evens) => dowker_route(evens)
    :planar(entries) => planar_route(entries)
  }
}

fn gauss_route(symbols: [Symbol]) -> Route? fails Fault {
  for symbol in symbols {
    passes = symbols.filter(other => other.number == symbol.number)
    if passes.size != 2 or passes[0].is_over == passes[1].is_over {
      fail Fault.wrong_passes(symbol.number)
    }

    if passes[0].is_positive != passes[1].is_positive { fail Fault.two_signs(symbol.number) }
  }

  Route.of(symbols)
}

fn dowker_route(evens: [Int]) -> Route? fails Fault {
  count = 2 * evens.size
  var partners = List.filled(count, -1), overpasses = List.filled(count, false)
  for index, number in evens {
    if number == 0 or number % 2 != 0 or not (-count <= number <= count) {
      fail Fault.stray_number(number, count)
    }

    (odd, even) = (2 * index, number.abs() - 1)
    if partners[even] != -1 { fail Fault.repeated_number(number.abs()) }
    (partners[odd], partners[even]) = (even, odd)
    overpasses[if number < 0 { even } else { odd }] = true
  }

  Route.with_signs_chosen(partners, overpasses)
}

fn planar_route(entries: [[Int; 4]]) -> Route? fails Fault {
  count = 2 * entries.size
  ends = entries.flat_map(edges => edges)
  if ends.first_where(edge => not (1 <= edge <= count)) is some(edge) {
    fail Fault.stray_edge(edge, count)
  }

  for edge in ends {
    if ends.count(other => other == edge) != 2 { fail Fault.wrong_ends(edge) }
  }

  if not is_one_loop(entries) { fail Fault.several_loops }

  // Each pass is listed with the edge that leads to it, and for now is numbered by its entry.
  var symbols = List<(Int, Symbol)>()
  for number, [under_in, right, under_out, left] in entries {
    if under_out != under_in % count + 1 { fail Fault.out_of_order(under_in, under_out) }

    // With only two edges, each follows the other, but the strands can't both arrive by one.
    is_positive = right == left % count + 1 and left != under_in
    (over_in, over_out) = if is_positive { (left, right) } else { (right, left) }
    if over_out != over_in % count + 1 { fail Fault.out_of_order(over_in, over_out) }
    symbols.push((under_in, Symbol { number, is_over: false, is_positive }))
    symbols.push((over_in, Symbol { number, is_over: true, is_positive }))
  }

  Route.of(gauss.renumbered(symbols.sorted_by(((edge, _)) => edge).map(((_, symbol)) => symbol)))
}

// Whether going straight on at each crossing leads from edge 1 to all the others.
fn is_one_loop(entries: [[Int; 4]]) -> Bool {
  var strands = entries.flat_map(([a, b, c, d]) => [(a, c), (b, d)]), edge = 1
  while strands.find_where(((a, b)) => a == edge or b == edge) is some(index) {
    (a, b) = strands.swap_remove(index)
    edge = if a == edge { b } else { a }
  }

  strands.is_empty()
}
