// Carries crossings over from one curve to another that's nearly the same.
import ../geometry/curve { Curve, gap }
import ../geometry/meetings { Meeting }
import ../knot/crossings { Crossing, Crossings }

// Between the two curves, a crossing drifts by less than this.
const reach = 80.0

// Where the curve is being pulled, as a parameter out of `span_count`, and what that part of it
// does when it comes to another.
pub data Pull { parameter: F64, span_count: Int, goes_over: Bool }

// A crossing that carries on keeps its number and its sign, and so the same strand stays on top.
pub fn carry_over(before: Crossings, curve: Curve, pull: Pull) -> Crossings {
  claim result.are_those_of(curve)
  claim every earlier in before.all {
    every later in result.all {
      if later.number == earlier.number { later.is_positive() == earlier.is_positive() }
    }
  }

  found = meetings.find(curve)
  var after = Crossings(), fresh = List.filled_by(found.size, index => Int(index))
  prove identical(picked(found, fresh), found)
  for (_, from, to) in candidates(before, found, curve.length) {
    invariant every index in fresh { 0 <= index < found.size }
    invariant is_permutation(after.meetings() + picked(found, fresh), found)

    crossing = before.all[from]
    if after.has(crossing.number) { continue }
    position = fresh.find(to) else continue
    spec waiting = picked(found, fresh)
    fresh.remove(position)
    prove identical(picked(found, fresh), waiting.without(position))
    after.add(Crossing.with_sign(crossing.number, found[to], crossing.is_positive()))
  }

  spec carried = after.meetings()
  for done, index in fresh {
    invariant identical(after.meetings(), carried + picked(found, fresh)[..done])

    meeting = found[index]

    // A poke's two crossings have to agree, even if each has an older one nearer to it.
    is_first_over = as_next_door(after.all[after.all.size - done..], meeting, curve.length)
      else as_next_door(after.all, meeting, curve.length)
      else as_pulled(meeting, pull)
    after.add(Crossing { number: unused_number(before, after), meeting, is_first_over })
  }

  after
}

spec fn picked(found: [Meeting], indexes: [Int]) -> [Meeting] {
  require every index in indexes { 0 <= index < found.size }

  indexes.map(index => found[index])
}

// Each crossing and meeting that could be the same, by their indexes, with the likeliest first.
fn candidates(before: Crossings, found: [Meeting], lap: F64) -> List<(F64, Int, Int)> {
  var pairs = List<(F64, Int, Int)>()
  for from, crossing in before.all {
    for to, meeting in found {
      on_sheet = crossing.meeting.spot().distance(meeting.spot())
      if on_sheet >= reach { continue }
      moved = Crossing.with_sign(crossing.number, meeting, crossing.is_positive())
      drift = on_sheet + along_both_strands(crossing, moved.over().along, moved.under().along, lap)
      if drift < reach { pairs.push((drift, from, to)) }
    }
  }

  pairs.sorted_by(pair => pair.0)
}

fn along_both_strands(crossing: Crossing, over: F64, under: F64, lap: F64) -> F64 {
  gap(crossing.over().along, over, lap) + gap(crossing.under().along, under, lap)
}

// If the same two strands cross close by, the one that's on top there is on top here too.
fn as_next_door(crossings: [Crossing], meeting: Meeting, lap: F64) -> Bool? {
  var nearest = reach / 2.0, is_first_over: Bool? = none
  for crossing in crossings {
    if_over = along_both_strands(crossing, meeting.first.along, meeting.second.along, lap)
    if_under = along_both_strands(crossing, meeting.second.along, meeting.first.along, lap)
    if min(if_over, if_under) < nearest {
      nearest = min(if_over, if_under)
      is_first_over = if_over < if_under
    }
  }

  is_first_over
}

fn as_pulled(meeting: Meeting, pull: Pull) -> Bool {
  to_first = gap(meeting.first.parameter, pull.parameter, F64(pull.span_count))
  to_second = gap(meeting.second.parameter, pull.parameter, F64(pull.span_count))
  (to_first < to_second) == pull.goes_over
}

fn unused_number(before: Crossings, after: Crossings) -> Int {
  claim not before.has(result) and not after.has(result)
  claim result >= 1 and every lower in 1..result { before.has(lower) or after.has(lower) }

  var number = 1
  while before.has(number) or after.has(number) { number += 1 }
  number
}
