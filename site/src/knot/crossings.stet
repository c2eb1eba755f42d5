import ../geometry/curve { Curve, Place }
import ../geometry/meetings { Meeting }

// A meeting of two strands, with a name and a choice of which one lies on top.
pub data Crossing { key number: Int, meeting: Meeting, is_first_over: Bool }

pub fn Crossing.over(self) -> Place {
  if @is_first_over { @meeting.first } else { @meeting.second }
}

pub fn Crossing.under(self) -> Place {
  if @is_first_over { @meeting.second } else { @meeting.first }
}

// A crossing is positive, or right-handed, if someone on the upper strand sees the lower one run
// from right to left. The sign is never stored, so it can't disagree with the picture.
pub fn Crossing.is_positive(self) -> Bool { @is_first_over == (@meeting.sine < 0.0) }

pub fn Crossing.with_sign(number: Int, meeting: Meeting, is_positive: Bool) -> Crossing {
  claim result.is_positive() == is_positive

  Crossing { number, meeting, is_first_over: is_positive == (meeting.sine < 0.0) }
}

pub type Crossings { pub readonly all: List<Crossing> }
  // No two crossings share a number.
  claim every later in 0..@all.size {
    every earlier in 0..later { @all[earlier].number != @all[later].number }
  }

pub fn Crossings.new() -> Crossings { Crossings { all: [] } }

pub spec fn Crossings.meetings(self) -> [Meeting] { @all.map(crossing => crossing.meeting) }

pub spec fn Crossings.are_those_of(self, curve: Curve) -> Bool {
  is_permutation(@meetings(), meetings.find(curve))
}

pub fn Crossings.has(self, number: Int) -> Bool { @all.any(crossing => crossing.number == number) }

pub fn Crossings.add(edit self, crossing: Crossing) {
  proved require not @has(crossing.number)
  claim identical(@all, old @all + [crossing])

  @all.push(crossing)
}

// The same crossings, with their distances along the rope measured in another way.
pub fn Crossings.remeasured(self, new_distance: fn(Place) -> F64) -> Crossings {
  var all = Crossings()
  for crossing in @all {
    var moved = crossing
    moved.meeting.first.along = new_distance(crossing.meeting.first)
    moved.meeting.second.along = new_distance(crossing.meeting.second)
    all.add(moved)
  }

  all
}

// Puts the other strand on top at one crossing.
pub fn Crossings.flip(edit self, number: Int) {
  claim @all.size == old @all.size
  claim identical(@meetings(), old @meetings())
  claim every i, before in old @all {
    if before.number == number {
      identical(@all[i], Crossing { ..before, is_first_over: not before.is_first_over })
    } else {
      identical(@all[i], before)
    }
  }

  index = @all.find_where(crossing => crossing.number == number) else return
  @all[index].is_first_over = not @all[index].is_first_over
}

pub fn Crossings.writhe(self) -> Int {
  claim result == @all.count(c => c.is_positive()) - @all.count(c => not c.is_positive())

  @all.sum(crossing => if crossing.is_positive() { 1 } else { -1 })
}
