import ../geometry/sheet { Point }
import ../geometry/spline

test "a poke between two crossings that disagree isn't born as a clasp" {
  straight = [(300, 330), (400, 330), (500, 330), (600, 330)]
  wavy = [(550, 400), (469, 333), (457, 327), (445, 334), (433, 327), (421, 333), (350, 400)]
  curve = Curve(spline.spans_through((straight[..] + wavy).map(((x, y)) => Point(x, y))))
  [first, _, _, last] = meetings.find(curve) else panic("there should be four")
  var before = Crossings()
  before.add(Crossing { number: 1, meeting: first, is_first_over: true })
  before.add(Crossing { number: 3, meeting: last, is_first_over: false })

  after = carry_over(before, curve, Pull { parameter: 7.0, span_count: 11, goes_over: true }).all
  expect after.map(it => (it.number, it.is_first_over)).sorted()
    == [(1, true), (2, true), (3, false), (4, true)]
}
