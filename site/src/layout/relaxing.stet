// Lets a chain spring into a smooth and roomy shape, without any bead crossing a link. Lengths have
// their own unit here, and the shape is scaled to the sheet afterward. The numbers were tuned on
// random codes, so after changing one, run the search that README.md gives.
import ../geometry/vector { Vector }
import ./chain { Chain }

// Strands push each other away within this distance, and crossings within the second.
const reach = 4.0
const crossing_reach = 7.0

const tension = 2.0
const stiffness = 130.0
const squareness = 200.0
const crossing_push = 4.0
const momentum = 0.97
const link_length = 2.7

// The list of what's near allows for this much motion, so it needn't be made at every step.
const slack = 1.0

// A chain with few beads unfolds sooner, so more are added along the way. This returns none if
// the chain was too cramped for the arithmetic to tell its beads apart.
export fn relaxed(take chain: Chain) -> Chain? {
  for round, steps in [200, 200, 400] {
    if round > 0 { chain.add_beads(link_length) }
    run(edit chain, steps)
    if not chain.beads.all(bead => bead.length().is_finite()) { return none }
  }

  chain
}

// The force on a bead. `weight` is how fast that changes as it moves, which says how far it should
// go. `room` is the distance to the nearest thing that it, or one of its links, mustn't cross.
data Load { x: F64 = 0.0, y: F64 = 0.0, weight: F64 = 0.0, room: F64 = reach }

fn Load.add(edit self, direction: Vector, force: F64, weight: F64) {
  @x += direction.x * force
  @y += direction.y * force
  @weight += weight
}

// A bead, and the ends of a link that it's not on.
data Pair { bead: Int, from: Int, to: Int }

// A bead, and two that are linked to it.
data Joint { before: Int, bead: Int, after: Int }

fn run(edit chain: Chain, steps: Int) {
  walk = chain.walk()
  paths = List.filled_by(chain.edges.size, edge => chain.path(edge))
  bends = bends_of(walk)
  corners = corners_of(bends, chain.crossing_count())
  var speeds = List.filled(chain.beads.size, Vector(0.0, 0.0)), pairs = List<Pair>(), drift = slack
  for _ in 0..steps {
    if drift >= slack { (pairs, drift) = (near_pairs(chain.beads, bends), 0.0) }
    var loads = List.filled(chain.beads.size, Load {})
    for pair in pairs { repel(edit loads, chain.beads, pair) }
    for bend in bends { straighten(edit loads, chain.beads, bend) }
    for corner in corners { square(edit loads, chain.beads, corner) }
    for path in paths { tighten(edit loads, chain.beads, path) }
    spread(edit loads, chain.beads[..chain.crossing_count()])
    drift += 2.0 * advance(edit chain.beads, edit speeds, loads)
  }
}

// Returns the farthest that any bead went.
fn advance(edit beads: [Vector], edit speeds: [Vector], loads: [Load]) -> F64 {
  var farthest = 0.0
  for bead, load in loads {
    wanted = speeds[bead].times(momentum).plus(Vector(load.x, load.y).times(1.0 / load.weight))

    // If each goes only a third of the way, a bead and a link never meet.
    length = min(wanted.length(), load.room / 3.0)
    speeds[bead] = wanted.unit(fade_below: 1e-30).times(length)
    beads[bead] = beads[bead].plus(speeds[bead])
    farthest = max(farthest, length)
  }

  farthest
}

fn bends_of(walk: [Int]) -> List<Joint> {
  List.filled_by(walk.size, i => {
    Joint {
      before: walk[(i + walk.size - 1) % walk.size],
      bead: walk[i],
      after: walk[(i + 1) % walk.size],
    }
  })
}

// The four corners of each crossing.
fn corners_of(bends: [Joint], crossing_count: Int) -> List<Joint> {
  var corners = List<Joint>()
  for bead in 0..crossing_count {
    [first, second] = bends.filter(bend => bend.bead == bead) else panic("it has two passes")
    for before in [first.before, first.after] {
      for after in [second.before, second.after] { corners.push(Joint { before, bead, after }) }
    }
  }

  corners
}

fn near_pairs(beads: [Vector], bends: [Joint]) -> List<Pair> {
  var pairs = List<Pair>()
  for bend in bends {
    (from, to) = (bend.bead, bend.after)
    middle = beads[from].toward(beads[to], 0.5)
    limit = reach + slack + middle.distance(beads[to])
    for bead, spot in beads {
      (across, down) = (spot.x - middle.x, spot.y - middle.y)
      if across * across + down * down < limit * limit and bead != from and bead != to {
        pairs.push(Pair { bead, from, to })
      }
    }
  }

  pairs
}

// This grows without limit as a bead nears a link, and fades to nothing at `reach`.
fn repel(edit loads: [Load], beads: [Vector], pair: Pair) {
  (offset, link) =
    (beads[pair.bead].minus(beads[pair.from]), beads[pair.to].minus(beads[pair.from]))
  share = (offset.dot(link) / link.dot(link)).clamp(0.0, 1.0)
  away = offset.minus(link.times(share))
  squared = away.dot(away)
  if squared >= reach * reach { return }
  distance = squared.sqrt()
  force = (reach * reach / (squared * distance) - 1.0 / reach) / distance
  weight = 3.0 * reach * reach / (squared * squared)
  loads[pair.bead].add(away, force, weight)
  loads[pair.from].add(away, force * (share - 1.0), weight * (1.0 - share))
  loads[pair.to].add(away, -force * share, weight * share)
  loads[pair.bead].room = min(loads[pair.bead].room, distance)
  loads[pair.from].room = min(loads[pair.from].room, distance)
  loads[pair.to].room = min(loads[pair.to].room, distance)
}

fn spread(edit loads: [Load], crossings: [Vector]) {
  for later, spot in crossings {
    for earlier, other in crossings[..later] {
      distance = spot.distance(other)
      if distance >= crossing_reach { continue }
      force = crossing_push * (crossing_reach - distance) / distance
      loads[later].add(spot.minus(other), force, crossing_push)
      loads[earlier].add(spot.minus(other), -force, crossing_push)
    }
  }
}

// The links of an edge pull in proportion to their lengths, which evens them out.
fn tighten(edit loads: [Load], beads: [Vector], path: [Int]) {
  var length = 0.0
  for i in 1..path.size { length += beads[path[i]].distance(beads[path[i - 1]]) }
  pull = tension * F64(path.size - 1) / length
  for i in 1..path.size {
    link = beads[path[i]].minus(beads[path[i - 1]])
    loads[path[i - 1]].add(link, pull, pull)
    loads[path[i]].add(link, -pull, pull)
  }
}

// The directions and lengths of a joint's two links, going out from its bead.
data Arms { back: Vector, ahead: Vector, back_length: F64, ahead_length: F64 }

fn Arms.new(beads: [Vector], joint: Joint) -> Arms {
  back = beads[joint.before].minus(beads[joint.bead])
  ahead = beads[joint.after].minus(beads[joint.bead])
  (back_length, ahead_length) = (back.length(), ahead.length())
  Arms {
    back: back.times(1.0 / back_length),
    ahead: ahead.times(1.0 / ahead_length),
    back_length,
    ahead_length,
  }
}

fn straighten(edit loads: [Load], beads: [Vector], bend: Joint) {
  arms = Arms(beads, bend)
  length = arms.back_length + arms.ahead_length
  strength = stiffness / length
  open_out(edit loads, bend, arms, strength, strength)

  // A bend also eases by taking up more rope, which makes a loop round.
  stretch = strength * (1.0 + arms.back.dot(arms.ahead)) / length
  loads[bend.before].add(arms.back, stretch, 0.0)
  loads[bend.after].add(arms.ahead, stretch, 0.0)
  loads[bend.bead].add(arms.back.plus(arms.ahead), -stretch, 0.0)
}

// Forcing a right angle would put a wiggle in each strand, so this only opens a corner that's
// sharp.
fn square(edit loads: [Load], beads: [Vector], corner: Joint) {
  arms = Arms(beads, corner)
  strength = squareness / (arms.back_length + arms.ahead_length)
  excess = max(arms.back.dot(arms.ahead) - 0.3, 0.0)
  open_out(edit loads, corner, arms, 2.0 * strength * excess, strength)
}

// Turns a joint's two links away from each other.
fn open_out(edit loads: [Load], joint: Joint, arms: Arms, torque: F64, strength: F64) {
  (back_lever, ahead_lever) = (1.0 / arms.back_length, 1.0 / arms.ahead_length)
  cosine = arms.back.dot(arms.ahead)
  back_turn = arms.back.times(cosine).minus(arms.ahead).times(back_lever)
  ahead_turn = arms.ahead.times(cosine).minus(arms.back).times(ahead_lever)
  weight = strength * (back_lever + ahead_lever)
  loads[joint.before].add(back_turn, torque, weight * back_lever)
  loads[joint.after].add(ahead_turn, torque, weight * ahead_lever)
  loads[joint.bead].add(back_turn.plus(ahead_turn), -torque, weight * (back_lever + ahead_lever))
}
