// A closed curve as a chain of beads joined by straight links. The two passes through a crossing
// share a bead, so the chain keeps its code for as long as no bead crosses a link.
import ../geometry/vector { Vector }
import ../knot/gauss
import ../knot/route { Route, Side }

// The crossings' beads come first. `edges` has the beads that lead to each pass, beginning with the
// crossing before it.
pub data Chain { beads: List<Vector>, edges: List<List<Int>> }

// With fewer, a kink's face couldn't be cut into triangles.
const first_links = 4

// The faces that could be the outside. Those that have the rest least deep inside them come first,
// since they give the most room.
pub fn outsides(route: Route) -> List<List<Side>> {
  faces = route.faces()
  ranked = faces.map(face => (nesting(faces, face), face))
  ranked.sorted_by(((depth, face)) => (depth, -face.size)).map(((_, face)) => face)
}

// How many strands lie between each side of an edge and the outside, squared and added up.
fn nesting(faces: [List<Side>], outside: [Side]) -> Int {
  var reached = Set.of(outside.map(side => side.edge)), left = faces.filter(face => face != outside)
  var depth = 1, total = 0
  while not left.is_empty() {
    layer = left.filter(face => face.any(side => reached.has(side.edge)))
    left.retain(face => not layer.has(face))
    for side in layer.flat_map(face => face) {
      reached.add(side.edge)
      total += depth * depth
    }

    depth += 1
  }

  total
}

// A chain with the right crossings, though it may be very cramped. By Tutte's theorem, no links
// cross if the faces are cut into triangles, the outside is pinned to a circle, and every other
// bead is at the average of its neighbors.
pub fn Chain.new(route: Route, outside: [Side]) -> Chain {
  edges = numbered_beads(route)
  count = route.crossing_count() * (2 * first_links - 1)
  var neighbors = List.filled(count, List<Int>())
  walk = edges.flat_map(edge => edge)
  for index, bead in walk { join(edit neighbors, bead, walk[(index + 1) % walk.size]) }

  // A face may touch a crossing twice, so its corners are cut off before the rest gets a hub.
  for face in route.faces() {
    (ring, hub) = (beads_round(face, edges), neighbors.size)
    neighbors.push([])
    for index, bead in ring {
      join(edit neighbors, bead, ring[(index + 1) % ring.size])
      if face != outside { join(edit neighbors, bead, hub) }
    }
  }

  // A walker who keeps the outside on the right goes counterclockwise.
  var beads = List.filled(neighbors.size, Vector(0.0, 0.0))
  rim = beads_round(outside, edges)
  for index, bead in rim {
    beads[bead] = heading(-F64(index) / F64(rim.size)).times(F64(count).sqrt())
    neighbors[bead].clear()
  }

  settle(edit beads, neighbors)
  Chain { beads: beads[..count], edges }
}

// The `edges` of a new chain. The crossings' beads are in travel order, and the others follow.
fn numbered_beads(route: Route) -> List<List<Int>> {
  passes = gauss.renumbered(route.symbols)
  List.filled_by(passes.size, edge => {
    crossing = passes[(edge + passes.size - 1) % passes.size].number - 1
    first_bead = route.crossing_count() + edge * (first_links - 1)
    [crossing] + List.filled_by(first_links - 1, i => first_bead + i)
  })
}

fn beads_round(face: [Side], edges: [List<Int>]) -> List<Int> {
  face.flat_map(side => {
    between: List<Int> = edges[side.edge][1..]
    if side.is_forward { between } else { between.reversed() }
  })
}

fn join(edit neighbors: [List<Int>], a: Int, b: Int) {
  if neighbors[a].has(b) { return }
  neighbors[a].push(b)
  neighbors[b].push(a)
}

// Moves each bead that has neighbors to their average. Overshooting gets there sooner.
fn settle(edit beads: [Vector], neighbors: [List<Int>]) {
  for _ in 0..1000 {
    for bead, around in neighbors {
      if around.is_empty() { continue }
      var sum = Vector(0.0, 0.0)
      for other in around { sum = sum.plus(beads[other]) }
      beads[bead] = beads[bead].toward(sum.times(1.0 / F64(around.size)), 1.8)
    }
  }
}

// The direction that's about this share of a turn clockwise from east. It doubles a small angle six
// times, since browsers round a sine differently.
pub fn heading(turns: F64) -> Vector {
  var direction = Vector(1.0, turns * 6.283185307179586 / 64.0).unit()
  for _ in 0..6 {
    (x, y) = (direction.x, direction.y)
    direction = Vector(x * x - y * y, 2.0 * x * y)
  }

  direction
}

pub fn Chain.crossing_count(self) -> Int { @edges.size / 2 }

// The beads in travel order, with each crossing twice.
pub fn Chain.walk(self) -> List<Int> { @edges.flat_map(edge => edge) }

// An edge's beads, with the crossings at both of its ends.
pub fn Chain.path(self, edge: Int) -> List<Int> {
  @edges[edge] + [@edges[(edge + 1) % @edges.size][0]]
}

fn Chain.links(self, edge: Int) -> List<Vector> {
  path = @path(edge)
  List.filled_by(path.size - 1, i => @beads[path[i + 1]].minus(@beads[path[i]]))
}

// Adds beads to each edge that's long or turns far, without changing its shape.
pub fn Chain.add_beads(edit self, link_length: F64) {
  for edge in 0..@edges.size {
    links = @links(edge)
    turns = List.filled_by(links.size - 1, i => links[i].unit().distance(links[i + 1].unit()))
    wanted = max(links.sum(link => link.length()) / link_length, 2.0 * turns.sum()).round()
    while F64(@edges[edge].size) < wanted { @halve_longest_link(edge) }
  }
}

fn Chain.halve_longest_link(edit self, edge: Int) {
  links = @links(edge)
  longest = List.filled_by(links.size, i => Int(i)).max_by(i => links[i].length())
    else panic("an edge has links")
  @beads.push(@beads[@edges[edge][longest]].plus(links[longest].times(0.5)))
  @edges[edge].insert(longest + 1, @beads.size - 1)
}
