// Where a car can drive to from an entrance, and then get out again.
import graph { Graph }
import ./drawing { Aisle }
import ./entrance { Entrance }
import ./fill { Stretch }
import ./geometry { Axis }
import ./roads { Move, Node, Roads }
import ./row { Space }
import ./shape { Shape }
import ./site { Site }
import ./standards { foot }

// `is_served` has an entry for each node of the lot's `Roads`, and `first_nodes` is theirs.
pub type Traffic { first_nodes: List<Int>, is_served: List<Bool> }

pub fn Traffic.new(aisles: [Aisle], site: Site) -> Traffic {
  roads = Roads(aisles, site)
  (nodes, street) = (roads.nodes, roads.street())
  var moves = (moves_along(roads) + turns(roads)).filter(
    ((from, to)) => nodes[from].is_open and nodes[to].is_open
  )
  for entrance in site.entrances.map(inward => Entrance(inward, roads)) {
    for aisle_index in 0..aisles.size { moves.append(entrance.moves(aisle_index, roads)) }
  }

  ways = Graph.from_edges(nodes.size + 1, moves) else panic("every move is between two nodes")
  (has_way_in, has_way_out) = (ways.reached([street]), ways.reversed().reached([street]))
  Traffic {
    first_nodes: roads.first_nodes,
    is_served: List.filled_by(nodes.size, at => has_way_in[at] and has_way_out[at]),
  }
}

pub fn Traffic.serves(self, stall: Space) -> Bool {
  @is_served[@first_nodes[stall.row.aisle_index] + (stall.start + stall.end) / 2 / foot]
}

pub fn Traffic.serves_only_part_of(self, stretch: Stretch) -> Bool {
  first = @first_nodes[stretch.row.aisle_index]
  behind = @is_served[first + stretch.start / foot..first + stretch.end / foot]
  behind.has(true) and behind.has(false)
}

fn moves_along(roads: Roads) -> List<Move> {
  var moves = List<Move>()
  for at, node in roads.nodes {
    if node.station == 0 { continue }
    moves.push((at - 1, at))
    if not roads.aisles[node.aisle_index].is_one_way() { moves.push((at, at - 1)) }
  }

  moves
}

// Two aisles meet wherever the lane of one reaches the pavement of the other.
fn turns(roads: Roads) -> List<Move> {
  var moves = List<Move>()
  for index, aisle in roads.aisles {
    pavement = aisle.shape(roads.site.sizes)
    for at, node in roads.nodes {
      if node.aisle_index == index or node.lane.avoids(pavement) { continue }
      nearest = roads.nearest_node(index, node.center)
      if not roads.has_lane(node.center, roads.nodes[nearest].center) { continue }
      if go_the_same_way(aisle, roads.aisles[node.aisle_index]) {
        change = Change(roads, at, nearest)
        if change.other_end(:joining) is some(joined) { moves.push((at, joined)) }
        if change.other_end(:leaving) is some(left) { moves.push((left, at)) }
      } else {
        moves.extend([(at, nearest), (nearest, at)])
      }
    }
  }

  moves
}

// Both are one-way, and they head less than 135 degrees apart. That's halfway from square to
// opposite. Beyond it, to go on along one is mostly to go back along the other, so each may be the
// other's way back.
fn go_the_same_way(a: Aisle, b: Aisle) -> Bool {
  // An inch along b, as measured from a, gives the angle between them.
  (cosine, sine) = a.axis().measure(Axis { ..b.axis(), origin: a.from.point() }.at(1, 0))
  is_under_135_degrees = cosine > -sine.abs()  // The two sides are equal at 135.
  a.is_one_way() and b.is_one_way() and is_under_135_degrees
}

// A change between two such aisles. Node `at` is on the one that has this `pavement`, and `nearest`
// is on the other.
data Change { nodes: [Node], at: Int, nearest: Int, axes: [Axis; 2], pavement: Shape }

fn Change.new(roads: Roads, at: Int, nearest: Int) -> Change {
  from roads

  (nodes, aisles) = (roads.nodes, roads.aisles)
  (own, other) = (aisles[nodes[at].aisle_index], aisles[nodes[nearest].aisle_index])
  pavement = own.shape(roads.site.sizes)
  Change { nodes, at, nearest, axes: [other.axis(), own.axis()], pavement }
}

// What a car does with the other aisle. `step` is the way to look along that for a place to do it.
table Maneuver | step: Int {
  joining      | 1
  leaving      | -1
}

// Going to the nearest node and back could gain a little ground against the traffic, again and
// again. So a car joins the other aisle farther on, or leaves it sooner. That's where it goes
// forward on both, or else where they've parted, so that it can't change straight back.
fn Change.other_end(self, maneuver: Maneuver) -> Int? {
  (start, aisle_index) = (@nodes[@at].center, @nodes[@nearest].aisle_index)
  var tried = @nearest
  while @nodes.get(tried) is some(node) and node.aisle_index == aisle_index and node.is_open {
    is_forward = @axes.all(
      axis => F64(maneuver.step) * (axis.measure(node.center).0 - axis.measure(start).0) >= 0.0
    )
    if is_forward or node.slice.avoids(@pavement) { return tried }
    tried += maneuver.step
  }

  none
}
