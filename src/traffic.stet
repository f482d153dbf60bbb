// Where a car can drive to from an entrance, and then get out again.
import graph { Graph }
import ./drawing { Aisle }
import ./fill { Stretch }
import ./geometry { Axis, Point }
import ./roads { Move, Node, Roads, half_lane }
import ./row { Space }
import ./shape { Shape }
import ./site { Site, throat }
import ./standards { foot }

// A car comes straight in at an entrance, and may turn when it's this far in, or at the far end of
// the entrance's ground.
const turning_depths = [5 * foot, 9 * foot, 13 * foot, 17 * foot, 21 * foot]

// `is_served` has an entry for each node of the lot's `Roads`, and `first_nodes` is theirs.
pub type Traffic { first_nodes: List<Int>, is_served: List<Bool> }

// It's obstructed if a tree or an island stands on its `throat`.
data Entrance { throat: Shape, turning_points: List<Point>, is_obstructed: Bool }

pub fn Traffic.new(aisles: [Aisle], site: Site) -> Traffic {
  roads = Roads(aisles, site)
  (nodes, street) = (roads.nodes, roads.street())
  var moves = (moves_along(roads) + turns(roads)).filter(
    ((from, to)) => nodes[from].is_open and nodes[to].is_open
  )
  for entrance in site.entrances.map(inward => Entrance(inward, roads)) {
    for aisle_index in 0..aisles.size { moves.append(entrance.moves(aisle_index, roads)) }
  }

  ways = Graph.from_edges(nodes.size + 1, moves) else panic("every move is between two nodes")
  (has_way_in, has_way_out) = (ways.reached([street]), ways.reversed().reached([street]))
  Traffic {
    first_nodes: roads.first_nodes,
    is_served: List.filled_by(nodes.size, at => has_way_in[at] and has_way_out[at]),
  }
}

pub fn Traffic.serves(self, stall: Space) -> Bool {
  @is_served[@first_nodes[stall.row.aisle_index] + (stall.start + stall.end) / 2 / foot]
}

pub fn Traffic.serves_only_part_of(self, stretch: Stretch) -> Bool {
  first = @first_nodes[stretch.row.aisle_index]
  behind = @is_served[first + stretch.start / foot..first + stretch.end / foot]
  behind.has(true) and behind.has(false)
}

fn moves_along(roads: Roads) -> List<Move> {
  var moves = List<Move>()
  for at, node in roads.nodes {
    if node.station == 0 { continue }
    moves.push((at - 1, at))
    if not roads.aisles[node.aisle_index].is_one_way() { moves.push((at, at - 1)) }
  }

  moves
}

// Two aisles meet wherever the lane of one reaches the pavement of the other.
fn turns(roads: Roads) -> List<Move> {
  var moves = List<Move>()
  for index, aisle in roads.aisles {
    pavement = aisle.shape(roads.site.sizes)
    for at, node in roads.nodes {
      if node.aisle_index == index or node.lane.avoids(pavement) { continue }
      nearest = roads.nearest_node(index, node.center)
      if not roads.has_lane(node.center, roads.nodes[nearest].center) { continue }
      if go_the_same_way(aisle, roads.aisles[node.aisle_index]) {
        change = Change(roads, at, nearest)
        if change.other_end(:joining) is some(joined) { moves.push((at, joined)) }
        if change.other_end(:leaving) is some(left) { moves.push((left, at)) }
      } else {
        moves.extend([(at, nearest), (nearest, at)])
      }
    }
  }

  moves
}

// Both are one-way, and they head less than 135 degrees apart. That's halfway from square to
// opposite. Beyond it, to go on along one is mostly to go back along the other, so each may be the
// other's way back.
fn go_the_same_way(a: Aisle, b: Aisle) -> Bool {
  // An inch along b, as measured from a, gives the angle between them.
  (cosine, sine) = a.axis().measure(Axis { ..b.axis(), origin: a.from.point() }.at(1, 0))
  is_under_135_degrees = cosine > -sine.abs()  // The two sides are equal at 135.
  a.is_one_way() and b.is_one_way() and is_under_135_degrees
}

// A change between two such aisles. Node `at` is on the one that has this `pavement`, and `nearest`
// is on the other.
data Change { nodes: [Node], at: Int, nearest: Int, axes: [Axis; 2], pavement: Shape }

fn Change.new(roads: Roads, at: Int, nearest: Int) -> Change {
  from roads

  (nodes, aisles) = (roads.nodes, roads.aisles)
  (own, other) = (aisles[nodes[at].aisle_index], aisles[nodes[nearest].aisle_index])
  pavement = own.shape(roads.site.sizes)
  Change { nodes, at, nearest, axes: [other.axis(), own.axis()], pavement }
}

// What a car does with the other aisle. `step` is the way to look along that for a place to do it.
table Maneuver | step: Int {
  joining      | 1
  leaving      | -1
}

// Going to the nearest node and back could gain a little ground against the traffic, again and
// again. So a car joins the other aisle farther on, or leaves it sooner. That's where it goes
// forward on both, or else where they've parted, so that it can't change straight back.
fn Change.other_end(self, maneuver: Maneuver) -> Int? {
  (start, aisle_index) = (@nodes[@at].center, @nodes[@nearest].aisle_index)
  var tried = @nearest
  while @nodes.get(tried) is some(node) and node.aisle_index == aisle_index and node.is_open {
    is_forward = @axes.all(
      axis => F64(maneuver.step) * (axis.measure(node.center).0 - axis.measure(start).0) >= 0.0
    )
    if is_forward or node.slice.avoids(@pavement) { return tried }
    tried += maneuver.step
  }

  none
}

fn Entrance.new(inward: Axis, roads: Roads) -> Entrance {
  (kept_clear, far_end) = (throat(inward, roads.site.sizes), roads.site.sizes.entrance_depth())
  is_obstructed = not kept_clear.avoids_all(roads.site.obstacles)

  // To get around something, a car may have to turn at any foot, or just beyond the far end.
  depths = if is_obstructed {
    List.filled_by(
      far_end.ceil_div(foot),
      at => min(turning_depths[0] + at * foot, far_end + half_lane),
    )
  } else {
    turning_depths.filter(depth => depth < far_end) + [far_end]
  }

  Entrance {
    throat: kept_clear,
    turning_points: turning_points(inward, depths, roads),
    is_obstructed,
  }
}

// The moves between the `street` and the part of an aisle that touches the entrance's ground. To
// get around something there, a car may go either way on that part, join the aisle a little after
// it, or leave a little before it.
fn Entrance.moves(self, aisle_index: Size, roads: Roads) -> List<Move> {
  (aisle, nodes) = (roads.aisles[aisle_index], roads.nodes)
  first = nodes.find_where(node => @touches(node, aisle_index)) else return []
  last = nodes.find_last_where(node => @touches(node, aisle_index)) else panic("one does")
  overrun = if @is_obstructed { half_lane / foot + 1 } else { 0 }
  var moves = List<Move>()
  for at in first - overrun..=last + overrun {
    node = nodes.get(at) else continue
    if node.aisle_index != aisle_index or not node.is_open { continue }
    if @is_obstructed and first < at <= last and nodes[at - 1].is_open { moves.push((at, at - 1)) }
    if not @turning_points.any(point => roads.has_lane(point, node.center)) { continue }
    if at >= first or not aisle.is_one_way() { moves.push((roads.street(), at)) }
    if at <= last or not aisle.is_one_way() { moves.push((at, roads.street())) }
  }

  moves
}

fn Entrance.touches(self, node: Node, aisle_index: Size) -> Bool {
  node.aisle_index == aisle_index and not node.slice.avoids(@throat)
}

// Where a car can turn, at these depths, after it has come straight in anywhere across the opening.
// This has a lane at every foot, and one at the very inch where something starts to be in the way.
fn turning_points(inward: Axis, depths: [Int], roads: Roads) -> List<Point> {
  leeway = roads.site.sizes.entrance_width() / 2 - half_lane
  lanes = List.filled_by(2 * leeway + 1, at => Axis { ..inward, origin: inward.at(0, at - leeway) })
  clear = lanes.map(lane => depths.partition_point(depth => roads.has_way_in(lane, depth)))
  var points = List<Point>()
  for at, lane in lanes {
    is_at_edge = clear.get(at - 1) != clear[at] or clear.get(at + 1) != clear[at]
    if is_at_edge or (at - leeway) % foot == 0 {
      points.append(depths[..clear[at]].map(depth => lane.at(depth, 0)))
    }
  }

  points
}
