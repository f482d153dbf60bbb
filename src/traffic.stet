// Where a car can drive to from an entrance, and then get out again.
import graph { Graph }
import ./drawing { Aisle }
import ./fill { Stretch, free_stretches }
import ./geometry { Axis, Point }
import ./parking { Parking }
import ./row { Space }
import ./shape { Shape }
import ./site { Site, throat }
import ./standards { foot }

// A car drives down the middle of an aisle, and needs this much on each side of the center line.
const half_lane = 4 * foot

// A car comes straight in at an entrance, and may turn when it's this far in, or at the far end of
// the entrance's ground.
const turning_depths = [5 * foot, 9 * foot, 13 * foot, 17 * foot, 21 * foot]

// Each foot of each aisle is a node of a graph. `first_nodes` has the first one of each aisle.
pub type Traffic { first_nodes: List<Int>, is_served: List<Bool> }

// `slice` is that foot of the aisle from edge to edge, and an inch more, so that it meets what the
// aisle touches.
data Node {
  aisle_index: Size,
  station: Int,
  center: Point,
  lane: Shape,
  slice: Shape,
  is_open: Bool,
}

// `parked` is all the ground that a stall could have, so the lanes are open wherever the stalls go.
data Ground { site: read Site, parked: List<Shape> }

// It's obstructed if a tree or an island stands on its `throat`.
data Entrance { throat: Shape, turning_points: List<Point>, is_obstructed: Bool }

// The graph has one more node, for all that's outside the entrances.
fn street(nodes: [Node]) -> Int { nodes.size }

pub fn Traffic.new(aisles: [Aisle], site: Site) -> Traffic {
  stretches = free_stretches(Parking(site))
  ground = Ground { site, parked: stretches.map(each => each.row.outline(each.start, each.end)) }
  var nodes = List<Node>(), first_nodes = List<Int>()
  for aisle_index, aisle in aisles {
    first_nodes.push(nodes.size)
    (axis, half_width) = (aisle.axis(), aisle.width(site.sizes) / 2)
    for feet in 0..=aisle.length().ceil_div(foot) {
      station = min(feet * foot, aisle.length())
      lane = Shape.strip(axis, station - foot / 2, station + foot / 2, half_lane)
      slice = Shape.strip(axis, station - foot / 2, station + foot / 2, half_width + 1)
      is_open = site.has_pavement_under(lane)
      nodes.push(Node { aisle_index, station, center: axis.at(station, 0), lane, slice, is_open })
    }
  }

  var moves = (moves_along(aisles, nodes) + turns(aisles, nodes, first_nodes, ground)).filter(
    ((from, to)) => nodes[from].is_open and nodes[to].is_open
  )
  for entrance in site.entrances.map(inward => Entrance(inward, ground)) {
    for index, aisle in aisles { moves.append(entrance.moves(index, aisle, nodes, ground)) }
  }

  roads = Graph.from_edges(nodes.size + 1, moves) else panic("every move is between two nodes")
  (has_way_in, has_way_out) =
    (roads.reached([street(nodes)]), roads.reversed().reached([street(nodes)]))
  Traffic {
    first_nodes,
    is_served: List.filled_by(nodes.size, at => has_way_in[at] and has_way_out[at]),
  }
}

pub fn Traffic.serves(self, stall: Space) -> Bool {
  @is_served[@first_nodes[stall.row.aisle_index] + (stall.start + stall.end) / 2 / foot]
}

pub fn Traffic.serves_only_part_of(self, stretch: Stretch) -> Bool {
  first = @first_nodes[stretch.row.aisle_index]
  behind = @is_served[first + stretch.start / foot..first + stretch.end / foot]
  behind.has(true) and behind.has(false)
}

fn moves_along(aisles: [Aisle], nodes: [Node]) -> List<(Int, Int)> {
  var moves = List<(Int, Int)>()
  for at, node in nodes {
    if node.station == 0 { continue }
    moves.push((at - 1, at))
    if not aisles[node.aisle_index].is_one_way() { moves.push((at, at - 1)) }
  }

  moves
}

// Two aisles meet wherever the lane of one reaches the pavement of the other.
fn turns(aisles: [Aisle], nodes: [Node], first_nodes: [Int], ground: Ground) -> List<(Int, Int)> {
  var moves = List<(Int, Int)>()
  for index, aisle in aisles {
    pavement = aisle.shape(ground.site.sizes)
    for at, node in nodes {
      if node.aisle_index == index or node.lane.avoids(pavement) { continue }
      station = aisle.axis().measure(node.center).0.to_int_clamped(0, aisle.length())
      nearest = first_nodes[index] + station / foot
      if not ground.has_lane(node.center, nodes[nearest].center) { continue }
      other = aisles[node.aisle_index]
      if not go_the_same_way(aisle, other) {
        moves.extend([(at, nearest), (nearest, at)])
        continue
      }

      change = Change {
        nodes,
        at,
        nearest,
        axes: [aisle.axis(), other.axis()],
        pavement: other.shape(ground.site.sizes),
      }

      if change.other_end(1) is some(joined) { moves.push((at, joined)) }
      if change.other_end(-1) is some(left) { moves.push((left, at)) }
    }
  }

  moves
}

// Both are one-way, and they head less than 135 degrees apart. Otherwise, a car may go back on one
// of them.
fn go_the_same_way(a: Aisle, b: Aisle) -> Bool {
  (along, left) = a.axis().measure(Axis { ..b.axis(), origin: a.from.point() }.at(1, 0))
  a.is_one_way() and b.is_one_way() and along > -left.abs()
}

// A change between two such aisles. Node `at` is on the one that has this `pavement`, and `nearest`
// is on the other.
data Change { nodes: [Node], at: Int, nearest: Int, axes: [Axis; 2], pavement: Shape }

// Going to the nearest node and back could gain a little ground against the traffic, again and
// again. So a car joins the other aisle farther on (1), or leaves it sooner (-1). That's where it
// goes forward on both, or else where they've parted, so that it can't change straight back.
fn Change.other_end(self, way: Int) -> Int? {
  (start, aisle_index) = (@nodes[@at].center, @nodes[@nearest].aisle_index)
  var tried = @nearest
  while @nodes.get(tried) is some(node) and node.aisle_index == aisle_index and node.is_open {
    is_forward =
      @axes.all(axis => F64(way) * (axis.measure(node.center).0 - axis.measure(start).0) >= 0.0)
    if is_forward or node.slice.avoids(@pavement) { return tried }
    tried += way
  }

  none
}

fn Entrance.new(inward: Axis, ground: Ground) -> Entrance {
  (kept_clear, far_end) = (throat(inward, ground.site.sizes), ground.site.sizes.entrance_depth())
  is_obstructed = not kept_clear.avoids_all(ground.site.obstacles)

  // To get around something, a car may have to turn at any foot, or just beyond the far end.
  depths = if is_obstructed {
    List.filled_by(
      far_end.ceil_div(foot),
      at => min(turning_depths[0] + at * foot, far_end + half_lane),
    )
  } else {
    turning_depths.filter(depth => depth < far_end) + [far_end]
  }

  Entrance {
    throat: kept_clear,
    turning_points: turning_points(inward, depths, ground),
    is_obstructed,
  }
}

// The moves between the `street` and the part of an aisle that touches the entrance's ground. To
// get around something there, a car may go either way on that part, join the aisle a little after
// it, or leave a little before it.
fn Entrance.moves(
  self,
  aisle_index: Size,
  aisle: Aisle,
  nodes: [Node],
  ground: Ground,
) -> List<(Int, Int)> {
  first = nodes.find_where(node => @touches(node, aisle_index)) else return []
  last = nodes.find_last_where(node => @touches(node, aisle_index)) else panic("one does")
  overrun = if @is_obstructed { half_lane / foot + 1 } else { 0 }
  var moves = List<(Int, Int)>()
  for at in first - overrun..=last + overrun {
    node = nodes.get(at) else continue
    if node.aisle_index != aisle_index or not node.is_open { continue }
    if @is_obstructed and first < at <= last and nodes[at - 1].is_open { moves.push((at, at - 1)) }
    if not @turning_points.any(point => ground.has_lane(point, node.center)) { continue }
    if at >= first or not aisle.is_one_way() { moves.push((street(nodes), at)) }
    if at <= last or not aisle.is_one_way() { moves.push((at, street(nodes))) }
  }

  moves
}

fn Entrance.touches(self, node: Node, aisle_index: Size) -> Bool {
  node.aisle_index == aisle_index and not node.slice.avoids(@throat)
}

// Where a car can turn, at these depths, after it has come straight in anywhere across the opening.
// This has a lane at every foot, and one at the very inch where something starts to be in the way.
fn turning_points(inward: Axis, depths: [Int], ground: Ground) -> List<Point> {
  leeway = ground.site.sizes.entrance_width() / 2 - half_lane
  lanes = List.filled_by(2 * leeway + 1, at => Axis { ..inward, origin: inward.at(0, at - leeway) })
  clear = lanes.map(lane => depths.partition_point(depth => ground.has_way_in(lane, depth)))
  var points = List<Point>()
  for at, lane in lanes {
    is_at_edge = clear.get(at - 1) != clear[at] or clear.get(at + 1) != clear[at]
    if is_at_edge or (at - leeway) % foot == 0 {
      points.append(depths[..clear[at]].map(depth => lane.at(depth, 0)))
    }
  }

  points
}

// The lane's first foot needn't be in the lot, since the entrance may be on a curve.
fn Ground.has_way_in(self, lane: Axis, depth: Int) -> Bool {
  strip = Shape.strip(lane, 0, depth, half_lane)
  strip.avoids_all(@site.obstacles)
    and strip.avoids_all(@parked)
    and @site.boundary.holds(Shape.strip(lane, foot, depth, half_lane))
}

// Whether a car can drive straight from one point to another.
fn Ground.has_lane(self, from: Point, to: Point) -> Bool {
  length = geometry.nearest_int(from.inches_to(to))
  lane = Shape.strip(Axis.between(from, to), 0, length, half_lane)
  @site.has_pavement_under(lane) and lane.avoids_all(@parked)
}
