// How a car gets from the street to an aisle, and back.
import ./geometry { Axis, Point }
import ./roads { Move, Node, Roads, half_lane }
import ./shape { Shape }
import ./site { throat }
import ./standards { foot }

// How a car may drive on an entrance's ground. It always comes straight in at first.
data Driving {
  turning_depths: List<Int>,  // how far in it may turn toward an aisle
  overrun: Int,               // how many nodes beyond the ground it may join or leave that aisle
  may_go_either_way: Bool,    // whether it may go against a one-way aisle there
}

const usual_depths = [5 * foot, 9 * foot, 13 * foot, 17 * foot, 21 * foot]

// On clear ground, a car turns at one of the usual depths or at the far end, and keeps to the
// aisles' own directions.
fn Driving.on_clear_ground(far_end: Int) -> Driving {
  turning_depths = usual_depths.filter(depth => depth < far_end) + [far_end]
  Driving { turning_depths, overrun: 0, may_go_either_way: false }
}

// To get around a tree or an island, it may have to turn at any foot, or just beyond the far end.
// It may also join an aisle a little after the ground, or leave it a little before.
fn Driving.around_obstacle(far_end: Int) -> Driving {
  turning_depths = List.filled_by(
    far_end.ceil_div(foot),
    at => min(usual_depths[0] + at * foot, far_end + half_lane),
  )
  Driving { turning_depths, overrun: half_lane / foot + 1, may_go_either_way: true }
}

// `throat` is its ground.
pub type Entrance { throat: Shape, driving: Driving, places_to_turn: List<Point> }

pub fn Entrance.new(inward: Axis, roads: Roads) -> Entrance {
  (ground, far_end) = (throat(inward, roads.site.sizes), roads.site.sizes.entrance_depth())
  driving = if ground.avoids_all(roads.site.obstacles) {
    Driving.on_clear_ground(far_end)
  } else {
    Driving.around_obstacle(far_end)
  }

  places = places_to_turn(inward, driving.turning_depths, roads)
  Entrance { throat: ground, driving, places_to_turn: places }
}

// The moves between the street and the part of an aisle that touches the entrance's ground.
pub fn Entrance.moves(self, aisle_index: Size, roads: Roads) -> List<Move> {
  (aisle, nodes) = (roads.aisles[aisle_index], roads.nodes)
  first = nodes.find_where(node => @touches(node, aisle_index)) else return []
  last = nodes.find_last_where(node => @touches(node, aisle_index)) else panic("one does")
  var moves = List<Move>()
  for at in first - @driving.overrun..=last + @driving.overrun {
    node = nodes.get(at) else continue
    if node.aisle_index != aisle_index or not node.is_open { continue }
    if @driving.may_go_either_way and first < at <= last and nodes[at - 1].is_open {
      moves.push((at, at - 1))
    }

    if not @places_to_turn.any(point => roads.has_lane(point, node.center)) { continue }
    if at >= first or not aisle.is_one_way() { moves.push((roads.street(), at)) }
    if at <= last or not aisle.is_one_way() { moves.push((at, roads.street())) }
  }

  moves
}

fn Entrance.touches(self, node: Node, aisle_index: Size) -> Bool {
  node.aisle_index == aisle_index and not node.slice.avoids(@throat)
}

// Where a car can turn, at these depths, after it has come straight in anywhere across the opening.
// This has a lane at every foot, and one at the very inch where something starts to be in the way.
fn places_to_turn(inward: Axis, depths: [Int], roads: Roads) -> List<Point> {
  leeway = roads.site.sizes.entrance_width() / 2 - half_lane
  lanes = List.filled_by(2 * leeway + 1, at => Axis { ..inward, origin: inward.at(0, at - leeway) })
  clear = lanes.map(lane => depths.partition_point(depth => roads.has_way_in(lane, depth)))
  var points = List<Point>()
  for at, lane in lanes {
    is_at_edge = clear.get(at - 1) != clear[at] or clear.get(at + 1) != clear[at]
    if is_at_edge or (at - leeway) % foot == 0 {
      points.append(depths[..clear[at]].map(depth => lane.at(depth, 0)))
    }
  }

  points
}
