// The aisles of a lot, cut into nodes a foot apart, and the ground that a car may drive over.
import ./drawing { Aisle }
import ./fill { free_stretches }
import ./geometry { Axis, Point }
import ./parking { Parking }
import ./shape { Shape }
import ./site { Site }
import ./standards { foot }

// A car drives down the middle of an aisle, and needs this much on each side of the center line.
pub const half_lane = 4 * foot

// One foot of an aisle. `slice` is that foot from edge to edge, and an inch more, so that it meets
// what the aisle touches.
pub data Node {
  aisle_index: Size,
  station: Int,
  center: Point,
  lane: Shape,
  slice: Shape,
  is_open: Bool,
}

// A car may go from the first of these nodes to the second.
pub type Move = (Int, Int)

pub data Roads {
  site: read Site,
  aisles: [Aisle],
  nodes: List<Node>,
  first_nodes: List<Int>,  // the first node of each aisle
  parked: List<Shape>,     // all that stalls could cover, so that a lane is open wherever they go
}

pub fn Roads.new(aisles: [Aisle], site: Site) -> Roads {
  from aisles, site

  var nodes = List<Node>(), first_nodes = List<Int>()
  for aisle_index, aisle in aisles {
    first_nodes.push(nodes.size)
    (axis, half_width) = (aisle.axis(), aisle.width(site.sizes) / 2)
    for feet in 0..=aisle.length().ceil_div(foot) {
      station = min(feet * foot, aisle.length())
      lane = Shape.strip(axis, station - foot / 2, station + foot / 2, half_lane)
      slice = Shape.strip(axis, station - foot / 2, station + foot / 2, half_width + 1)
      is_open = site.has_pavement_under(lane)
      nodes.push(Node { aisle_index, station, center: axis.at(station, 0), lane, slice, is_open })
    }
  }

  parked = free_stretches(Parking(site)).map(each => each.row.outline(each.start, each.end))
  Roads { site, aisles, nodes, first_nodes, parked }
}

// The number of one more node, which stands for all that's outside the entrances.
pub fn Roads.street(self) -> Int { @nodes.size }

// The node of that aisle that's straight across from the point, or else at the nearer end.
pub fn Roads.nearest_node(self, aisle_index: Size, point: Point) -> Int {
  aisle = @aisles[aisle_index]
  station = aisle.axis().measure(point).0.to_int_clamped(0, aisle.length())
  @first_nodes[aisle_index] + station / foot
}

// The lane's first foot needn't be in the lot, since the entrance may be on a curve.
pub fn Roads.has_way_in(self, lane: Axis, depth: Int) -> Bool {
  strip = Shape.strip(lane, 0, depth, half_lane)
  strip.avoids_all(@site.obstacles)
    and strip.avoids_all(@parked)
    and @site.boundary.holds(Shape.strip(lane, foot, depth, half_lane))
}

// Whether a car can drive straight from one point to another.
pub fn Roads.has_lane(self, from: Point, to: Point) -> Bool {
  length = geometry.nearest_int(from.inches_to(to))
  lane = Shape.strip(Axis.between(from, to), 0, length, half_lane)
  @site.has_pavement_under(lane) and lane.avoids_all(@parked)
}
