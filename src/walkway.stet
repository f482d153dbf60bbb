// The path from a side space to the school door, and what it has to be.
import ./boundary { Boundary, is_beside, is_inside }
import ./geometry { Axis, Point, is_near, is_within, units_per_inch }
import ./row { Space }
import ./shape { Shape, are_apart }
import ./site { Site }
import ./standards

// How far the middle of a path stays from a wall or a corner, so that a leg can leave it in any
// direction. That's a little over half its width, since a leg's ends aren't quite round.
pub const clearance = standards.walkway_width / 2 + 3

// A path ends less than this far from the door.
pub const door_reach = 2 * standards.foot

// A path's way out is less than this far from the boundary.
const way_out_reach = 2 * standards.foot

// The ground under one straight piece of a path.
pub fn leg(from: Point, to: Point) -> Shape { Shape.around(from, to, standards.walkway_width / 2) }

// The ground that a leg may cover as it starts or ends at a point, whichever way it goes. It's a
// hair under the clearance, to allow for rounding.
pub fn turning_room(point: Point) -> Shape { Shape.disc(point, F64(clearance) - 0.1) }

pub type Walkway {
  pub readonly side_space: Space,
  pub readonly points: List<Point>,
  pub readonly legs: List<Shape>,
  pub readonly legs_in_lot: Size,  // those that come before its way out
}
  // It starts in its side space, and has no gaps.
  claim @points.size == @legs.size + 1 and @points[0] == @side_space.outline.center()
  claim every at, piece in @legs { piece == leg(@points[at], @points[at + 1]) }

pub fn Walkway.new(side_space: Space, in_lot: [Point], onward: [Point]) -> Walkway {
  var walkway = Walkway {
    side_space,
    points: [side_space.outline.center()],
    legs: [],
    legs_in_lot: in_lot.size,
  }

  for point in in_lot { walkway.extend_to(point) }
  for point in onward { walkway.extend_to(point) }
  walkway
}

// Follows the `bends`, and adds one for its way out, just before it first reaches the boundary.
pub fn Walkway.along(side_space: Space, bends: [Point], lot: Boundary) -> Walkway {
  var from = side_space.outline.center(), in_lot = List<Point>()
  for at, to in bends {
    if not lot.holds(leg(from, to)) {
      in_lot.push_unique(last_in_lot(from, to, lot))
      return Walkway(side_space, in_lot, bends[at..])
    }

    in_lot.push(to)
    from = to
  }

  Walkway(side_space, in_lot, [])
}

// For a leg that reaches the boundary, finds where it's about to. It's `from` if that's at once.
fn last_in_lot(from: Point, to: Point, lot: Boundary) -> Point {
  axis = Axis.between(from, to)
  var inside = 0, over = geometry.nearest_int(from.inches_to(to).ceil())
  while over - inside > 1 {
    middle = (inside + over) / 2
    point = axis.at(middle, 0)
    if lot.holds(leg(from, point)) and lot.holds(turning_room(point)) {
      inside = middle
    } else {
      over = middle
    }
  }

  axis.at(inside, 0)
}

fn Walkway.extend_to(edit self, point: Point) {
  @legs.push(leg(@end(), point))
  @points.push(point)
}

pub fn Walkway.end(self) -> Point { @points[@legs.size] }

// To the nearest inch.
pub fn Walkway.length(self) -> Int {
  var inches = 0.0
  for at in 1..@points.size { inches += @points[at - 1].inches_to(@points[at]) }
  geometry.nearest_int(inches)
}

spec fn two_feet() -> Int { 24 * units_per_inch }

pub fn is_at_door(point: Point, door: Point) -> Bool {
  claim result == is_within(point, door, two_feet())

  is_near(point, door, door_reach * units_per_inch)
}

// A path is wholly in the lot for one leg or more: all the way, or else up to a bend that's within
// 2 ft of the boundary. So no other bend can pass for its way out.
spec fn stays_in_until_way_out(walkway: Walkway, lot: Boundary) -> Bool {
  count = walkway.legs_in_lot
  1 <= count <= walkway.legs.size
    and (every piece in walkway.legs[..count] { is_inside(piece, lot) })
    and (count == walkway.legs.size
      or any edge in lot.edges { is_beside(walkway.points[count], edge, two_feet()) })
}

fn Walkway.has_true_way_out(self, lot: Boundary) -> Bool {
  claim if result { stays_in_until_way_out(self, lot) }

  if not 1 <= @legs_in_lot <= @legs.size { return false }
  way_out = @points[@legs_in_lot]
  @legs[..@legs_in_lot].all(piece => lot.holds(piece))
    and (@legs_in_lot == @legs.size
      or lot.edges.any(edge => edge.passes_near(way_out, way_out_reach * units_per_inch)))
}

// A path starts in the lot, so a third crossing would be its second time out.
fn Walkway.leaves_at_most_once(self, lot: Boundary) -> Bool {
  var crossings = 0
  for at in 1..@points.size { crossings += lot.crossings(@points[at - 1], @points[at]) }
  crossings <= 2
}

// It ends at the door, misses the trees and islands, and is wholly in the lot until its one way
// out.
pub spec fn leads_to_door(walkway: Walkway, site: Site) -> Bool {
  site.door is some(door)
    and is_within(walkway.end(), door, two_feet())
    and (every piece in walkway.legs {
      every obstacle in site.obstacles { are_apart(piece, obstacle) }
    })
    and stays_in_until_way_out(walkway, site.boundary)
    and walkway.leaves_at_most_once(site.boundary)
}

pub fn Walkway.is_passable(self, site: Site) -> Bool {
  claim if result { leads_to_door(self, site) }

  door = site.door else return false
  is_at_door(@end(), door)
    and @legs.all(piece => piece.avoids_all(site.obstacles))
    and @has_true_way_out(site.boundary)
    and @leaves_at_most_once(site.boundary)
}

pub spec fn is_clear_of(walkway: Walkway, shape: Shape) -> Bool {
  every piece in walkway.legs { are_apart(shape, piece) }
}
