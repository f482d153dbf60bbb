// The path from a side space to the school door, and what it has to be.
import ./boundary { Boundary, is_inside }
import ./geometry { Point, units_per_inch }
import ./row { Space }
import ./shape { Shape, are_apart }
import ./site { Site }
import ./standards

// How far the middle of a path stays from a wall or a corner, so that a leg can leave it in any
// direction. That's a little over half its width, since a leg's ends aren't quite round.
pub const clearance = standards.walkway_width / 2 + 3

// A path ends less than this far from the door.
pub const door_reach = 2 * standards.foot

// The ground under one straight piece of a path.
pub fn leg(from: Point, to: Point) -> Shape { Shape.around(from, to, standards.walkway_width / 2) }

// The ground that a leg may cover as it starts or ends at a point, whichever way it goes. It's a
// hair under the clearance, to allow for rounding.
pub fn turning_room(point: Point) -> Shape { Shape.disc(point, F64(clearance) - 0.1) }

pub type Walkway {
  pub readonly side_space: Space,
  pub readonly points: List<Point>,
  pub readonly legs: List<Shape>,
  pub readonly legs_in_lot: Size,  // those that come before its way out
}
  // It starts in its side space, and has no gaps.
  claim @points.size == @legs.size + 1 and @points[0] == @side_space.outline.center()
  claim every at, piece in @legs { piece == leg(@points[at], @points[at + 1]) }

pub fn Walkway.new(side_space: Space, in_lot: [Point], onward: [Point]) -> Walkway {
  var walkway = Walkway {
    side_space,
    points: [side_space.outline.center()],
    legs: [],
    legs_in_lot: in_lot.size,
  }

  for point in in_lot { walkway.extend_to(point) }
  for point in onward { walkway.extend_to(point) }
  walkway
}

fn Walkway.extend_to(edit self, point: Point) {
  @legs.push(leg(@end(), point))
  @points.push(point)
}

pub fn Walkway.end(self) -> Point { @points[@legs.size] }

spec fn is_within_two_feet(a: Point, b: Point) -> Bool {
  (a.x - b.x) * (a.x - b.x) + (a.y - b.y) * (a.y - b.y) < 24 * 24 * units_per_inch * units_per_inch
}

pub fn is_at_door(point: Point, door: Point) -> Bool {
  claim result == is_within_two_feet(point, door)

  (east, north, reach) =
    (i128(point.x - door.x), i128(point.y - door.y), i128(door_reach * units_per_inch))
  east * east + north * north < reach * reach
}

// A path starts in the lot, so a third crossing would be its second time out.
fn Walkway.leaves_at_most_once(self, lot: Boundary) -> Bool {
  var crossings = 0
  for at in 1..@points.size { crossings += lot.crossings(@points[at - 1], @points[at]) }
  crossings <= 2
}

// It ends at the door, misses the trees and islands, and is wholly in the lot until its one way
// out.
pub spec fn leads_to_door(walkway: Walkway, site: Site) -> Bool {
  site.door is some(door)
    and is_within_two_feet(walkway.end(), door)
    and (every piece in walkway.legs {
      every obstacle in site.obstacles { are_apart(piece, obstacle) }
    })
    and (every piece in walkway.legs.first_items(walkway.legs_in_lot) {
      is_inside(piece, site.boundary)
    })
    and walkway.leaves_at_most_once(site.boundary)
}

pub fn Walkway.is_passable(self, site: Site) -> Bool {
  claim if result { leads_to_door(self, site) }

  door = site.door else return false
  is_at_door(@end(), door)
    and @legs.all(piece => piece.avoids_all(site.obstacles))
    and @legs.first_items(@legs_in_lot).all(piece => site.boundary.holds(piece))
    and @leaves_at_most_once(site.boundary)
}

pub spec fn is_clear_of(walkway: Walkway, shape: Shape) -> Bool {
  every piece in walkway.legs { are_apart(shape, piece) }
}
