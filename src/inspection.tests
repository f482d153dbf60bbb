// Inspects whole plans against SPEC.md, as someone with a tape would. It takes only the corners of
// what's painted, and uses none of the program's geometry or dimensions, so that it can catch a
// mistake in them. Lengths are in feet.
import ./drawing { Aisle, Drawing, Spot }
import ./geometry { Point }
import ./mazes { maze }
import ./parking { Parking }
import ./plan { Plan }
import ./row { Space }
import ./samples { jumble }

// A fortieth of an inch, for the rounding of a long aisle's direction.
const slack = 0.002

data Vector { x: F64, y: F64 }
Vector is vector

fn feet(point: Point) -> Vector { Vector { x: F64(point.x), y: F64(point.y) } / 12e6 }
fn place(spot: Spot) -> Vector { Vector { x: F64(spot.x), y: F64(spot.y) } / 12 }
fn dot(a: Vector, b: Vector) -> F64 { a.x * b.x + a.y * b.y }
fn cross(a: Vector, b: Vector) -> F64 { a.x * b.y - a.y * b.x }
fn length(a: Vector) -> F64 { dot(a, a).sqrt() }
fn unit(a: Vector) -> Vector { a / length(a) }

// How far a point is inside a polygon, by its winding angle. It's negative outside.
fn depth_in(polygon: [Vector], point: Vector) -> F64 {
  var turning = 0.0, nearest = F64.infinity()
  for at, corner in polygon {
    (a, b) = (corner - point, polygon[(at + 1) % polygon.size] - point)
    turning += cross(a, b).atan2(dot(a, b))
    share = (dot(-a, b - a) / dot(b - a, b - a)).clamp(0.0, 1.0)
    nearest = min(nearest, length(a + (b - a) * share))
  }

  if turning.abs() > 3.0 { nearest } else { -nearest }
}

fn pavement(aisle: Aisle) -> List<Vector> {
  (from, to) = (place(aisle.from), place(aisle.to))
  left = unit(Vector { x: from.y - to.y, y: to.x - from.x }) * F64(aisle.width()) / 24
  [from - left, to - left, to + left, from + left]
}

fn distance_to_obstacles(drawn: Drawing, point: Vector) -> F64 {
  var nearest = F64.infinity()
  for tree in drawn.trees {
    nearest = min(nearest, length(point - place(tree.at)) - F64(tree.radius) / 12)
  }

  for island in drawn.islands {
    (a, b) = (place(island.from), place(island.to))
    nearest =
      min(nearest, -depth_in([a, Vector { x: a.x, y: b.y }, b, Vector { x: b.x, y: a.y }], point))
  }

  nearest
}

fn room_at(drawn: Drawing, point: Vector) -> F64 {
  min(distance_to_obstacles(drawn, point), depth_in(drawn.corners.map(spot => place(spot)), point))
}

// Points all over a parallelogram, edges and corners included.
fn samples_of(corner: Vector, a: Vector, b: Vector) -> List<Vector> {
  List.filled_by(49, n => corner + a * F64(n / 7) / 6 + b * F64(n % 7) / 6)
}

// A space as it's painted: one corner on the aisle, its opening and one of its stripes.
data Paint { corner: Vector, opening: Vector, stripe: Vector }

fn paint(space: Space) -> Paint {
  corner = feet(space.row.mouth(space.start))
  Paint {
    corner,
    opening: feet(space.row.mouth(space.end)) - corner,
    stripe: feet(space.row.head(space.start)) - corner,
  }
}

fn Paint.width(self) -> F64 { cross(@opening, unit(@stripe)).abs() }
fn Paint.middle(self) -> Vector { @corner + (@opening + @stripe) / 2 }

fn Paint.outline(self) -> List<Vector> {
  [@corner, @corner + @opening, @corner + @opening + @stripe, @corner + @stripe]
}

fn inspect_ground(drawn: Drawing, painted: [Paint]) {
  for at, space in painted {
    neighbors = painted[..at].filter(other => length(other.middle() - space.middle()) < 60.0)
    taken = neighbors.map(other => other.outline()) + drawn.aisles.map(aisle => pavement(aisle))
    for point in samples_of(space.corner, space.opening, space.stripe) {
      expect room_at(drawn, point) > -slack
      expect taken.all(polygon => depth_in(polygon, point) < slack)
    }
  }
}

fn inspect_backing(drawn: Drawing, aisle: Aisle, stall: Paint) {
  expect stall.width() > 9.0 - slack and length(stall.stripe) > 18.0 - slack

  (travel, heading) = (unit(place(aisle.to) - place(aisle.from)), unit(stall.stripe))
  degrees = dot(travel, heading).acos().to_degrees().round().to_int()
  expect degrees == 90 or aisle.is_one_way()
  needed = match degrees {
    some(30) => 12.0
    some(45) => 14.0
    some(60) => 18.0
    some(75) => 22.0
    some(90) => 24.0
    else => panic("it doesn't face the traffic")
  }

  road = pavement(aisle)
  for point in samples_of(
    stall.corner,
    stall.opening,
    -heading * needed / cross(travel, heading).abs(),
  ) {
    expect room_at(drawn, point) > -slack and depth_in(road, point) > -slack
  }
}

fn inspect_access(drawn: Drawing, parking: Parking, stall: Paint) {
  expect stall.width() > 11.0 - slack
  path = parking.walkways.first_where(candidate => {
    corners = paint(candidate.side_space).outline()
    stall.outline().count(own => corners.any(corner => length(corner - own) < slack)) == 2
  }) else panic("it has no side space")

  (side, points) = (paint(path.side_space), path.points.map(point => feet(point)))
  expect parking.spaces.has(path.side_space) and side.width() > 5.0 - slack
  expect depth_in(side.outline(), points[0]) > 1.5
  expect drawn.door is some(door) and length(points[points.size - 1] - place(door)) < 2.0

  parked =
    parking.spaces.filter(space => space.kind != :side_space).map(space => paint(space).outline())
  var was_inside = true, departures = 0
  for at in 1..points.size {
    for step in 0..=40 {
      point = points[at - 1] + (points[at] - points[at - 1]) * F64(step) / 40
      room = if at > path.legs_in_lot {
        distance_to_obstacles(drawn, point)
      } else {
        room_at(drawn, point)
      }

      expect room > 1.5 - slack and parked.all(car => depth_in(car, point) < slack - 1.5)
      depth = depth_in(drawn.corners.map(spot => place(spot)), point)
      if was_inside and depth < -slack { departures += 1 }
      if depth.abs() > slack { was_inside = depth > 0.0 }
    }
  }

  expect departures <= 1
}

fn inspect(drawn: Drawing) {
  parking = Plan(drawn).parking else panic("it's a lot")
  inspect_ground(drawn, parking.spaces.map(space => paint(space)))
  for space in parking.spaces {
    if space.kind != :side_space {
      inspect_backing(drawn, drawn.aisles[space.row.aisle_index], paint(space))
    }

    if space.kind == :accessible { inspect_access(drawn, parking, paint(space)) }
  }
}

test "any lot passes inspection" (seed: u16) { inspect(jumble(seed)) }

test "any maze passes inspection" (seed: u16) { inspect(maze(seed)) }

test "no stall takes the last fraction of an inch of a skewed aisle" { inspect(jumble(4)) }

test "the lots that are inspected have plenty to inspect" {
  counts = List.filled_by(50, seed => Plan(jumble(u16(seed))).counts)
  expect counts.sum(each => each.standard) > 500
  expect counts.count(each => each.accessible >= each.accessible_needed()) >= 45
}
