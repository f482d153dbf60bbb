// Convex shapes, and whether they overlap.
import math { tau }
import ./geometry { Axis, Point, is_left, is_right, leftness, units_per_inch }

// A convex polygon whose corners go counterclockwise, or a segment if it has just two.
// `low` and `high` are the corners of a box around it.
pub type Shape {
  pub readonly corners: List<Point>,
  pub readonly low: Point,
  pub readonly high: Point,
}
  claim every corner in @corners {
    @low.x <= corner.x <= @high.x and @low.y <= corner.y <= @high.y
  }

pub fn Shape.new(take corners: List<Point>) -> Shape {
  require corners.size >= 2
  claim result.corners == corners

  var low = corners[0], high = corners[0]
  for corner in corners {
    low = Point { x: min(low.x, corner.x), y: min(low.y, corner.y) }
    high = Point { x: max(high.x, corner.x), y: max(high.y, corner.y) }
  }

  Shape { corners, low, high }
}

// A rectangle that runs down the middle of an axis, from `start` inches to `end`.
pub fn Shape.strip(axis: Axis, start: Int, end: Int, half_width: Int) -> Shape {
  Shape([
    axis.at(start, -half_width),
    axis.at(end, -half_width),
    axis.at(end, half_width),
    axis.at(start, half_width),
  ])
}

// Four of its sides are `radius` inches from the center, and the other four are no nearer.
pub spec fn is_octagon(shape: Shape, center: Point, radius: Int) -> Bool {
  if shape.corners.size != 8 { return false }
  offsets = shape.corners.map(corner => (corner.x - center.x, corner.y - center.y))
  (far, near) = (radius * units_per_inch, offsets[4].1)
  offsets == [
    (-far, -near),
    (-near, -far),
    (near, -far),
    (far, -near),
    (far, near),
    (near, far),
    (-near, far),
    (-far, near),
  ]
    and near > 0
    and (far + near) * (far + near) >= 2 * far * far
}

// An octagon around all that's within `radius` inches of the segment between two points.
pub fn Shape.around(from: Point, to: Point, radius: Int) -> Shape {
  claim if from == to and radius > 0 { is_octagon(result, from, radius) }

  axis = Axis.between(from, to)
  length = if from == to { 0 } else { geometry.nearest_int(from.inches_to(to).ceil()) }
  half_side = (radius * 415).ceil_div(1000)  // just over the tangent of 22.5 degrees
  prove if radius > 0 { 1000 * (radius + half_side) >= 1415 * radius }

  Shape([
    axis.at(-radius, -half_side),
    axis.at(-half_side, -radius),
    axis.at(length + half_side, -radius),
    axis.at(length + radius, -half_side),
    axis.at(length + radius, half_side),
    axis.at(length + half_side, radius),
    axis.at(-half_side, radius),
    axis.at(-radius, half_side),
  ])
}

const directions: List<(F64, F64)> = List.filled_by(24, at => {
  angle = tau * F64(at) / 24.0
  (angle.cos(), angle.sin())
})

// Its corners are `inches` from the center, and its sides are less than 1% nearer.
pub fn Shape.disc(center: Point, inches: F64) -> Shape {
  radius = inches * F64(units_per_inch)
  Shape(directions.map(((east, north)) => Point {
    x: center.x + geometry.nearest_int(east * radius),
    y: center.y + geometry.nearest_int(north * radius),
  }))
}

pub fn Shape.center(self) -> Point {
  Point {
    x: @corners.sum(corner => corner.x) / @corners.size,
    y: @corners.sum(corner => corner.y) / @corners.size,
  }
}

// A point on the edge counts.
pub fn Shape.covers(self, point: Point) -> Bool {
  for at, corner in @corners {
    if is_right(corner, @corners[(at + 1) % @corners.size], point) { return false }
  }

  true
}

pub spec fn divides(from: Point, to: Point, left: Shape, right: Shape) -> Bool {
  from != to
    and (every corner in left.corners { leftness(from, to, corner) >= 0 })
    and (every corner in right.corners { leftness(from, to, corner) <= 0 })
}

// What it means not to overlap: some straight line has one shape on each side.
pub spec fn are_apart(a: Shape, b: Shape) -> Bool {
  any from: Point {
    any to: Point { divides(from, to, a, b) or divides(from, to, b, a) }
  }
}

pub inline fn Shape.avoids(self, other: Shape) -> Bool {
  claim if result { are_apart(self, other) }

  @is_west_or_south_of(other)
    or other.is_west_or_south_of(self)
    or @has_edge_facing(other)
    or other.has_edge_facing(self)
}

pub fn Shape.avoids_all(self, others: [Shape]) -> Bool {
  claim if result {
    every other in others { are_apart(self, other) }
  }

  others.all(other => @avoids(other))
}

// The quick test, which settles nearly every pair.
fn Shape.is_west_or_south_of(self, other: Shape) -> Bool {
  claim if result { are_apart(self, other) }

  // The dividing line is the east side of this shape's box.
  prove if @high.x <= other.low.x {
    divides(Point { x: @high.x, y: 0 }, Point { x: @high.x, y: 1 }, self, other)
  }

  // Or else it's the north side.
  prove if @high.y <= other.low.y {
    divides(Point { x: 1, y: @high.y }, Point { x: 0, y: @high.y }, self, other)
  }

  @high.x <= other.low.x or @high.y <= other.low.y
}

// Testing this shape's own corners too means that the answer doesn't rely on its being convex.
fn Shape.has_edge_facing(self, other: Shape) -> Bool {
  claim if result { are_apart(self, other) }

  for at, from in @corners {
    to = @corners[(at + 1) % @corners.size]
    if from != to
        and other.corners.all(corner => not is_left(from, to, corner))
        and @corners.all(corner => not is_right(from, to, corner)) {
      return true
    }
  }

  false
}
