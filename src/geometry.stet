// Exact plane geometry. X runs east and y runs north.
//
// Points are whole millionths of an inch, so whether two shapes overlap is decided with no
// tolerance, and shapes that only touch don't overlap.

pub const units_per_inch = 1_000_000

pub data Point { x: Int, y: Int }

pub fn Point.from_inches(x: Int, y: Int) -> Point {
  Point { x: x * units_per_inch, y: y * units_per_inch }
}

pub fn Point.inches_to(self, other: Point) -> F64 {
  (east, north) = (F64(other.x - @x), F64(other.y - @y))
  (east * east + north * north).sqrt() / F64(units_per_inch)
}

pub fn nearest_int(value: F64) -> Int { value.round().to_int() else panic("lengths are finite") }

pub spec fn is_within(a: Point, b: Point, units: Int) -> Bool {
  (a.x - b.x) * (a.x - b.x) + (a.y - b.y) * (a.y - b.y) < units * units
}

pub fn is_near(a: Point, b: Point, units: Int) -> Bool {
  claim result == is_within(a, b, units)

  (east, north, reach) = (i128(a.x - b.x), i128(a.y - b.y), i128(units))
  east * east + north * north < reach * reach
}

// Positive if `point` is left of the line through `from` and `to`, and 0 if it's on it.
pub spec fn leftness(from: Point, to: Point, point: Point) -> Int {
  (to.x - from.x) * (point.y - from.y) - (to.y - from.y) * (point.x - from.x)
}

pub fn is_left(from: Point, to: Point, point: Point) -> Bool {
  claim result == (leftness(from, to, point) > 0)

  i128(to.x - from.x) * i128(point.y - from.y) > i128(to.y - from.y) * i128(point.x - from.x)
}

pub fn is_right(from: Point, to: Point, point: Point) -> Bool {
  claim result == (leftness(from, to, point) < 0)

  i128(to.x - from.x) * i128(point.y - from.y) < i128(to.y - from.y) * i128(point.x - from.x)
}

// A tape stretched from `origin`, of which `step` is one inch. The step is rounded once, so all
// that is measured from one axis lines up exactly, whichever way it points.
pub data Axis { origin: Point, step: Point }

// Points east if `from` and `to` are the same.
pub fn Axis.between(from: Point, to: Point) -> Axis {
  claim if from != to {
    result.step.x.sign() == (to.x - from.x).sign()
      and result.step.y.sign() == (to.y - from.y).sign()
  }

  if from == to { return Axis { origin: from, step: Point.from_inches(1, 0) } }
  inches = from.inches_to(to)
  step = Point { x: per_inch(to.x - from.x, inches), y: per_inch(to.y - from.y, inches) }
  Axis { origin: from, step }
}

type Positive = Int where it > 0

// Rounds away from zero, so that an inch on an axis is never short.
fn per_inch(units: Int, inches: F64) -> Int {
  if units == 0 { return 0 }
  share = F64(units.abs()) / (inches * F64(units_per_inch))
  size = Positive(nearest_int((share * F64(units_per_inch)).ceil()))
  if units < 0 { -size } else { size }
}

// The point that's `along` inches down the axis, and `left` inches to its left.
pub fn Axis.at(self, along: Int, left: Int) -> Point {
  Point {
    x: @origin.x + along * @step.x - left * @step.y,
    y: @origin.y + along * @step.y + left * @step.x,
  }
}

// The inverse of `at`.
pub fn Axis.measure(self, point: Point) -> (F64, F64) {
  (east, north) = (F64(point.x - @origin.x), F64(point.y - @origin.y))
  (x, y) = (F64(@step.x), F64(@step.y))
  scale = x * x + y * y
  ((east * x + north * y) / scale, (north * x - east * y) / scale)
}
