// The ground as someone with a tape would find it, for tests that judge a plan. This uses none of
// the program's geometry or dimensions, so that it can catch a mistake in them. Lengths are in
// feet.
import ./drawing { Aisle, Drawing, Island, Spot }
import ./geometry { Point }
import ./row { Space }
import ./sizes { Sizes }
import ./standards { Angle }
import ./walkway { Walkway }

// A fortieth of an inch, for the rounding of a long aisle's direction.
pub const slack = 0.002

pub data Vector { x: F64, y: F64 }
pub Vector is vector

pub fn feet(point: Point) -> Vector { Vector { x: F64(point.x), y: F64(point.y) } / 12e6 }
pub fn place(spot: Spot) -> Vector { Vector { x: F64(spot.x), y: F64(spot.y) } / 12 }
pub fn dot(a: Vector, b: Vector) -> F64 { a.x * b.x + a.y * b.y }
pub fn cross(a: Vector, b: Vector) -> F64 { a.x * b.y - a.y * b.x }
pub fn length(a: Vector) -> F64 { dot(a, a).sqrt() }
pub fn unit(a: Vector) -> Vector { a / length(a) }
pub fn to_left(a: Vector) -> Vector { unit(Vector { x: -a.y, y: a.x }) }

pub data Line { from: Vector, to: Vector }

pub fn Line.span(self) -> Vector { @to - @from }
pub fn Line.at(self, share: F64) -> Vector { @from + @span() * share }

pub fn Line.nearest(self, point: Vector) -> Vector {
  if @from == @to { return @from }
  @at((dot(point - @from, @span()) / dot(@span(), @span())).clamp(0.0, 1.0))
}

pub fn Line.feet_to(self, point: Vector) -> F64 { length(@nearest(point) - point) }

// The share of this line that comes before the other one crosses it.
pub fn Line.crossing(self, other: Line) -> F64? {
  (turn, offset) = (cross(@span(), other.span()), other.from - @from)
  if turn.abs() < 1e-9 { return none }
  (own, others) = (cross(offset, other.span()) / turn, cross(offset, @span()) / turn)
  if 0.0 <= own <= 1.0 and 0.0 <= others <= 1.0 { own } else { none }
}

// How near it comes to the sides of a polygon.
pub fn Line.feet_from(self, polygon: [Vector]) -> F64 {
  var nearest = F64.infinity()
  for side in sides(polygon) {
    if @crossing(side) is not none { return 0.0 }
    nearest = min(min(nearest, @feet_to(side.from)), min(side.feet_to(@from), side.feet_to(@to)))
  }

  nearest
}

pub fn sides(polygon: [Vector]) -> List<Line> {
  List.filled_by(polygon.size, at => Line {
    from: polygon[at],
    to: polygon[(at + 1) % polygon.size],
  })
}

// How far a point is inside a polygon, by its winding angle. It's negative outside.
pub fn depth_in(polygon: [Vector], point: Vector) -> F64 {
  var turning = 0.0, nearest = F64.infinity()
  for side in sides(polygon) {
    (a, b) = (side.from - point, side.to - point)
    turning += cross(a, b).atan2(dot(a, b))
    nearest = min(nearest, side.feet_to(point))
  }

  if turning.abs() > 3.0 { nearest } else { -nearest }
}

fn sides_meet(a: [Vector], b: [Vector]) -> Bool { sides(a).any(side => side.feet_from(b) == 0.0) }

pub fn overlap(a: [Vector], b: [Vector]) -> Bool {
  sides_meet(a, b) or depth_in(a, b[0]) > 0.0 or depth_in(b, a[0]) > 0.0
}

pub fn encloses(outer: [Vector], inner: [Vector]) -> Bool {
  not sides_meet(outer, inner) and depth_in(outer, inner[0]) > 0.0
}

// A parallelogram. For a space, these are a corner on the aisle, its opening and one stripe.
pub data Patch { corner: Vector, opening: Vector, stripe: Vector }

pub fn paint(space: Space) -> Patch {
  corner = feet(space.row.mouth(space.start))
  Patch {
    corner,
    opening: feet(space.row.mouth(space.end)) - corner,
    stripe: feet(space.row.head(space.start)) - corner,
  }
}

pub fn Patch.width(self) -> F64 { cross(@opening, unit(@stripe)).abs() }
pub fn Patch.middle(self) -> Vector { @corner + (@opening + @stripe) / 2 }

pub fn Patch.outline(self) -> List<Vector> {
  [@corner, @corner + @opening, @corner + @opening + @stripe, @corner + @stripe]
}

// The outline less the slack, so that it doesn't overlap what it only touches.
pub fn Patch.inner(self) -> List<Vector> {
  (a, b) = (unit(@opening) * slack, unit(@stripe) * slack)
  Patch { corner: @corner + (a + b) / 2, opening: @opening - a, stripe: @stripe - b }.outline()
}

// The degrees, and the feet of aisle behind that the drawing asks for.
pub fn rule_for(angle: Angle, sizes: Sizes) -> (F64, F64) {
  match angle {
    :deg30 => (30.0, F64(sizes.behind_30) / 12)
    :deg45 => (45.0, F64(sizes.behind_45) / 12)
    :deg60 => (60.0, F64(sizes.behind_60) / 12)
    :deg75 => (75.0, F64(sizes.behind_75) / 12)
    :deg90 => (90.0, F64(sizes.behind_90) / 12)
  }
}

fn angles_of(aisle: Aisle) -> List<Angle> { [aisle.left, aisle.right].filter_map(angle => angle) }

pub fn is_one_way(aisle: Aisle) -> Bool {
  aisle.is_always_one_way or angles_of(aisle).any(angle => angle != :deg90)
}

pub fn narrowest(aisle: Aisle, sizes: Sizes) -> F64 {
  F64(if is_one_way(aisle) { sizes.one_way } else { sizes.two_way }) / 12
}

pub fn width_of(aisle: Aisle, sizes: Sizes) -> F64 {
  var width = narrowest(aisle, sizes)
  for angle in angles_of(aisle) { width = max(width, rule_for(angle, sizes).1) }
  width
}

pub fn lot_of(drawn: Drawing) -> List<Vector> { drawn.corners.map(spot => place(spot)) }

pub fn curb_of(island: Island) -> List<Vector> {
  (a, b) = (place(island.from), place(island.to))
  [a, Vector { x: a.x, y: b.y }, b, Vector { x: b.x, y: a.y }]
}

pub fn pieces_of(path: Walkway) -> List<Line> {
  List.filled_by(path.points.size - 1, at => Line {
    from: feet(path.points[at]),
    to: feet(path.points[at + 1]),
  })
}

// How often a walk goes out of the lot. It's in or out all the way from one crossing to the next.
pub fn departures(lot: [Vector], pieces: [Line]) -> Int {
  var was_inside = true, count = 0
  for piece in pieces {
    shares = (sides(lot).filter_map(side => piece.crossing(side)) + [0.0, 1.0]).sorted_by(it => it)
    for at in 1..shares.size {
      depth = depth_in(lot, piece.at((shares[at - 1] + shares[at]) / 2))
      if was_inside and depth < -slack { count += 1 }
      if depth.abs() > slack { was_inside = depth > 0.0 }
    }
  }

  count
}

test "polygons overlap if their sides cross, however slightly, or one is inside the other" {
  (east, north) = (Vector { x: 1.0, y: 0.0 }, Vector { x: 0.0, y: 1.0 })
  stall = Patch { corner: east * 0.0, opening: east * 9.0, stripe: north * 18.0 }
  fence = Patch { corner: north - east, opening: east * 11.0, stripe: north / 12 }
  post = Patch { corner: north + east, opening: east / 12, stripe: north / 12 }
  expect overlap(stall.inner(), fence.outline()) and not encloses(stall.outline(), fence.inner())
  expect overlap(stall.inner(), post.outline()) and overlap(post.inner(), stall.outline())
  expect encloses(stall.outline(), post.inner()) and encloses(stall.outline(), stall.inner())
  expect not overlap(stall.inner(), Patch { ..stall, corner: east * 9.0 }.outline())
  expect overlap(stall.inner(), Patch { ..stall, corner: east * 8.99 }.outline())
}
