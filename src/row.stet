// One side of an aisle, and the spaces that can be striped along it.
part backing

import ./drawing { Aisle, Side }
import ./geometry { Axis, Point, leftness }
import ./shape { Shape }
import ./sizes { Sizes }
import ./standards { Angle, Kind, Rectangle, Stripe, has_room_for, is_as_wide_as, is_at_angle }

// Places in a row are stations: inches from the aisle's start, measured along its edge.
pub type Row {
  pub readonly aisle_index: Size,
  pub readonly aisle: Aisle,
  pub readonly side: Side,
  pub readonly angle: Angle,
  pub readonly axis: Axis,
  pub readonly sizes: Sizes,
  pub readonly kind: Kind,  // the stall that it's made for
  pub readonly stripe: Stripe,
}
  claim @aisle.angle(@side) == @angle and @axis == @aisle.axis()
  claim @aisle.width(@sizes) >= @sizes.behind(@angle)
  claim @stripe == @angle.stripe(@sizes.rectangle(@kind))
  claim is_at_angle(@stripe, @angle)
  claim has_room_for(
    @sizes.rectangle(@kind),
    @stripe,
    @angle.frontage(@sizes.rectangle(@kind).width),
  )
  claim (@kind == :standard) != @aisle.is_compact(@side)
  // Traffic beside slanted stalls goes only the way that the axis points.
  claim if @angle != :deg90 { @aisle.is_one_way() }
  claim (@aisle.to.x - @aisle.from.x) * @axis.step.x + (@aisle.to.y - @aisle.from.y) * @axis.step.y
    > 0

// A compact side has a second, deeper row on the same ground, for accessible stalls alone.
pub fn rows_beside(aisle_index: Size, aisle: Aisle, side: Side, sizes: Sizes) -> List<Row> {
  claim every row in result {
    row.aisle_index == aisle_index and row.aisle == aisle and row.sizes == sizes
  }

  angle = aisle.angle(side) else return []
  kinds: List<Kind> = if aisle.is_compact(side) { [:compact, :accessible] } else { [:standard] }
  kinds.map(kind => {
    stripe = angle.stripe(sizes.rectangle(kind))
    Row { aisle_index, aisle, side, angle, axis: aisle.axis(), sizes, kind, stripe }
  })
}

// Whether it's that second row, which never has standard or compact stalls.
pub fn Row.is_only_for_accessible(self) -> Bool { @kind == :accessible }

pub fn Row.takes(self, kind: Kind) -> Bool {
  match kind {
    :standard | :compact => kind == @kind
    :accessible | :side_space => @kind != :compact
  }
}

pub fn Row.is_on(self, aisle_index: Size, side: Side) -> Bool {
  @aisle_index == aisle_index and @side == side
}

pub fn Row.frontage(self, kind: Kind) -> Int { @angle.frontage(@sizes.width_of(kind)) }
pub fn Row.aisle_width(self) -> Int { @aisle.width(@sizes) }

// How far a car backs into the aisle.
pub fn Row.backing_width(self) -> Int { @sizes.behind(@angle) }

// The point that's `outward` inches from the aisle's edge.
fn Row.at(self, station: Int, outward: Int) -> Point {
  @axis.at(station, @side.sign * (@aisle_width() / 2 + outward))
}

// The two ends of the stripe at a station. The mouth is on the aisle.
pub fn Row.mouth(self, station: Int) -> Point { @at(station, 0) }
pub fn Row.head(self, station: Int) -> Point { @at(station + @stripe.lean, @stripe.depth) }

// A car that turns in along a slanted stripe keeps moving the way that the axis points.
pub proof fn slanted_stripes_face_traffic(row: Row, station: Int) {
  spec (mouth, head, step) = (row.mouth(station), row.head(station), row.axis.step)
  spec advance = (head.x - mouth.x) * step.x + (head.y - mouth.y) * step.y
  claim if row.angle == :deg90 { advance == 0 } else { advance > 0 }

  // Going out from the aisle is square to the axis, so only the lean is left.
  prove advance == row.stripe.lean * (step.x * step.x + step.y * step.y)
  step_has_length(row)
}

proof fn step_has_length(row: Row) {
  claim row.axis.step.x * row.axis.step.x + row.axis.step.y * row.axis.step.y > 0

  prove row.axis.step.x != 0 or row.axis.step.y != 0
}

// The station of the stripe that runs through a point, or ends across from it.
pub fn Row.station_facing(self, point: Point) -> Int {
  (along, left) = @axis.measure(point)
  outward = left * F64(@side.sign) - F64(@aisle_width() / 2)
  geometry.nearest_int(along - F64(@stripe.lean) * (outward / F64(@stripe.depth)).clamp(0.0, 1.0))
}

// The ground between the stripes at two stations.
pub fn Row.outline(self, start: Int, end: Int) -> Shape {
  @shape([@mouth(start), @mouth(end), @head(end), @head(start)])
}

// The ground that a car backs over: the same stripes, carried on into the aisle. Both far
// corners are rounded outward.
pub fn Row.backing(self, start: Int, end: Int) -> Shape {
  (back, inward) = (@first_station(), -@backing_width())
  far_end = end - @stripe.lean * @backing_width() / @stripe.depth
  @shape([@at(start - back, inward), @at(far_end, inward), @mouth(end), @mouth(start)])
}

// The rest of the narrowest aisle that's allowed, all along the ground that a car backs over. It's
// none if that ground is as wide already.
pub fn Row.beyond_backing(self, start: Int, end: Int) -> Shape? {
  (near, far, first) = (-@backing_width(), -@aisle.least_width(@sizes), start - @first_station())
  if far >= near { return none }
  @shape([@at(first, far), @at(end, far), @at(end, near), @at(first, near)])
}

// A car backs out of a slanted stall toward the aisle's start, so it needs this much aisle before
// it.
pub fn Row.first_station(self) -> Int { (@stripe.lean * @backing_width()).ceil_div(@stripe.depth) }

// Takes corners that would go counterclockwise on the left side.
fn Row.shape(self, take corners: List<Point>) -> Shape {
  if @side is :right { corners.reverse() }
  Shape(corners)
}

// The point is at that station, and `outward` inches from the aisle's edge.
spec fn is_at(point: Point, row: Row, station: Int, outward: Int) -> Bool {
  (origin, step, left) =
    (row.axis.origin, row.axis.step, row.side.sign * (row.aisle_width() / 2 + outward))
  point.x == origin.x + station * step.x - left * step.y
    and point.y == origin.y + station * step.y + left * step.x
}

// Four corners in the order that they'd have on the left side.
spec fn as_on_left(corners: [Point], side: Side) -> (Point, Point, Point, Point) {
  require corners.size == 4

  if side == :left {
    (corners[0], corners[1], corners[2], corners[3])
  } else {
    (corners[3], corners[2], corners[1], corners[0])
  }
}

// It opens on the aisle's edge between two stations, and has the depth and the lean of its row.
spec fn is_striped(corners: [Point], row: Row, start: Int, end: Int) -> Bool {
  if corners.size != 4 { return false }
  (a, b, c, d) = as_on_left(corners, row.side)
  is_at(a, row, start, 0)
    and is_at(b, row, end, 0)
    and is_at(c, row, end + row.stripe.lean, row.stripe.depth)
    and is_at(d, row, start + row.stripe.lean, row.stripe.depth)
}

spec fn is_large_enough(kind: Kind, sizes: Sizes, stripe: Stripe, frontage: Int) -> Bool {
  standard = Rectangle { width: sizes.standard_width, length: sizes.standard_length }
  compact = Rectangle { width: sizes.compact_width, length: sizes.compact_length }
  match kind {
    :standard =>
      is_as_wide_as(standard.width, stripe, frontage) and has_room_for(standard, stripe, frontage)
    :compact =>
      is_as_wide_as(compact.width, stripe, frontage) and has_room_for(compact, stripe, frontage)
    :accessible =>
      is_as_wide_as(11 * 12, stripe, frontage) and has_room_for(standard, stripe, frontage)
    :side_space => is_as_wide_as(5 * 12, stripe, frontage)
  }
}

pub type Space {
  pub readonly row: Row,
  pub readonly kind: Kind,
  pub readonly start: Int,
  pub readonly end: Int,
  pub readonly outline: Shape,
}
  claim @end == @start + @row.frontage(@kind)
  claim is_large_enough(@kind, @row.sizes, @row.stripe, @end - @start)
  // A compact side has no standard stalls, and a standard side has no compact ones.
  claim if @kind is :standard | :compact { (@kind == :compact) == @row.aisle.is_compact(@row.side) }
  claim @outline == @row.outline(@start, @end)
  claim is_striped(@outline.corners, @row, @start, @end)

pub fn Space.new(row: Row, kind: Kind, start: Int) -> Space {
  require row.takes(kind)

  end = start + row.frontage(kind)
  spec stall = row.sizes.rectangle(row.kind)
  proof standards.frontage_gives_width(row.angle, row.stripe, row.sizes.width_of(kind))
  prove if kind != :side_space { has_room_for(stall, row.stripe, end - start) } by {
    standards.wider_has_room(stall, row.stripe, row.angle.frontage(stall.width), end - start)
  }

  Space { row, kind, start, end, outline: row.outline(start, end) }
}

pub fn Space.is_stall(self) -> Bool { @kind != :side_space }

// Whether the two share a whole stripe.
pub fn Space.adjoins(self, other: Space) -> Bool {
  (@end == other.start or @start == other.end) and @row == other.row
}

// A driver can back into a square stall, so its side space may be on either side. A slanted stall
// is entered nose first, and needs it on the passenger's side.
pub fn Space.is_side_space_for(self, stall: Space) -> Bool {
  is_on_right = if @row.side is :left { @start == stall.end } else { @end == stall.start }
  @adjoins(stall) and (is_on_right or @row.angle == :deg90)
}

// That side space really is on the right of a car that's facing the head of the stall.
pub proof fn side_space_is_on_passengers_side(side_space: Space, stall: Space) {
  require side_space.is_side_space_for(stall), stall.row.angle != :deg90

  spec (row, step) = (stall.row, stall.row.axis.step)
  spec (mouth, head) = (row.mouth(stall.start), row.head(stall.start))
  spec far = if side_space.start == stall.end { side_space.end } else { side_space.start }
  claim leftness(mouth, head, row.mouth(far)) < 0

  prove leftness(mouth, head, row.mouth(far))
    == row.side.sign * row.stripe.depth * (stall.start - far) * (step.x * step.x + step.y * step.y)
  step_has_length(row)
}
