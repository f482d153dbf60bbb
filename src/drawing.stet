// What the planner draws, in whole inches. Stalls aren't here, since they follow from it.
import ./boundary { Boundary }
import ./geometry { Axis, Point, units_per_inch }
import ./shape { Shape, is_octagon }
import ./sizes { Sizes }
import ./standards { Angle, foot }

// The drawing area is this far each way from its middle.
pub const max_coordinate = 1000 * foot

pub type Coordinate = Int where -max_coordinate <= it <= max_coordinate
pub data Spot { x: Coordinate, y: Coordinate }

pub fn Spot.point(self) -> Point {
  claim result.x == @x * units_per_inch and result.y == @y * units_per_inch

  Point.from_inches(@x, @y)
}

pub fn Spot.nearest_to(point: Point) -> Spot {
  Spot { x: nearest_inch(point.x), y: nearest_inch(point.y) }
}

fn nearest_inch(units: Int) -> Coordinate {
  (F64(units) / F64(units_per_inch)).round().to_int_clamped(-max_coordinate, max_coordinate)
}

pub fn Spot.moved(self, east: Int, north: Int) -> Spot? {
  Spot { x: try Coordinate.of(@x + east), y: try Coordinate.of(@y + north) }
}

// As seen by a driver going from an aisle's start to its end.
pub table Side | sign: Int {
  left         | 1
  right        | -1
}

// `from` and `to` are the ends of the center line. A side with no angle has no stalls.
pub data Aisle {
  from: Spot,
  to: Spot,
  left: Angle?,
  right: Angle?,
  is_always_one_way: Bool = false,
  is_left_compact: Bool = false,
  is_right_compact: Bool = false,
} where from != to, "an aisle can't end where it starts"

pub fn Aisle.angle(self, side: Side) -> Angle? {
  match side {
    :left => @left
    :right => @right
  }
}

pub fn Aisle.is_compact(self, side: Side) -> Bool {
  match side {
    :left => @is_left_compact
    :right => @is_right_compact
  }
}

// One-way traffic goes from the start to the end.
pub fn Aisle.is_one_way(self) -> Bool { @is_always_one_way or @has_slanted_stalls() }

pub fn Aisle.has_slanted_stalls(self) -> Bool { is_slanted(@left) or is_slanted(@right) }
fn is_slanted(angle: Angle?) -> Bool { angle is some(chosen) and chosen != :deg90 }

// The narrowest that an aisle with its traffic may be.
pub fn Aisle.least_width(self, sizes: Sizes) -> Int {
  if @is_one_way() { sizes.one_way } else { sizes.two_way }
}

// An aisle is just as wide as its traffic and its stalls need.
pub fn Aisle.width(self, sizes: Sizes) -> Int {
  claim result >= if @is_one_way() { sizes.one_way } else { sizes.two_way }
  claim every side: Side {
    if @angle(side) is some(angle) { result >= sizes.behind(angle) }
  }

  claim result % 2 == 0  // Each side has exactly half.

  max(@least_width(sizes), max(room_behind(@left, sizes), room_behind(@right, sizes)))
}

fn room_behind(angle: Angle?, sizes: Sizes) -> Int { sizes.behind(angle else return 0) }

fn Aisle.exact_length(self) -> F64 { @from.point().inches_to(@to.point()) }
pub fn Aisle.axis(self) -> Axis { Axis.between(@from.point(), @to.point()) }

// The length that stalls may use is rounded down, and the pavement that they stay off is rounded
// up.
pub fn Aisle.length(self) -> Int { geometry.nearest_int(@exact_length().floor()) }

pub fn Aisle.shape(self, sizes: Sizes) -> Shape {
  Shape.strip(@axis(), 0, geometry.nearest_int(@exact_length().ceil()), @width(sizes) / 2)
}

pub type Radius = Int where foot <= it <= max_coordinate

// `radius` is that of the ground that's kept clear around the trunk.
pub data Tree { at: Spot, radius: Radius = 4 * foot }

pub fn Tree.shape(self) -> Shape {
  claim is_octagon(result, @at.point(), @radius)

  Shape.around(@at.point(), @at.point(), @radius)
}

// A curbed rectangle, given by two opposite corners.
pub data Island { from: Spot, to: Spot }
  where from.x != to.x and from.y != to.y, "an island needs a width and a length"

pub fn Island.between(from: Spot, to: Spot) -> Island? {
  if from.x == to.x or from.y == to.y { none } else { Island { from, to } }
}

pub fn Island.shape(self) -> Shape {
  claim [@from, @to, Spot { x: @from.x, y: @to.y }, Spot { x: @to.x, y: @from.y }].all(
    corner => result.corners.has(corner.point())
  )

  (west, east) = (min(@from.x, @to.x), max(@from.x, @to.x))
  (south, north) = (min(@from.y, @to.y), max(@from.y, @to.y))
  corners = [(west, south), (east, south), (east, north), (west, north)]
  Shape(corners.map(((x, y)) => Point.from_inches(x, y)))
}

pub data Drawing {
  corners: List<Spot> = [],
  entrances: List<Spot> = [],  // each opens the boundary where that's nearest to it
  door: Spot? = none,
  trees: List<Tree> = [],
  islands: List<Island> = [],
  aisles: List<Aisle> = [],
  sizes: Sizes = Sizes {},
}

pub fn Drawing.obstacles(self) -> List<Shape> {
  @trees.map(tree => tree.shape()) + @islands.map(island => island.shape())
}

pub fn Drawing.boundary(self) -> Boundary? {
  Boundary.through(@corners.map(corner => corner.point()))
}
