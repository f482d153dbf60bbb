type Small = Int where 0 <= it <= 6
data Block { x: Small, y: Small, extra_width: Small, extra_height: Small }

fn Block.on(self, axis: Axis) -> Shape {
  (east, north) = (@x + @extra_width + 1, @y + @extra_height + 1)
  Shape([axis.at(@x, @y), axis.at(east, @y), axis.at(east, north), axis.at(@x, north)])
}

fn shape_of(corners: [(Int, Int)]) -> Shape {
  Shape(corners.map(((x, y)) => Point.from_inches(x, y)))
}

test "blocks overlap just when they share a square, however they're turned" (
  a: Block,
  b: Block,
  x: i8,
  y: i8,
) {
  axis = Axis.between(Point.from_inches(0, 0), Point.from_inches(x, y))
  shares_square = max(a.x, b.x) <= min(a.x + a.extra_width, b.x + b.extra_width)
    and max(a.y, b.y) <= min(a.y + a.extra_height, b.y + b.extra_height)
  expect a.on(axis).avoids(b.on(axis)) == not shares_square
}

test "a segment may run along a shape, but not through it or inside it" {
  square = shape_of([(0, 0), (4, 0), (4, 4), (0, 4)])
  expect square.avoids(shape_of([(-1, 0), (9, 0)]))
  expect square.avoids(shape_of([(3, 5), (5, 3)]))
  expect not square.avoids(shape_of([(0, 0), (4, 4)]))
  expect not square.avoids(shape_of([(2, 2), (2, 2)]))
}

fn check_rims(x: Int, y: Int, dx: Int, dy: Int) {
  (from, to) = (Point.from_inches(0, 0), Point.from_inches(x, y))
  heading = Axis.between(from, Point.from_inches(dx, dy))
  for origin in [from, to] {
    rim = Axis { ..heading, origin }.at(18, 0)

    // An axis's inch is off by up to two millionths, in length or in direction. This takes back
    // what that adds up to, along the segment and out to the rim.
    share = 2 * (18 + if origin == to { geometry.nearest_int(from.inches_to(to)) } else { 0 })
    inside = Point {
      x: rim.x - heading.step.x * share / 1_000_000,
      y: rim.y - heading.step.y * share / 1_000_000,
    }

    expect Shape.around(from, to, 18).covers(inside)
  }
}

test "the shape around a segment covers a full circle at each end" (x: i8, y: i8, dx: i8, dy: i8) {
  check_rims(x, y, dx, dy)
}

test "a long segment's far end is covered squarely to its side" { check_rims(118, 101, 107, -125) }
