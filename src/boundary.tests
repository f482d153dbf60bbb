fn points(corners: [(Int, Int)]) -> List<Point> { corners.map(((x, y)) => Point.from_inches(x, y)) }

// A square with a notch cut down into its north side.
fn notched(is_reversed: Bool) -> Boundary {
  corners = points([(0, 0), (90, 0), (90, 90), (60, 90), (60, 30), (30, 30), (30, 90), (0, 90)])
  Boundary.through(if is_reversed { corners.reversed() } else { corners }) else panic("it's simple")
}

fn block(west: Int, south: Int, east: Int, north: Int) -> Shape {
  Shape(points([(west, south), (east, south), (east, north), (west, north)]))
}

test "a shape may touch the boundary from inside" {
  expect notched(each(false, true)).holds(block(0, 0, 90, 30))
}

test "a shape isn't inside just because its corners are" {
  lot = notched(each(false, true))
  expect not lot.holds(block(10, 10, 80, 40))
  expect not lot.holds(block(30, 30, 60, 90))
  expect not lot.holds(block(-20, 20, -10, 40))
}

test "corners that don't enclose one piece of ground aren't a boundary" {
  expect Boundary.through([]) is none
  expect Boundary.through(points([(0, 0), (9, 0)])) is none
  expect Boundary.through(points([(0, 0), (9, 0), (5, 0)])) is none
  expect Boundary.through(points([(0, 0), (9, 9), (9, 0), (0, 9)])) is none
  expect Boundary.through(points([(0, 0), (9, 0), (9, 0), (0, 9)])) is none
  expect Boundary.through(points([(0, 0), (8, 0), (8, 8), (4, 0), (0, 8)])) is none
  expect Boundary.through(points([(0, 0), (4, 0), (8, 0), (0, 8)])) is not none
}

test "a walk crosses the boundary where it goes in or out, even at a corner or along an edge" {
  lot = notched(each(false, true))
  expect lot.crossings(Point.from_inches(10, 60), Point.from_inches(100, 60)) == 3
  expect lot.crossings(Point.from_inches(10, 10), Point.from_inches(-10, -10)) == 1
  grid = List.filled_by(36, n => Point.from_inches(n / 6 * 30 - 30, n % 6 * 30 - 30))
  for from in grid {
    for to in grid {
      expect (lot.crossings(from, to) % 2 == 0) == (lot.surrounds(from) == lot.surrounds(to))
    }
  }
}

test "inward is into the lot, whichever way it was drawn" {
  inward = notched(each(false, true)).inward_near(Point.from_inches(45, 35))
  expect inward.at(5, 0) == Point.from_inches(45, 25)
}

test "an edge passes near the points beside it and around its start, however long it is" {
  edge = Edge { from: Point.from_inches(-12000, -9000), to: Point.from_inches(12000, 9000) }
  near = points([(0, 0), (-12, 16), (12, -16), (-12020, -9000)])
  far = points([(-15, 20), (15, -20), (-12025, -9000), (12040, 9030), (-12000, 12000)])
  expect near.all(point => edge.passes_near(point, 25_000_000))
  expect not far.any(point => edge.passes_near(point, 25_000_000))
}
