import ./helpers { site_of }
import ./samples { long_lot, spot }

// Points are in feet east, and inches north. The lot's north side is at 840.
fn is_passable(in_lot: [(Int, Int)], onward: [(Int, Int)]) -> Bool {
  site = site_of(long_lot(70, spot(100, 85)))
  Walkway(
    Space(site.rows[0], :side_space, 1200),
    in_lot.map(((x, y)) => Point.from_inches(x * 12, y)),
    onward.map(((x, y)) => Point.from_inches(x * 12, y)),
  ).is_passable(site)
}

test "a path may bend outside the lot, but not leave it early or twice" {
  expect is_passable([(50, 819)], [(50, 960), (100, 1020)])
  expect not is_passable([(50, 828)], [(50, 960), (100, 1020)])
  expect not is_passable([(50, 819)], [(50, 960), (70, 780), (100, 1020)])
}

test "a path's way out is at the boundary, and isn't its start" {
  expect not is_passable([], [(100, 1020)])
  expect not is_passable([(100, each(780, 816))], [(100, 1020)])
  expect is_passable([(100, 817)], [(100, 1020)])
}

fn pins_along(bends: [(Int, Int)]) -> (List<(Int, Int)>, Size) {
  site = site_of(long_lot(70, spot(100, 85)))
  points = bends.map(((x, y)) => Point.from_inches(x * 12, y))
  path = Walkway.along(Space(site.rows[0], :side_space, 1170), points, site.boundary)
  (path.points[1..].map(point => (point.x / 12_000_000, point.y / 1_000_000)), path.legs_in_lot)
}

test "a path gets a bend for its way out, unless it has one there or stays in the lot" {
  expect pins_along([(100, 1020)]) == ([(100, 819), (100, 1020)], 1)
  expect pins_along([(100, 820), (100, 1020)]) == ([(100, 820), (100, 1020)], 1)
  expect pins_along([(100, 700), (50, 700)]) == ([(100, 700), (50, 700)], 2)
}
