import ./samples { long_lot, spot }

// Points are in feet east, and inches north. The lot's north side is at 840.
fn is_passable(in_lot: [(Int, Int)], onward: [(Int, Int)]) -> Bool {
  site = Site.from_drawing(long_lot(70, spot(100, 85))) else panic("it's a lot")
  Walkway(
    Space(site.rows[0], :side_space, 1200),
    in_lot.map(((x, y)) => Point.from_inches(x * 12, y)),
    onward.map(((x, y)) => Point.from_inches(x * 12, y)),
  ).is_passable(site)
}

test "a path may bend outside the lot, but not leave it early or twice" {
  expect is_passable([(50, 819)], [(50, 960), (100, 1020)])
  expect not is_passable([(50, 828)], [(50, 960), (100, 1020)])
  expect not is_passable([(50, 819)], [(50, 960), (70, 780), (100, 1020)])
}

test "a path's way out is at the boundary, and isn't its start" {
  expect not is_passable([], [(100, 1020)])
  expect not is_passable([(100, each(780, 816))], [(100, 1020)])
  expect is_passable([(100, 817)], [(100, 1020)])
}
