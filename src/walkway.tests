import ./samples { long_lot, spot }

fn is_passable(in_lot: [(Int, Int)], onward: [(Int, Int)]) -> Bool {
  site = Site.from_drawing(long_lot(70, spot(100, 85))) else panic("it's a lot")
  Walkway(
    Space(site.rows[0], :side_space, 1200),
    in_lot.map(((x, y)) => spot(x, y).point()),
    onward.map(((x, y)) => spot(x, y).point()),
  ).is_passable(site)
}

test "a path may bend outside the lot, but not leave it early or twice" {
  expect is_passable([(50, 65)], [(50, 80), (100, 85)])
  expect not is_passable([(50, 69)], [(50, 80), (100, 85)])
  expect not is_passable([(50, 65)], [(50, 80), (70, 65), (100, 85)])
}
