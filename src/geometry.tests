test "an axis measures along itself and to its left" {
  north = Axis.between(Point.from_inches(10, 10), Point.from_inches(10, 507))
  expect north.at(30, 4) == Point.from_inches(6, 40)
  expect north.measure(Point.from_inches(6, 40)) == (30.0, 4.0)
}

test "an axis points at its target, and its inch is never short" (x: i16, y: i16) {
  (origin, target) = (Point.from_inches(0, 0), Point.from_inches(x, y))
  axis = Axis.between(origin, target)
  (along, left) = axis.measure(target)
  expect (along - origin.inches_to(target)).abs() < 0.1 and left.abs() < 0.1
  expect 1.0 <= origin.inches_to(axis.at(1, 0)) < 1.000002
}
