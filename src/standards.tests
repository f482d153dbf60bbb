test "the stripes are within a fifth of a degree of their angle" {
  angle = each(Angle.all)
  expect (F64(angle.depth).atan2(F64(angle.lean)).to_degrees() - F64(angle.degrees)).abs() < 0.2
}

test "both ends of each row of the ADA's table" {
  (least, most, needed) = each([
    (0, 0, 0),
    (1, 25, 1),
    (26, 50, 2),
    (51, 75, 3),
    (76, 100, 4),
    (101, 150, 5),
    (151, 200, 6),
    (201, 300, 7),
    (301, 400, 8),
    (401, 500, 9),
    (501, 550, 11),
    (951, 1000, 20),
    (1001, 1100, 21),
  ])
  expect accessible_needed(least) == needed and accessible_needed(most) == needed
}
