import ./samples { aisle, spot }

fn row_of(drawn: Aisle, side: Side) -> Row { rows_beside(0, drawn, side, Sizes {})[0] }

test "a square stall is 9 by 18 ft, with 24 ft behind it" {
  row = row_of(aisle((0, 0), (100, 0)), :left)
  stall = Space(row, :standard, 0)
  expect (stall.outline.low, stall.outline.high) == (spot(0, 12).point(), spot(9, 30).point())
  backing = row.backing(stall.start, stall.end)
  expect (backing.low, backing.high) == (spot(0, -12).point(), spot(9, 12).point())
}

test "stalls on both sides of a westbound aisle lean west" {
  row = row_of(aisle((100, 0), (0, 0), :deg45, :deg60), each(Side.all))
  expect row.head(0).x < row.mouth(0).x and row.aisle.is_one_way()
}

test "an aisle is as wide as its needier side asks" {
  expect aisle((0, 0), (9, 0), :deg45, :deg60).width(Sizes {}) == 18 * 12
  expect aisle((0, 0), (9, 0), :deg90, :deg30).width(Sizes {}) == 24 * 12
  expect aisle((0, 0), (9, 0), :deg45, none).width(Sizes {}) == 14 * 12
  lane = aisle((0, 0), (9, 0), none, none)
  expect lane.width(Sizes {}) == 24 * 12
    and Aisle { ..lane, is_always_one_way: true }.width(Sizes {}) == 12 * 12
}

test "the ground behind a stall has all of both its stripes, carried on across the aisle" {
  angle = each(Angle.all)
  row = row_of(aisle((0, 0), (100, 0), angle, angle), each(Side.all))
  station = each(300, 500)
  (mouth, head) = (row.mouth(station), row.head(station))
  expect row.backing(300, 500).covers(Point {
    x: mouth.x - (head.x - mouth.x) * row.backing_width() / row.stripe.depth,
    y: mouth.y - (head.y - mouth.y) * row.backing_width() / row.stripe.depth,
  })
}
