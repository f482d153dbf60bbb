// The ground that a car backs over, as the stripes and the aisle define it. The checks use
// `Row.backing` for that ground, and `Row.beyond_backing` for the rest of the aisle's least width,
// so this proves that they leave none out. Nothing here is built.
part of row

// How far a point is down the aisle, and out from the aisle's edge. An inch is `scale` of either.
spec fn down(row: Row, point: Point) -> Int {
  (point.x - row.axis.origin.x) * row.axis.step.x + (point.y - row.axis.origin.y) * row.axis.step.y
}

spec fn out(row: Row, point: Point) -> Int {
  left = (point.y - row.axis.origin.y) * row.axis.step.x
    - (point.x - row.axis.origin.x) * row.axis.step.y
  row.side.sign * left - row.aisle_width() / 2 * scale(row)
}

spec fn scale(row: Row) -> Int {
  row.axis.step.x * row.axis.step.x + row.axis.step.y * row.axis.step.y
}

// The point is between the lines of the stall's stripes, which are the second and fourth sides of
// its outline, and no farther into the aisle than a car needs.
spec fn is_behind(point: Point, stall: Space) -> Bool {
  (corners, row) = (stall.outline.corners, stall.row)
  corners.size == 4
    and leftness(corners[1], corners[2], point) >= 0
    and leftness(corners[3], corners[0], point) >= 0
    and -row.backing_width() * scale(row) <= out(row, point) <= 0
}

pub proof fn backing_has_all_that_is_behind(stall: Space, point: Point) {
  require is_behind(point, stall)

  spec corners = stall.row.backing(stall.start, stall.end).corners
  claim corners.size == 4
    and every at in 0..4 { leftness(corners[at], corners[(at + 1) % 4], point) >= 0 }

  spec (row, start, end) = (stall.row, stall.start, stall.end)
  spec (sign, inward) = (row.side.sign, -row.backing_width())
  spec near_end = start - row.first_station()
  spec far_end = end - row.stripe.lean * row.backing_width() / row.stripe.depth
  spec (a, b, c, d) = as_on_left(corners, row.side)
  between_stripes(stall, point)
  rounded_outward(
    row.stripe,
    row.backing_width(),
    start,
    end,
    near_end,
    far_end,
    down(row, point),
    out(row, point),
    scale(row),
  )

  // These are the outline's four sides, in turn.
  leftness_in_row(row, a, near_end, inward, b, far_end, inward, point)
  leftness_in_row(row, b, far_end, inward, c, end, 0, point)
  leftness_in_row(row, c, end, 0, d, start, 0, point)
  leftness_in_row(row, d, start, 0, a, near_end, inward, point)  // the stall's first stripe
  prove sign * leftness(a, b, point) >= 0 and sign * leftness(b, c, point) >= 0
  prove sign * leftness(c, d, point) >= 0 and sign * leftness(d, a, point) >= 0
}

// For a stall that `is_usable`, all of that ground is between the aisle's edges, and between its
// start and the stall's end.
pub proof fn all_that_is_behind_is_aisle(stall: Space, point: Point) {
  require stall.row.first_station() <= stall.start, is_behind(point, stall)

  spec row = stall.row
  claim 0 <= down(row, point) <= stall.end * scale(row) by {
    between_stripes(stall, point)
    within_aisle(
      row.stripe,
      row.backing_width(),
      stall.start,
      stall.end,
      down(row, point),
      out(row, point),
      scale(row),
    )
  }

  claim -row.aisle_width() * scale(row) <= out(row, point) <= 0
}

// The point is across from the stall or from the ground that its car backs over. It's farther into
// the aisle than the car needs, but within the narrowest aisle of that kind.
spec fn is_across(point: Point, stall: Space) -> Bool {
  (row, inch) = (stall.row, scale(stall.row))
  narrowest = if row.aisle.is_one_way() { row.sizes.one_way } else { row.sizes.two_way }
  (stall.start - row.first_station()) * inch <= down(row, point) <= stall.end * inch
    and -narrowest * inch <= out(row, point) < -row.sizes.behind(row.angle) * inch
}

pub proof fn beyond_backing_has_all_that_is_across(stall: Space, point: Point) {
  require is_across(point, stall)

  spec rest = stall.row.beyond_backing(stall.start, stall.end)
  claim rest is some(ground) and ground.corners.size == 4 and every at in 0..4 {
    leftness(ground.corners[at], ground.corners[(at + 1) % 4], point) >= 0
  }

  spec (row, first, end) = (stall.row, stall.start - stall.row.first_station(), stall.end)
  spec (near, far) = (-row.backing_width(), -row.aisle.least_width(row.sizes))
  step_has_length(row)
  prove far < near and first < end
  some(ground) = rest else return
  spec (a, b, c, d) = as_on_left(ground.corners, row.side)
  inside_rectangle(first, end, far, near, down(row, point), out(row, point), scale(row))
  leftness_in_row(row, a, first, far, b, end, far, point)
  leftness_in_row(row, b, end, far, c, end, near, point)
  leftness_in_row(row, c, end, near, d, first, near, point)
  leftness_in_row(row, d, first, near, a, first, far, point)
  prove row.side.sign * leftness(a, b, point) >= 0 and row.side.sign * leftness(b, c, point) >= 0
  prove row.side.sign * leftness(c, d, point) >= 0
  prove row.side.sign * leftness(d, a, point) >= 0
}

proof fn inside_rectangle(
  first: Int,
  end: Int,
  far: Int,
  near: Int,
  along: Int,
  outward: Int,
  inch: Int,
) {
  require first < end, far < near
  require first * inch <= along <= end * inch, far * inch <= outward <= near * inch
  claim (end - first) * (outward - far * inch) >= 0 and (near - far) * (along - end * inch) <= 0
  claim (first - end) * (outward - near * inch) >= 0 and (far - near) * (along - first * inch) <= 0
}

proof fn within_aisle(
  stripe: Stripe,
  width: Int,
  start: Int,
  end: Int,
  along: Int,
  outward: Int,
  inch: Int,
) {
  require inch >= 0,
    -width * inch <= outward <= 0,
    is_between(stripe, start, end, along, outward, inch)
  require (stripe.lean * width).ceil_div(stripe.depth) <= start
  claim 0 <= along <= end * inch

  prove stripe.lean * width * inch <= stripe.depth * start * inch
}

// The stripe through the point meets the aisle's edge between the two stations.
spec fn is_between(
  stripe: Stripe,
  start: Int,
  end: Int,
  along: Int,
  outward: Int,
  inch: Int,
) -> Bool {
  stripe.depth * start * inch
    <= stripe.depth * along - stripe.lean * outward
    <= stripe.depth * end * inch
}

proof fn between_stripes(stall: Space, point: Point) {
  require is_behind(point, stall)

  spec row = stall.row
  claim is_between(
    row.stripe,
    stall.start,
    stall.end,
    down(row, point),
    out(row, point),
    scale(row),
  )
  claim scale(row) >= 0

  spec (lean, depth, corners) = (row.stripe.lean, row.stripe.depth, stall.outline.corners)
  spec (a, b, c, d) = as_on_left(corners, row.side)
  leftness_in_row(row, a, stall.start, 0, d, stall.start + lean, depth, point)
  leftness_in_row(row, b, stall.end, 0, c, stall.end + lean, depth, point)
}

// The point is inside each of the four sides, because both far corners are rounded outward.
proof fn rounded_outward(
  stripe: Stripe,
  width: Int,
  start: Int,
  end: Int,
  near_end: Int,
  far_end: Int,
  along: Int,
  outward: Int,
  inch: Int,
) {
  require start < end, inch >= 0, -width * inch <= outward <= 0
  require is_between(stripe, start, end, along, outward, inch)
  require near_end == start - (stripe.lean * width).ceil_div(stripe.depth)
  require far_end == end - stripe.lean * width / stripe.depth

  spec beyond = outward + width * inch
  claim (far_end - near_end) * beyond >= 0
  claim (end - far_end) * beyond - width * (along - far_end * inch) >= 0
  claim (start - end) * outward >= 0
  claim (near_end - start) * outward + width * (along - start * inch) >= 0
}

// Which side of a line a point is on can be worked out from the row's own measurements.
proof fn leftness_in_row(
  row: Row,
  from: Point,
  station: Int,
  outward: Int,
  to: Point,
  to_station: Int,
  to_outward: Int,
  point: Point,
) {
  require is_at(from, row, station, outward), is_at(to, row, to_station, to_outward)
  claim row.side.sign * leftness(from, to, point)
    == (to_station - station) * (out(row, point) - outward * scale(row))
      - (to_outward - outward) * (down(row, point) - station * scale(row))
}
