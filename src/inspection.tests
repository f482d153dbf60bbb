// Inspects whole plans against SPEC.md. It takes only the corners of what's painted, and measures
// them with survey.tests. Lengths are in feet.
import ./drawing { Aisle, Drawing, Spot }
import ./helpers { parking_of }
import ./mazes { maze }
import ./parking { Parking }
import ./plan { Plan }
import ./samples { gridiron, horseshoe, jumble, random_lots, thicket, varied }
import ./sizes { Sizes }
import ./standards { Kind }
import ./survey {
  Line, Patch, Vector, cross, curb_of, departures, depth_in, dot, encloses, feet, is_one_way,
  length, lot_of, narrowest, overlap, paint, pieces_of, place, rule_for, sides, slack, to_left,
  unit, width_of,
}
import ./walkway { Walkway }

fn pavement(aisle: Aisle, sizes: Sizes) -> List<Vector> {
  (from, to) = (place(aisle.from), place(aisle.to))
  left = to_left(to - from) * width_of(aisle, sizes) / 2
  [from - left, to - left, to + left, from + left]
}

fn is_paved(drawn: Drawing, ground: Patch) -> Bool {
  encloses(lot_of(drawn), ground.inner())
    and drawn.islands.all(island => not overlap(ground.inner(), curb_of(island)))
    and drawn.trees.all(tree => depth_in(ground.inner(), place(tree.at)) < -F64(tree.radius) / 12)
}

fn inspect_ground(drawn: Drawing, painted: [Patch]) {
  for at, space in painted {
    neighbors = painted[..at].filter(other => length(other.middle() - space.middle()) < 60.0)
    taken = neighbors.map(other => other.outline())
      + drawn.aisles.map(aisle => pavement(aisle, drawn.sizes))
    expect is_paved(drawn, space) and taken.all(polygon => not overlap(space.inner(), polygon))
  }
}

// An entrance is at a whole inch of its edge, so the last half inch on each side isn't certain. Nor
// is the edge, where two are as near.
fn inspect_entrance(drawn: Drawing, entrance: Spot, painted: [Patch]) {
  (lot, at) = (lot_of(drawn), place(entrance))
  nearest = sides(lot).filter(edge => edge.feet_to(at) < depth_in(lot, at).abs() + 1.0 / 24)
  expect nearest.any(edge => {
    left = to_left(edge.span())
    inward = if depth_in(lot, edge.at(0.5) + left * slack) > 0.0 { left } else { -left }
    opening = unit(edge.span()) * (F64(drawn.sizes.two_way - 1) / 12)
    stripe = inward * (F64(drawn.sizes.standard_length) / 12 + 3.0)
    clear = Patch { corner: edge.nearest(at) - opening / 2, opening, stripe }
    painted.all(space => not overlap(space.inner(), clear.outline()))
  })
}

// A slanted stall has to be deep enough for the whole of a rectangle at its angle.
fn inspect_size(sizes: Sizes, aisle: Aisle, kind: Kind, stall: Patch) {
  is_left = cross(place(aisle.to) - place(aisle.from), stall.stripe) > 0.0
  (angle, is_compact) = if is_left {
    (aisle.left, aisle.is_left_compact)
  } else {
    (aisle.right, aisle.is_right_compact)
  }

  expect kind == :accessible or kind == if is_compact { :compact } else { :standard }

  inches = if kind == :compact {
    (sizes.compact_width, sizes.compact_length)
  } else {
    (sizes.standard_width, sizes.standard_length)
  }

  (wide, long) = (F64(inches.0) / 12, F64(inches.1) / 12)
  turn = rule_for(angle else panic("that side has no stalls"), sizes).0.to_radians()
  expect stall.width() > wide - slack and length(stall.stripe) > long - slack
  expect cross(unit(stall.opening), stall.stripe).abs()
    > long * turn.sin() + wide * turn.cos() - slack
}

fn inspect_backing(drawn: Drawing, aisle: Aisle, stall: Patch) {
  (travel, heading) = (unit(place(aisle.to) - place(aisle.from)), unit(stall.stripe))
  angle = if cross(travel, heading) > 0.0 { aisle.left } else { aisle.right }
  (degrees, needed) = rule_for(angle else panic("that side has no stalls"), drawn.sizes)
  expect (dot(travel, heading).acos().to_degrees() - degrees).abs() < 0.5

  behind = Patch { ..stall, stripe: -heading * needed / cross(travel, heading).abs() }
  expect is_paved(drawn, behind) and encloses(pavement(aisle, drawn.sizes), behind.inner())

  // From the stall's mouth to where its car stops, a tape goes on across the narrowest aisle.
  more = narrowest(aisle, drawn.sizes) - needed
  if more <= 0.0 { return }
  back = travel * dot(behind.stripe, travel)
  rest = Patch {
    corner: stall.corner + behind.stripe,
    opening: stall.opening - back,
    stripe: unit(behind.stripe - back) * more,
  }

  expect is_paved(drawn, rest)
}

// Whether 3 ft of path along this line misses the trees, the islands and the `parked` cars.
fn is_clear(drawn: Drawing, parked: [List<Vector>], piece: Line) -> Bool {
  blocked = drawn.islands.map(island => curb_of(island)) + copy parked
  blocked.all(
    polygon => piece.feet_from(polygon) > 1.5 - slack and depth_in(polygon, piece.from) < 0.0
  ) and drawn.trees.all(tree => piece.feet_to(place(tree.at)) > F64(tree.radius) / 12 + 1.5 - slack)
}

fn inspect_access(parking: Parking, stall: Patch) {
  expect stall.width() > 11.0 - slack
  is_square = dot(unit(stall.opening), unit(stall.stripe)).abs() < 0.01
  expect parking.walkways.any(path => {
    side = paint(path.side_space)
    shared =
      stall.outline().count(own => side.outline().any(corner => length(corner - own) < slack))
    is_on_passengers_side = cross(stall.stripe, side.middle() - stall.middle()) < 0.0
    shared == 2 and (is_square or is_on_passengers_side)
  })
}

fn inspect_path(drawn: Drawing, parking: Parking, path: Walkway) {
  (side, points) = (paint(path.side_space), path.points.map(point => feet(point)))
  expect parking.spaces.has(path.side_space) and side.width() > 5.0 - slack
  expect depth_in(side.outline(), points[0]) > 1.5
  expect drawn.door is some(door) and length(points[points.size - 1] - place(door)) < 2.0

  parked =
    parking.spaces.filter(space => space.kind != :side_space).map(space => paint(space).outline())
  pieces = pieces_of(path)
  expect pieces.all(piece => is_clear(drawn, parked, piece))

  // It can't have left the lot before a bend at the boundary.
  lot = lot_of(drawn)
  way_out = points.find_where(point => depth_in(lot, point).abs() < 2.0) else pieces.size
  expect pieces[..way_out].all(piece => piece.feet_from(lot) > 1.5 - slack)
  expect pieces.first_items(path.legs_in_lot)
    .all(piece => piece.feet_from(lot_of(drawn)) > 1.5 - slack)
  expect departures(lot_of(drawn), pieces) <= 1
}

fn inspect(drawn: Drawing) {
  parking = parking_of(Plan(drawn))
  painted = parking.spaces.map(space => paint(space))
  inspect_ground(drawn, painted)
  for entrance in drawn.entrances { inspect_entrance(drawn, entrance, painted) }

  // These two are what the map and the sheet show.
  for aisle in drawn.aisles {
    expect aisle.is_one_way() == is_one_way(aisle)
      and F64(aisle.width(drawn.sizes)) == width_of(aisle, drawn.sizes) * 12
  }

  for space in parking.spaces {
    if space.kind != :side_space {
      inspect_size(drawn.sizes, drawn.aisles[space.row.aisle_index], space.kind, paint(space))
      inspect_backing(drawn, drawn.aisles[space.row.aisle_index], paint(space))
    }

    if space.kind == :accessible { inspect_access(parking, paint(space)) }
  }

  for path in parking.walkways { inspect_path(drawn, parking, path) }
}

test "any lot passes inspection" (seed: u16) { inspect(jumble(seed)) }

test "any lot passes inspection with its aisles marked one-way" (seed: u16) {
  var drawn = jumble(seed)
  for edit aisle in drawn.aisles { aisle.is_always_one_way = true }
  inspect(drawn)
}

test "any lot passes inspection with an entrance across from the middle of each aisle" (seed: u16) {
  drawn = jumble(seed)
  entrances = drawn.aisles.map(aisle => Spot {
    x: (aisle.from.x + aisle.to.x) / 2,
    y: (aisle.from.y + aisle.to.y) / 2,
  })

  inspect(Drawing { ..drawn, entrances })
}

test "any lot with things around its door passes inspection" (seed: u16) { inspect(thicket(seed)) }

test "any lot that's drawn on a grid passes inspection" (seed: u16) { inspect(gridiron(seed)) }

test "any lot that wraps around the school passes inspection" (seed: u16) {
  inspect(horseshoe(seed))
}

test "any maze passes inspection" (seed: u16) { inspect(maze(seed)) }

test "a lot of any kind passes inspection at any sizes" (seed: u16) {
  inspect(varied(random_lots(seed)[each(0..4)], seed))
}

test "a lot of any kind passes inspection where aisles have to be wider than cars need" (
  seed: u16,
) {
  drawn = random_lots(seed)[each(0..4)]
  inspect(Drawing { ..drawn, sizes: Sizes { behind_90: 240, two_way: 360, one_way: 300 } })
}

test "any maze passes inspection at any sizes" (seed: u16) { inspect(maze(seed, is_varied: true)) }

test "no stall takes the last fraction of an inch of a skewed aisle" { inspect(jumble(4)) }

test "the lots that are inspected have plenty to inspect" {
  counts = List.filled_by(50, seed => Plan(jumble(u16(seed))).counts)
  expect counts.sum(each => each.standard) > 500
  expect counts.all(each => each.accessible >= each.accessible_needed())
}

test "the lots of any sizes have plenty of compact stalls, and of accessible ones among them" {
  plans = List.filled_by(50, seed => Plan(varied(jumble(u16(seed)), u16(seed))))
  spaces = plans.flat_map(plan => parking_of(plan).spaces)
  expect spaces.count(space => space.kind == :compact) > 200
  expect spaces.count(
    space => space.kind == :accessible and space.row.aisle.is_compact(space.row.side)
  ) > 10
}
