// Inspects whole plans against SPEC.md. It takes only the corners of what's painted, and measures
// them with survey.tests. Lengths are in feet.
import ./drawing { Aisle, Drawing }
import ./mazes { maze }
import ./parking { Parking }
import ./plan { Plan }
import ./samples { jumble }
import ./survey {
  Line, Patch, Vector, cross, curb_of, depth_in, dot, encloses, feet, length, lot_of, overlap,
  paint, place, sides, slack, to_left, unit,
}

fn pavement(aisle: Aisle) -> List<Vector> {
  (from, to) = (place(aisle.from), place(aisle.to))
  left = to_left(to - from) * F64(aisle.width()) / 24
  [from - left, to - left, to + left, from + left]
}

fn is_paved(drawn: Drawing, ground: Patch) -> Bool {
  encloses(lot_of(drawn), ground.inner())
    and drawn.islands.all(island => not overlap(ground.inner(), curb_of(island)))
    and drawn.trees.all(tree => depth_in(ground.inner(), place(tree.at)) < -F64(tree.radius) / 12)
}

fn inspect_ground(drawn: Drawing, painted: [Patch]) {
  for at, space in painted {
    neighbors = painted[..at].filter(other => length(other.middle() - space.middle()) < 60.0)
    taken = neighbors.map(other => other.outline()) + drawn.aisles.map(aisle => pavement(aisle))
    expect is_paved(drawn, space) and taken.all(polygon => not overlap(space.inner(), polygon))
  }
}

fn inspect_backing(drawn: Drawing, aisle: Aisle, stall: Patch) {
  expect stall.width() > 9.0 - slack and length(stall.stripe) > 18.0 - slack

  (travel, heading) = (unit(place(aisle.to) - place(aisle.from)), unit(stall.stripe))
  degrees = dot(travel, heading).acos().to_degrees().round().to_int()
  expect degrees == 90 or aisle.is_one_way()
  needed = match degrees {
    some(30) => 12.0
    some(45) => 14.0
    some(60) => 18.0
    some(75) => 22.0
    some(90) => 24.0
    else => panic("it doesn't face the traffic")
  }

  behind = Patch { ..stall, stripe: -heading * needed / cross(travel, heading).abs() }
  expect is_paved(drawn, behind) and encloses(pavement(aisle), behind.inner())
}

// Whether 3 ft of path along this line misses the trees, the islands and the `parked` cars.
fn is_clear(drawn: Drawing, parked: [List<Vector>], piece: Line) -> Bool {
  blocked = drawn.islands.map(island => curb_of(island)) + copy parked
  blocked.all(
    polygon => piece.feet_from(polygon) > 1.5 - slack and depth_in(polygon, piece.from) < 0.0
  ) and drawn.trees.all(tree => piece.feet_to(place(tree.at)) > F64(tree.radius) / 12 + 1.5 - slack)
}

// How often a walk goes out of the lot. It's in or out all the way from one crossing to the next.
fn departures(lot: [Vector], pieces: [Line]) -> Int {
  var was_inside = true, count = 0
  for piece in pieces {
    shares = (sides(lot).filter_map(side => piece.crossing(side)) + [0.0, 1.0]).sorted_by(it => it)
    for at in 1..shares.size {
      depth = depth_in(lot, piece.at((shares[at - 1] + shares[at]) / 2))
      if was_inside and depth < -slack { count += 1 }
      if depth.abs() > slack { was_inside = depth > 0.0 }
    }
  }

  count
}

fn inspect_access(drawn: Drawing, parking: Parking, stall: Patch) {
  expect stall.width() > 11.0 - slack
  path = parking.walkways.first_where(candidate => {
    corners = paint(candidate.side_space).outline()
    stall.outline().count(own => corners.any(corner => length(corner - own) < slack)) == 2
  }) else panic("it has no side space")

  (side, points) = (paint(path.side_space), path.points.map(point => feet(point)))
  expect parking.spaces.has(path.side_space) and side.width() > 5.0 - slack
  expect depth_in(side.outline(), points[0]) > 1.5
  expect drawn.door is some(door) and length(points[points.size - 1] - place(door)) < 2.0

  parked =
    parking.spaces.filter(space => space.kind != :side_space).map(space => paint(space).outline())
  pieces = sides(points).first_items(points.size - 1)
  expect pieces.all(piece => is_clear(drawn, parked, piece))
  expect pieces.first_items(path.legs_in_lot)
    .all(piece => piece.feet_from(lot_of(drawn)) > 1.5 - slack)
  expect departures(lot_of(drawn), pieces) <= 1
}

fn inspect(drawn: Drawing) {
  parking = Plan(drawn).parking else panic("it's a lot")
  inspect_ground(drawn, parking.spaces.map(space => paint(space)))
  for space in parking.spaces {
    if space.kind != :side_space {
      inspect_backing(drawn, drawn.aisles[space.row.aisle_index], paint(space))
    }

    if space.kind == :accessible { inspect_access(drawn, parking, paint(space)) }
  }
}

test "any lot passes inspection" (seed: u16) { inspect(jumble(seed)) }

test "any maze passes inspection" (seed: u16) { inspect(maze(seed)) }

test "no stall takes the last fraction of an inch of a skewed aisle" { inspect(jumble(4)) }

test "the lots that are inspected have plenty to inspect" {
  counts = List.filled_by(50, seed => Plan(jumble(u16(seed))).counts)
  expect counts.sum(each => each.standard) > 500
  expect counts.count(each => each.accessible >= each.accessible_needed()) >= 45
}
