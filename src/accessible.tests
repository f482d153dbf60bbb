import ./drawing { Drawing, Spot, Tree }
import ./helpers { parking_of }
import ./plan { Plan }
import ./samples { aisle, behind_strip, beside_school, empty_lot, island, long_lot, spot, u_lot }

// The points of each path, in feet, for a lot that has to get that many accessible stalls.
fn paths(drawn: Drawing, stalls: Int = 2) -> List<List<(F64, F64)>> {
  plan = Plan(drawn)
  expect plan.counts.accessible == stalls and plan.problems.is_empty()
  parking = parking_of(plan)
  parking.walkways.map(path => path.points.map(point => (F64(point.x) / 12e6, F64(point.y) / 12e6)))
}

// How far east a path is when it first gets as far north as `north`.
fn east_at(path: [(F64, F64)], north: F64) -> F64 {
  at = path.find_where(((_, y)) => y >= north) else panic("it stays south of there")
  ((x0, y0), (x1, y1)) = (path[at - 1], path[at])
  x0 + (x1 - x0) * (north - y0) / (y1 - y0)
}

fn feet_along(path: [(F64, F64)]) -> F64 {
  var feet = 0.0
  for at in 1..path.size {
    feet += (path[at].0 - path[at - 1].0).hypot(path[at].1 - path[at - 1].1)
  }

  feet
}

// The middle of the U's inner row of stalls, in its west arm.
const inner_row = 51.0

test "accessible stalls go opposite the door, though a bus lane is nearer to it" {
  expect paths(u_lot(spot(85, 380)), 4)
    .all(path => path[0].0 == inner_row and feet_along(path) < 60.0)
}

test "accessible stalls go opposite the door, though a driveway is nearer to it" {
  corners = [(0, 0), (224, 0), (224, 200), (200, 200), (200, 60), (0, 60)]
  drawn = Drawing {
    corners: corners.map(((x, y)) => spot(x, y)),
    entrances: [spot(0, 30), spot(212, 200)],
    aisles: [aisle((0, 30), (212, 30)), aisle((212, 30), (212, 200), none, none)],
    door: spot(120, 150),
  }

  expect paths(drawn) is [path] and path[0].1 == 51.0 and feet_along(path) < 105.0
}

test "a path leaves the lot and comes back, if that's the short way to a door that's in it" {
  expect paths(u_lot(spot(110, 380)), 4)
    .all(path => path[0].0 == inner_row and feet_along(path) < 80.0)
}

test "accessible stalls go by the gate in a fence that's between them and the door" {
  fence = [island((70, 60), (72, 300)), island((70, 305), (72, 600))]
  for path in paths(Drawing { ..u_lot(spot(85, 380)), islands: fence }, 4) {
    expect feet_along(path) < 140.0
    expect 301.5 <= east_at(path.map(((x, y)) => (y, x)), 71.0) <= 303.5
  }
}

test "a path goes through the opening in a planting strip" {
  drawn = behind_strip(120, 125, spot(100, 85))
  expect paths(drawn).all(path => 121.5 <= east_at(path, 65.0) <= 123.5)
  expect Plan(drawn).counts.total() is 42 | 43
}

test "a path goes through an opening of 4 ft, and turns outside the lot" {
  for path in paths(behind_strip(150, 154, spot(100, 75))) {
    expect 151.5 <= east_at(path, 65.0) <= 152.5
    expect path.any(((x, y)) => x > 150.0 and y > 70.0)
  }
}

test "a path goes around the end of a strip whose opening is under 3 ft" {
  var drawn = behind_strip(120, 125, spot(100, 85))
  drawn.islands[1].from.x = 120 * 12 + each(30, 35)
  expect paths(drawn).all(path => (east_at(path, 65.0) - 100.0).abs() >= 101.5)
}

test "a path goes around a tree in front of the door" {
  drawn = Drawing {
    ..long_lot(60, spot(100, 110)),
    trees: [Tree { at: spot(100, 95), radius: 12 * 12 }],
  }

  expect paths(drawn).all(path => 13.5 <= (east_at(path, 95.0) - 100.0).abs() <= 14.0)
}

test "a path goes around the building to a door in its side" {
  drawn = Drawing { ..long_lot(60, spot(200, 100)), islands: [island((0, 70), (200, 130))] }
  expect paths(drawn).all(path => 201.5 <= east_at(path, 70.0) <= 202.0)
}

test "a path leaves beside a planter that walls in the nearest way out" {
  planter = [island((85, 60), (115, 65)), island((85, 65), (90, 70)), island((110, 65), (115, 70))]
  drawn = Drawing { ..long_lot(70, spot(100, 85)), islands: planter }
  expect paths(drawn).all(path => 16.5 <= (east_at(path, 70.0) - 100.0).abs() <= 17.5)
}

test "a farther way out is better than stalls that cars can't reach" {
  var drawn = Drawing { ..long_lot(130, spot(100, 140)), islands: [island((0, 60), (200, 70))] }
  drawn.aisles.push(aisle((0, 100), (200, 100)))
  plan = Plan(drawn)
  expect plan.counts.accessible == 4 and plan.cut_off.all(stall => stall.kind == :standard)
}

test "a path gets to a door that's an inch from the slanted side of a tree's ground" {
  drawn = Drawing {
    ..long_lot(60, spot(105, 85)),
    trees: [Tree { at: spot(100, 80), radius: 7 * 12 }],
  }

  expect paths(drawn).all(path => path.last() is some((x, y)) and (x - 105.0).hypot(y - 85.0) < 2.0)
}

test "a path gets to a door in a fence, one side of which is walled in" {
  var yard = [
    island((90, 70), (95, 90)),
    island((90, 70), (110, 75)),
    island((105, 70), (110, 90)),
    island((90, 90), (110, 91)),
  ]
  yard[3].to.y = 90 * 12 + 1
  expect paths(Drawing { ..long_lot(60, spot(100, 90)), islands: yard })
    .all(path => path[path.size - 1].1 > 90.0)
}

// Planters stand between the stalls, except in one stretch of the north row. So the lot needs two
// accessible stalls, and only has room for them there.
fn cramped(west: Int, east: Int, door: Spot) -> Drawing {
  var drawn = long_lot(70, door)
  for x in 9..200 by 10 {
    drawn.islands.push(island((x, 0), (x + 1, 18)))
    if x < west or x >= east { drawn.islands.push(island((x, 42), (x + 1, 60))) }
  }

  drawn.islands.extend([island((west - 1, 42), (west, 60)), island((east, 42), (east + 1, 60))])
  drawn
}

// Walls the lot in, but for 4 ft of its north side.
fn with_one_opening(take drawn: Drawing, west: Int) -> Drawing {
  drawn.islands.extend([island((0, 60), (west, 70)), island((west + 4, 60), (200, 70))])
  drawn.islands.extend([
    island((-1, 0), (0, 70)),
    island((200, 0), (201, 70)),
    island((0, -1), (200, 0)),
  ])
  drawn
}

test "two stalls that only just fit are both placed, wherever the door is" {
  door = spot(each(20, 103, 110, 125, 180), each(-10, 30, 65, 80))
  expect not paths(cramped(100, each(127, 130, 133), door)).is_empty()
}

test "stalls are placed on either side of the only opening" {
  (east, opening) = each((131, 113), (133, 111), (140, 120))
  expect not paths(with_one_opening(cramped(100, east, spot(20, 85)), opening)).is_empty()
}

// A longer lot of that kind, whose north row has gaps of these widths, 100 ft apart.
fn planted(length: Int, gaps: [Int], door: Spot) -> Drawing {
  var drawn = Drawing {
    ..empty_lot(length, 70),
    entrances: [spot(0, 30)],
    aisles: [aisle((0, 30), (length, 30))],
    door,
  }

  for x in 9..length by 10 {
    drawn.islands.push(island((x, 0), (x + 1, 18)))
    gap = gaps.get(x / 100) else 0
    if x % 100 >= gap { drawn.islands.push(island((x, 42), (x + 1, 60))) }
  }

  for at, gap in gaps {
    drawn.islands.push(island((at * 100 + gap, 42), (at * 100 + gap + 1, 60)))
  }

  drawn
}

test "a lot that needs up to five stalls gets them all, where they only just fit" {
  // A stall with its side space takes 16 ft, and two that share one take 27.
  (length, gaps, needed): (Int, List<Int>, Int) = each(
    (300, [43], 3),
    (300, [16, 27], 3),
    (300, [16, 16, 16], 3),
    (450, [54], 4),
    (450, [16, 27, 16], 4),
    (550, [16, 54], 5),
  )

  counts = Plan(planted(length, gaps, spot(each(5, 30, 250), 85))).counts
  expect counts.accessible == counts.accessible_needed() == needed
}

test "outside the lot, a path keeps off its corners if there's room" {
  drawn = Drawing { ..long_lot(130, spot(100, 140)), islands: [island((0, 60), (200, 70))] }
  expect paths(drawn).all(path => (east_at(path, 130.0) - 100.0).abs() >= 101.5)
}

const blocked_door = "Short of 2 accessible stalls: a tree or an island blocks the door. Move the door out to clear ground."

test "a door in the middle of an island has no path" {
  plan = Plan(Drawing { ..long_lot(60, spot(100, 90)), islands: [island((50, 70), (150, 120))] })
  expect plan.counts.standard == 44 and plan.counts.accessible == 0
  expect plan.problems == [blocked_door]
}

test "the warning blames a door that's in the very corner of a building, or inside its wall" {
  plan = Plan(beside_school(each(spot(100, 90), spot(50, 71))))
  expect plan.counts.standard == 44 and plan.counts.accessible == 0
  expect plan.problems == [blocked_door]
}

test "moving a blocked door out by a foot cures it" {
  expect not paths(beside_school(spot(101, 89))).is_empty()
}

test "the warning doesn't blame a door that's on clear ground in a closed courtyard" {
  walls = [
    island((80, 70), (120, 75)),
    island((80, 105), (120, 110)),
    island((80, 75), (85, 105)),
    island((115, 75), (120, 105)),
  ]
  plan = Plan(Drawing { ..long_lot(60, spot(100, 90)), islands: walls })
  expect plan.counts.standard == 44 and plan.counts.accessible == 0
  expect plan.problems == ["Short of 2 accessible stalls: there's no room with a path to the door."]
}
