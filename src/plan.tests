import ./drawing
import ./helpers { parking_of }
import ./sheet { crew_sheet }
import ./sizes { Sizes }
import ./standards
import ./samples {
  aisle, empty_lot, gridiron, horseshoe, island, jumble, long_lot, single_aisle, spot, thicket,
  with_compact,
}

// One letter for each space of the first aisle's side, in order.
fn pattern(drawn: Drawing, side: drawing.Side) -> Text {
  parking = parking_of(Plan(drawn))
  parking.spaces
    .filter(space => space.row.aisle_index == 0 and space.row.side == side)
    .sorted_by(space => space.start)
    .map(space => match space.kind {
      :standard => "s"
      :compact => "c"
      :accessible => "A"
      :side_space => "/"
    })
    .join("")
}

test "two square accessible stalls share a side space at the door" {
  drawn = Drawing { ..single_aisle(180), door: spot(50, 70) }
  expect pattern(drawn, :left) == "ssssA/Asssssssssssss"
  expect Plan(drawn).counts.total() == 39
}

test "in a row against the boundary, a path leaves at the head of its side space, and wastes no ground" {
  expect pattern(Drawing { ..single_aisle(180), door: spot(52, 70) }, :left)
    == "ssssA/Asssssssssssss"
}

test "the accessible stalls follow the door" {
  drawn = Drawing { ..single_aisle(180), door: spot(140, -10) }
  expect pattern(drawn, :right) == "ssssssssssssssA/Asss"
    and not pattern(drawn, :left).contains("A")
}

test "with room to walk past the heads of the stalls, a bay wastes no ground" {
  drawn = Drawing { ..empty_lot(180, 65), aisles: single_aisle(180).aisles, door: spot(52, 70) }
  expect Plan(drawn).counts.total() == 39
}

test "a slanted accessible stall has its side space on the passenger's side" {
  drawn = Drawing { ..empty_lot(120, 64), aisles: [aisle((0, 32), (120, 32), :deg45, :deg45)] }
  expect pattern(Drawing { ..drawn, door: spot(70, 70) }, :left).contains("A/")
  expect pattern(Drawing { ..drawn, door: spot(70, -6) }, :right).contains("/A")
}

test "wherever the door is, and whatever the angle, a tight lot gets its accessible stalls" {
  angle = each(standards.Angle.all)
  sizes = Sizes {}
  half = (angle.stripe(sizes.rectangle(:standard)).depth + sizes.behind(angle) / 2).ceil_div(12)
  drawn = Drawing {
    ..empty_lot(300, 2 * half),
    aisles: [aisle((0, half), (300, half), angle, angle)],
    door: spot(each(-9, 0, 4, 151, 300, 340), each(-30, 0, 9, half, 2 * half + 1)),
  }

  counts = Plan(drawn).counts
  expect counts.accessible >= counts.accessible_needed() > 0
}

// The door is in the lot, beyond an island that runs from one side to the other.
fn divided_lot() -> Drawing {
  Drawing {
    ..empty_lot(90, 80),
    aisles: single_aisle(90).aisles,
    islands: [island((0, 62), (90, 66))],
    door: spot(45, 75),
  }
}

test "a path may leave the lot and come back, to get to a door that's in it" {
  expect Plan(divided_lot()).counts.accessible == 1
}

test "a door that's walled off gets no accessible stalls, and a warning" {
  var drawn = divided_lot()
  drawn.islands.extend([
    island((-4, 62), (0, 84)),
    island((90, 62), (94, 84)),
    island((0, 80), (90, 84)),
  ])
  plan = Plan(drawn)
  expect plan.counts.standard == 20 and plan.counts.accessible == 0
  expect plan.problems.has("Short of 1 accessible stall: there's no room with a path to the door.")
}

test "a lot that its accessible stalls take below a threshold needs fewer" {
  // Without them it would hold 102, and need five.
  drawn = Drawing { ..empty_lot(459, 65), aisles: single_aisle(459).aisles, door: spot(90, 70) }
  expect Plan(drawn).counts.standard == 96 and Plan(drawn).counts.accessible == 4
}

test "a lot that its accessible stalls take above a threshold gets one more" {
  drawn = jumble(43194)
  (plain, counts) = (Plan(Drawing { ..drawn, door: none }).counts, Plan(drawn).counts)
  expect counts.accessible == counts.accessible_needed() == plain.accessible_needed() + 1
}

test "an unfinished drawing says what it lacks" {
  expect Plan(Drawing {}).problems == ["The lot has no boundary yet."]
  expect Plan(single_aisle(90)).problems.has("Short of 1 accessible stall: there's no door.")
  var crossed = single_aisle(90)
  crossed.corners.swap(0, 1)
  expect Plan(crossed).problems == ["The boundary runs into itself."]
}

test "paths follow a slanted side space, and don't cut through the row" {
  plain = Drawing { ..empty_lot(400, 60), aisles: [aisle((0, 30), (400, 30), :deg60, :deg60)] }
  counts = Plan(Drawing { ..plain, door: spot(each(150..170), 70) }).counts

  // Each of the three takes less room than two standard stalls.
  expect counts.accessible == 3 and counts.total() >= Plan(plain).counts.total() - 4
}

test "narrower stalls fit more into a strip, and an inch of length may fit none" {
  (sizes, total) = each(
    (Sizes {}, 43),
    (Sizes { standard_width: 102 }, 45),
    (Sizes { standard_width: 120 }, 39),
    (Sizes { standard_length: 217 }, 0),
  )
  expect Plan(long_lot(60, sizes: sizes)).counts.total() == total
}

test "narrow stalls leave the accessible ones as wide as ever" {
  drawn = long_lot(60, sizes: Sizes { standard_width: 102 })
  expect pattern(drawn, :left) == "s".repeat(23)
  expect pattern(drawn, :right) == "ssssssssssA/Assssssssss"
}

test "an aisle goes by its angle and its traffic, and an entrance by the two-way width" {
  (sizes, is_one_way, total) = each(
    (Sizes {}, false, 0),
    (Sizes { behind_90: 264 }, false, 0),
    (Sizes { behind_90: 264 }, true, 33),
    (Sizes { behind_90: 264, one_way: 270 }, true, 0),
    (Sizes { behind_90: 264, two_way: 264 }, false, 43),
  )
  var drawn = long_lot(58, aisle_at: 29, sizes: sizes)
  drawn.aisles[0].is_always_one_way = is_one_way
  expect Plan(drawn).counts.total() == total
}

test "a stall counts only where the narrowest two-way aisle is clear behind it" {
  (depth, islands, total): (Int, List<drawing.Island>, Int) =
    each((42, [], 0), (44, [], 21), (44, [island((20, 42), (56, 44))], 17))
  drawn = long_lot(depth, aisle_at: 31, sizes: Sizes { two_way: 26 * 12 })
  expect Plan(Drawing { ..drawn, islands, door: spot(100, 80) }).counts.total() == total
}

test "the same goes for a one-way aisle, and one that's wholly clear loses no stall" {
  (depth, angle, total) = each(
    (35, standards.Angle.deg45, 0),
    (40, standards.Angle.deg45, 11),
    (40, standards.Angle.deg30, 7),
  )
  drawn = Drawing {
    ..long_lot(depth, sizes: Sizes { one_way: 20 * 12 }),
    aisles: [aisle((200, 30), (0, 30), angle, angle)],
    door: spot(100, 80),
  }

  expect Plan(drawn).counts.total() == total
}

test "a compact row fits where a standard one doesn't" {
  expect Plan(long_lot(58, aisle_at: 28)).counts.total() == 21
  drawn = with_compact(long_lot(58, aisle_at: 28), :left)
  expect Plan(drawn).counts == Counts { standard: 19, compact: 25, accessible: 2 }
  expect pattern(drawn, :left) == "c".repeat(25)
}

test "the share of compact stalls is of all the stalls, and is rounded down" {
  (compact_percent, warnings): (Int, List<Text>) = each(
    (0, ["Too many compact stalls: 25 of 46, and 0% allows 0."]),
    (25, ["Too many compact stalls: 25 of 46, and 25% allows 11."]),
    (54, ["Too many compact stalls: 25 of 46, and 54% allows 24."]),
    (55, []),
  )
  expect Plan(
    with_compact(long_lot(58, aisle_at: 28, sizes: Sizes { compact_percent }), :left)
  ).problems == warnings
}

test "accessible stalls stay out of a compact row that's too shallow, and their path crosses it" {
  drawn = Drawing { ..with_compact(long_lot(58, aisle_at: 28), :left), door: spot(100, -20) }
  expect pattern(drawn, :right).contains("A/A") and pattern(drawn, :left) == "c".repeat(24)
}

test "accessible stalls go in a compact row that has the depth" {
  drawn = with_compact(long_lot(60), :right)
  expect Plan(drawn).counts == Counts { standard: 22, compact: 21, accessible: 2 }
  expect pattern(drawn, :right).contains("cA/Ac")
}

test "accessible stalls in a compact row may cost the row behind it several stalls" {
  var drawn = Drawing {
    ..empty_lot(200, 116),
    entrances: [spot(0, 30), spot(0, 86)],
    aisles: [aisle((0, 30), (200, 30)), aisle((0, 86), (200, 86))],
    door: spot(100, -20),
  }

  (drawn.aisles[0].is_left_compact, drawn.aisles[1].is_right_compact) = (true, true)
  expect Plan(drawn).counts == Counts { standard: 38, compact: 50, accessible: 4 }
  drawn.door = spot(-15, 30)
  expect Plan(drawn).counts == Counts { standard: 41, compact: 42, accessible: 4 }
  expect crew_sheet("", Plan(drawn)).lines().filter(line => line.starts_with("AISLE 1, LEFT")) == [
    "AISLE 1, LEFT SIDE, PART 1 OF 2: 2 stalls at 90 degrees",
    "AISLE 1, LEFT SIDE, PART 2 OF 2: 21 stalls at 90 degrees",
  ]
}

test "compact stalls count toward how many accessible ones are needed" {
  drawn =
    with_compact(with_compact(long_lot(60, sizes: Sizes { compact_width: 90 }), :left), :right)
  expect Plan(Drawing { ..drawn, door: none }).counts.accessible_needed() == 3
}

// Changes if any corner of a space, or any bend of a path, moves at all.
fn fingerprint(drawings: [Drawing]) -> Int {
  var numbers = List<Int>(), print = 0
  for drawn in drawings {
    parking = parking_of(Plan(drawn))
    points = parking.spaces.flat_map(space => space.outline.corners)
      + parking.walkways.flat_map(path => path.points)
    numbers.append(points.flat_map(point => [point.x, point.y]))
  }

  for number in numbers { print = (print * 31 + number).floor_mod(1_000_000_007) }
  print
}

test "lots with the first sizes keep exactly the stalls and paths that they've always had" {
  expect fingerprint(List.filled_by(40, seed => jumble(u16(seed)))) == 422757602
  expect fingerprint(List.filled_by(40, seed => thicket(u16(seed)))) == 22769861
  expect fingerprint(List.filled_by(40, seed => gridiron(u16(seed)))) == 492373241
  expect fingerprint(List.filled_by(40, seed => horseshoe(u16(seed)))) == 477571398
}
