import ./drawing { Drawing, Island, Spot, Tree }
import ./plan { Plan }
import ./samples { aisle, empty_lot, island, single_aisle, spot }
import ./sheet { crew_sheet }

fn cut_off(drawn: Drawing) -> Int { Plan(drawn).counts.cut_off }

test "a two-way dead end needs one entrance, at its end or through a row" {
  expect cut_off(single_aisle(90)) == 20
  expect cut_off(Drawing { ..single_aisle(90), entrances: [each(spot(0, 30), spot(45, 0))] }) == 0
}

test "a tree in the aisle cuts off what's beyond it" {
  drawn = Drawing {
    ..single_aisle(90),
    entrances: [spot(0, 30)],
    trees: [Tree { at: spot(45, 30) }],
  }

  expect cut_off(drawn) == 8
  expect Plan(drawn).problems.has("No way in or no way out for 8 stalls, on aisle 1.")
}

// Along an aisle, the lane's 8 ft is tested on examples alone. driving.tests has random entrances.
test "a car needs 4 ft on each side of an aisle's center line" {
  var drawn = Drawing {
    ..single_aisle(90),
    entrances: [spot(0, 30)],
    islands: [each(island((44, 34), (46, 40)), island((44, 26), (46, 20)))],
  }

  expect cut_off(drawn) == 0
  drawn.islands[0].from.y += if drawn.islands[0].from.y > 360 { -1 } else { 1 }
  expect cut_off(drawn) == 8
}

test "a one-way aisle needs a way out, which mustn't go against the traffic" {
  var drawn = Drawing {
    ..empty_lot(200, 120),
    entrances: [spot(12, 0)],
    aisles: [aisle((12, 0), (12, 100), none, none), aisle((12, 30), (188, 30), :deg60, :deg60)],
  }

  expect cut_off(drawn) == Plan(drawn).counts.total() > 0
  drawn.aisles.push(aisle((188, 30), (188, 90), none, none))
  drawn.aisles.push(aisle((188, 90), (12, 90), :deg60, :deg60))
  expect cut_off(drawn) == 0
  drawn.aisles[3] = aisle((12, 90), (188, 90), :deg60, :deg60)
  expect cut_off(drawn) == Plan(drawn).counts.total()
}

// Two one-way aisles that run west. The first starts at the only entrance.
fn two_dead_ends(depth: Int, second: Aisle) -> Drawing {
  Drawing {
    ..empty_lot(200, depth),
    entrances: [spot(200, 30)],
    door: spot(100, depth + 15),
    aisles: [
      aisle((200, 30), (0, 30), :deg45, :deg45),
      Aisle { ..second, left: :deg45, right: :deg45 },
    ],
  }
}

test "a one-way dead end is still one when another overlaps it" {
  var drawn = two_dead_ends(65, aisle((200, 30), (0, 35)))
  expect cut_off(drawn) == Plan(drawn).counts.total() == 23
  expect Plan(drawn).problems == ["No way in or no way out for 23 stalls, on aisle 1, aisle 2."]
  expect crew_sheet("Lot", Plan(drawn)).contains("WARNING: No way in or no way out for 23 stalls")

  drawn.entrances.push(spot(0, 30))
  expect Plan(drawn).counts.total() == 23 and Plan(drawn).problems.is_empty()
}

test "it's still one if the other is 6 inches farther on, or forks from it" {
  shifted = Aisle {
    ..aisle((0, 0), (1, 0)),
    from: Spot { x: 2394, y: 360 },
    to: Spot { x: -6, y: 360 },
  }

  drawn = each(two_dead_ends(65, shifted), two_dead_ends(90, aisle((200, 30), (0, 55))))
  expect cut_off(drawn) == Plan(drawn).counts.total() > 0
}

// The two halves of this lot have 5 ft of other ground between them, but for a strip along the
// south.
fn split_lot(width: Int) -> Drawing {
  corners = [(0, 0), (width, 0), (width, 200), (105, 200), (105, 5), (100, 5), (100, 200), (0, 200)]
  Drawing { corners: corners.map(((x, y)) => spot(x, y)), aisles: [aisle((100, 100), (0, 100))] }
}

test "a car can't turn into an aisle across ground that's outside the lot" {
  var drawn = Drawing { ..split_lot(200), entrances: [spot(110, 0)] }
  drawn.aisles.push(aisle((110, 0), (110, 200), none, none))
  expect cut_off(drawn) == Plan(drawn).counts.total() > 0
}

test "a car can't get from an entrance to an aisle across ground that's outside the lot" {
  drawn = Drawing { ..split_lot(115), entrances: [spot(115, 100)] }
  expect cut_off(drawn) == Plan(drawn).counts.total() > 0
}

test "a driveway has to be 8 ft wide" {
  (width, is_open) = each((5, false), (7, false), (8, true))
  var drawn = Drawing { ..empty_lot(100, 45), aisles: [aisle((0, 12), (100, 12), :deg90, none)] }
  drawn.corners.extend([spot(0, 0), spot(48, 0), spot(48, -15), spot(48 + width, -15)])
  drawn.corners[0] = spot(48 + width, 0)
  drawn.entrances.push(Spot { ..spot(48, -15), x: 48 * 12 + width * 6 })
  expect cut_off(drawn) == if is_open { 0 } else { 11 }
}

test "a car can't squeeze between two parked cars to get to an aisle" {
  // The entrance only touches a corner of aisle 1, between its first stall and aisle 2's last.
  drawn = Drawing {
    ..empty_lot(150, 70),
    entrances: [spot(15, 0)],
    aisles: [aisle((25, 30), (150, 30)), aisle((7, 51), (25, 51), none, :deg90)],
  }

  expect cut_off(drawn) == Plan(drawn).counts.total() > 0
}

test "an entrance at a corner of the lot lets cars in by the half that's on it" {
  entrance = each(spot(0, 0), spot(2, 0), spot(90, 0), spot(88, 60), spot(0, 60))
  expect cut_off(Drawing { ..single_aisle(90), entrances: [entrance] }) == 0
}

// The only entrance leads through a row, from the middle of the south side.
fn side_entrance() -> Drawing {
  Drawing {
    ..empty_lot(200, 65),
    entrances: [spot(100, 0)],
    door: spot(100, 80),
    aisles: [aisle((200, 30), (0, 30))],
  }
}

test "a median or a tree in an entrance cuts off nothing, if it leaves 8 ft clear" {
  plan = Plan(
    each(
      Drawing { ..side_entrance(), islands: [island((99, 0), (101, 10))] },
      Drawing { ..side_entrance(), islands: [island((96, 0), (104, 10))] },
      Drawing { ..side_entrance(), trees: [Tree { at: spot(107, 3) }] },
    )
  )
  expect plan.counts.total() == 39 and plan.problems.is_empty()
}

test "a median that leaves less on each side cuts off every stall" {
  narrow = Island { from: Spot { x: 96 * 12 - 1, y: 0 }, to: Spot { x: 104 * 12 + 1, y: 120 } }
  expect cut_off(Drawing { ..side_entrance(), islands: [each(island((95, 0), (105, 10)), narrow)] })
    == 39
}

fn total_and_cut_off(drawn: Drawing) -> (Int, Int) {
  counts = Plan(drawn).counts
  (counts.total(), counts.cut_off)
}

test "a median that runs past the entrance's ground blocks its aisle, until one goes down each side" {
  var drawn = Drawing {
    ..empty_lot(60, 120),
    entrances: [spot(30, 0)],
    aisles: [aisle((30, 0), (30, 120))],
    islands: [island((29, 0), (31, 10))],
  }

  expect total_and_cut_off(drawn) == (24, 0)
  drawn.islands = [island((29, 0), (31, 30))]
  expect total_and_cut_off(drawn) == (20, 20)
  drawn.aisles.extend([aisle((24, 0), (24, 45), none, none), aisle((36, 0), (36, 45), none, none)])
  expect total_and_cut_off(drawn) == (16, 0)
}

test "opposite one-way aisles on the same pavement count as each other's way out" {
  expect total_and_cut_off(two_dead_ends(65, aisle((0, 30), (200, 30)))) == (23, 0)
}

test "an entrance that's walled off outside the lot counts as open" {
  walled = Drawing { ..side_entrance(), islands: [island((70, -20), (130, 0))] }
  expect total_and_cut_off(walled) == (39, 0)
}

test "accessible stalls go where cars can get to, even if that's farther from the door" {
  plan = Plan(Drawing {
    ..single_aisle(180),
    entrances: [spot(0, 30)],
    trees: [Tree { at: spot(90, 30) }],
    door: spot(190, 30),
  })

  expect plan.counts.accessible == 2 and plan.cut_off.all(stall => stall.kind == :standard)
}
