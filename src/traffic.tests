import ./drawing { Drawing, Tree }
import ./plan { Plan }
import ./samples { aisle, empty_lot, island, single_aisle, spot }

fn cut_off(drawn: Drawing) -> Int { Plan(drawn).counts.cut_off }

test "a two-way dead end needs one entrance, at its end or through a row" {
  expect cut_off(single_aisle(90)) == 20
  expect cut_off(Drawing { ..single_aisle(90), entrances: [each(spot(0, 30), spot(45, 0))] }) == 0
}

test "a tree in the aisle cuts off what's beyond it" {
  drawn = Drawing {
    ..single_aisle(90),
    entrances: [spot(0, 30)],
    trees: [Tree { at: spot(45, 30) }],
  }

  expect cut_off(drawn) == 8
  expect Plan(drawn).problems.has("No way in or no way out for 8 stalls, on aisle 1.")
}

test "a car needs 4 ft on each side of an aisle's center line" {
  var drawn = Drawing {
    ..single_aisle(90),
    entrances: [spot(0, 30)],
    islands: [each(island((44, 34), (46, 40)), island((44, 26), (46, 20)))],
  }

  expect cut_off(drawn) == 0
  drawn.islands[0].from.y += if drawn.islands[0].from.y > 360 { -1 } else { 1 }
  expect cut_off(drawn) == 8
}

test "a one-way aisle needs a way out, which mustn't go against the traffic" {
  var drawn = Drawing {
    ..empty_lot(200, 120),
    entrances: [spot(12, 0)],
    aisles: [aisle((12, 0), (12, 100), none, none), aisle((12, 30), (188, 30), :deg60, :deg60)],
  }

  expect cut_off(drawn) == Plan(drawn).counts.total() > 0
  drawn.aisles.push(aisle((188, 30), (188, 90), none, none))
  drawn.aisles.push(aisle((188, 90), (12, 90), :deg60, :deg60))
  expect cut_off(drawn) == 0
  drawn.aisles[3] = aisle((12, 90), (188, 90), :deg60, :deg60)
  expect cut_off(drawn) == Plan(drawn).counts.total()
}

test "accessible stalls go where cars can get to, even if that's farther from the door" {
  plan = Plan(Drawing {
    ..single_aisle(180),
    entrances: [spot(0, 30)],
    trees: [Tree { at: spot(90, 30) }],
    door: spot(190, 30),
  })

  expect plan.counts.accessible == 2 and plan.cut_off.all(stall => stall.kind == :standard)
}
