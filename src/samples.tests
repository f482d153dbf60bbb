// Drawings for tests, in feet.
import random
import ./drawing { Aisle, Drawing, Island, Side, Spot, Tree }
import ./sizes { Sizes }
import ./standards { Angle }

// The contents of the example's file.
pub const maple_school: Str = embed "../examples/maple-school.json"

// The keys for the lot of 43 stalls that README.md draws.
pub const first_lot = "bLLLLKkkkbjjjjjjjeaHHHH\reLLKd"

pub fn spot(x: Int, y: Int) -> Spot { Spot { x: x * 12, y: y * 12 } }

pub fn aisle(
  from: (Int, Int),
  to: (Int, Int),
  left: Angle? = :deg90,
  right: Angle? = :deg90,
) -> Aisle {
  Aisle { from: spot(from.0, from.1), to: spot(to.0, to.1), left, right }
}

pub fn island(from: (Int, Int), to: (Int, Int)) -> Island {
  Island { from: spot(from.0, from.1), to: spot(to.0, to.1) }
}

pub fn empty_lot(width: Int, height: Int) -> Drawing {
  Drawing { corners: [spot(0, 0), spot(width, 0), spot(width, height), spot(0, height)] }
}

// A lot that's just deep enough for one aisle, with square stalls on both sides.
pub fn single_aisle(length: Int) -> Drawing {
  Drawing { ..empty_lot(length, 60), aisles: [aisle((0, 30), (length, 30))] }
}

// A lot of 200 ft, with an aisle from an entrance on its east side to one on its west. Unless it's
// given, the door is 20 ft outside the middle of its north side.
pub fn long_lot(
  depth: Int,
  door: Spot? = none,
  aisle_at: Int = 30,
  sizes: Sizes = Sizes {},
) -> Drawing {
  Drawing {
    ..empty_lot(200, depth),
    entrances: [spot(200, aisle_at), spot(0, aisle_at)],
    aisles: [aisle((200, aisle_at), (0, aisle_at))],
    door: door else spot(100, depth + 20),
    sizes,
  }
}

// Makes one side of the first aisle compact.
pub fn with_compact(take drawn: Drawing, side: Side) -> Drawing {
  if side is :left {
    drawn.aisles[0].is_left_compact = true
  } else {
    drawn.aisles[0].is_right_compact = true
  }

  drawn
}

// A long lot with a planting strip along its north side, which is open from `west` to `east`.
pub fn behind_strip(west: Int, east: Int, door: Spot) -> Drawing {
  Drawing {
    ..long_lot(70, door),
    islands: [island((0, 60), (west, 70)), island((east, 60), (200, 70))],
  }
}

// A long lot beside an L-shaped building, whose inner corner is at (100, 90).
pub fn beside_school(door: Spot) -> Drawing {
  Drawing {
    ..long_lot(60, door),
    islands: [island((0, 70), (100, 130)), island((100, 90), (200, 130))],
  }
}

// A lot that wraps around the school. Its west arm has stalls, and its east arm is a bus lane.
pub fn u_lot(door: Spot) -> Drawing {
  corners = [(0, 0), (129, 0), (129, 400), (105, 400), (105, 60), (60, 60), (60, 400), (0, 400)]
  Drawing {
    corners: corners.map(((x, y)) => spot(x, y)),
    entrances: [spot(30, 400), spot(117, 400)],
    aisles: [
      aisle((30, 400), (30, 30)),
      aisle((30, 30), (117, 30), left: none),
      aisle((117, 30), (117, 400), none, none),
    ],
    door,
  }
}

pub fn spot_near(edit rng: random.Rng, x: Int, y: Int, feet: Int) -> Spot {
  Spot { x: (x - feet) * 12 + rng.below(feet * 24), y: (y - feet) * 12 + rng.below(feet * 24) }
}

fn any_spot(edit rng: random.Rng) -> Spot { spot_near(edit rng, 100, 100, 110) }

// A crooked L-shaped lot, with aisles that run any way, and things in their way.
pub fn jumble(seed: u16) -> Drawing {
  var rng = random.new(seed), drawn = Drawing {}
  for (x, y) in [(0, 0), (200, 0), (200, 120), (130, 120), (130, 200), (0, 200)] {
    drawn.corners.push(spot_near(edit rng, x, y, 15))
  }

  if rng.below(2) == 0 { drawn.corners.reverse() }
  drawn.door = any_spot(edit rng)
  for _ in 0..rng.below(3) { drawn.entrances.push(any_spot(edit rng)) }
  for _ in 0..rng.below(6) {
    drawn.trees.push(Tree { at: any_spot(edit rng), radius: 12 + rng.below(90) })
  }

  for _ in 0..rng.below(4) {
    from = any_spot(edit rng)
    to = Spot { x: from.x + 1 + rng.below(400), y: from.y - 1 - rng.below(400) }
    drawn.islands.push(Island { from, to })
  }

  for _ in 0..=rng.below(4) {
    (from, to) = (any_spot(edit rng), any_spot(edit rng))
    (left, right) = (Angle.all.get(rng.below(6)), Angle.all.get(rng.below(6)))
    if from != to { drawn.aisles.push(Aisle { from, to, left, right }) }
  }

  drawn
}

// The same, with the door near the boundary, and more trees and islands around it.
pub fn thicket(seed: u16) -> Drawing {
  var rng = random.new(u64(seed) + 65536), drawn = jumble(seed)
  at = rng.below(drawn.corners.size)
  (from, to) = (drawn.corners[at], drawn.corners[(at + 1) % drawn.corners.size])
  (x, y) = ((from.x + to.x) / 24, (from.y + to.y) / 24)
  drawn.door = spot_near(edit rng, x, y, 40)
  for _ in 0..=rng.below(5) {
    drawn.trees.push(Tree { at: spot_near(edit rng, x, y, 30), radius: 12 + rng.below(60) })
    start = spot_near(edit rng, x, y, 30)
    (long, short) = (120 + rng.below(480), 1 + rng.below(48))
    (east, north) = if rng.below(2) == 0 { (long, short) } else { (-short, -long) }
    drawn.islands.push(Island { from: start, to: Spot { x: start.x + east, y: start.y + north } })
  }

  drawn
}

fn grid_spot(edit rng: random.Rng) -> Spot { spot(rng.below(35) * 5 - 10, rng.below(29) * 5 - 10) }

// An L-shaped lot as the arrow keys would draw it. All is square and in steps of 5 ft, so things
// often touch, line up or are equally near.
pub fn gridiron(seed: u16) -> Drawing {
  var rng = random.new(seed)
  (x, y) = (60 + rng.below(18) * 5, 60 + rng.below(12) * 5)
  corners = [(0, 0), (150, 0), (150, y), (x, y), (x, 120), (0, 120)]
  var drawn = Drawing {
    corners: corners.map(((east, north)) => spot(east, north)),
    door: grid_spot(edit rng),
  }

  if rng.below(2) == 0 { drawn.corners.reverse() }
  for _ in 0..rng.below(4) { drawn.trees.push(Tree { at: grid_spot(edit rng) }) }
  for _ in 0..rng.below(6) {
    from = grid_spot(edit rng)
    drawn.islands.push(Island {
      from,
      to: Spot { x: from.x + 60 + rng.below(8) * 60, y: from.y + 60 + rng.below(4) * 60 },
    })
  }

  for _ in 0..=rng.below(3) {
    at = grid_spot(edit rng)
    var (from, to) = if rng.below(2) == 0 {
      (Spot { ..at, x: 0 }, Spot { ..at, x: 150 * 12 })
    } else {
      (Spot { ..at, y: 0 }, Spot { ..at, y: 120 * 12 })
    }

    if rng.below(2) == 0 { swap(edit from, edit to) }
    (left, right) = (Angle.all.get(rng.below(7)) else :deg90, Angle.all.get(rng.below(7)))
    drawn.aisles.push(Aisle { from, to, left, right })
    drawn.entrances.extend([from, to].first_items(rng.below(3)))
  }

  drawn
}

// A lot whose two arms, of any length, go around the school. Each may have stalls or be a driveway,
// and the door is between them or in one of them. Half of these lots are a little crooked.
pub fn horseshoe(seed: u16) -> Drawing {
  var rng = random.new(seed), drawn = Drawing {}
  (west, east, inner) = (100 + rng.below(140), 100 + rng.below(140), 80 + rng.below(60))
  outer = inner + [24, 44, 66][rng.below(3)]
  is_crooked = rng.below(2) == 0
  corners = [
    (0, 0),
    (outer, 0),
    (outer, east),
    (inner, east),
    (inner, 60),
    (60, 60),
    (60, west),
    (0, west),
  ]
  for (x, y) in corners {
    drawn.corners.push(if is_crooked { spot_near(edit rng, x, y, 3) } else { spot(x, y) })
  }

  if rng.below(2) == 0 { drawn.corners.reverse() }
  lane = (inner + outer) / 2
  stops = [(30, west), (30, 30), (lane, 30), (lane, east)]
  for at in 1..stops.size {
    left = Angle.all.get(rng.below(8)) else :deg90
    drawn.aisles.push(aisle(stops[at - 1], stops[at], left, Angle.all.get(rng.below(7))))
  }

  drawn.entrances = [spot(30, west), spot(lane, east)]
  (x, y) = (50 + rng.below(outer - 50), 70 + rng.below(190))
  drawn.door = spot_near(edit rng, x, y, 5)
  for _ in 0..rng.below(3) { drawn.trees.push(Tree { at: spot_near(edit rng, x, y, 40) }) }
  for _ in 0..rng.below(4) {
    from = spot_near(edit rng, x, y - 30, 40)
    to = Spot { x: from.x + 1 + rng.below(240), y: from.y + 1 + rng.below(1200) }
    drawn.islands.push(Island { from, to })
  }

  drawn
}

// One random lot of each of those four kinds.
pub fn random_lots(seed: u16) -> List<Drawing> {
  [jumble(seed), thicket(seed), gridiron(seed), horseshoe(seed)]
}

// Half of the time, it's at an end of its range.
fn any_size(edit rng: random.Rng, low: Int, high: Int, step: Int = 1) -> Int {
  [low, high].get(rng.below(4)) else (low + rng.below((high - low) / step + 1) * step)
}

// The same drawing, with any sizes that NOTES.md allows, and about half of its sides compact.
pub fn varied(take drawn: Drawing, seed: u16) -> Drawing {
  var rng = random.new(u64(seed) + 2 * 65536)
  (standard_width, standard_length) = (any_size(edit rng, 96, 120), any_size(edit rng, 192, 240))
  drawn.sizes = Sizes {
    standard_width,
    standard_length,
    compact_width: any_size(edit rng, 90, standard_width),
    compact_length: any_size(edit rng, 180, standard_length),
    behind_90: any_size(edit rng, 240, 360, 6),
    behind_75: any_size(edit rng, 216, 360, 6),
    behind_60: any_size(edit rng, 168, 360, 6),
    behind_45: any_size(edit rng, 132, 360, 6),
    behind_30: any_size(edit rng, 132, 360, 6),
    two_way: any_size(edit rng, 240, 360, 6),
    one_way: any_size(edit rng, 132, 360, 6),
    compact_percent: any_size(edit rng, 0, 100),
  }

  for edit each in drawn.aisles {
    (each.is_left_compact, each.is_right_compact) = (rng.below(2) == 0, rng.below(2) == 0)
  }

  drawn
}
