// Checks that a car can get to each stall that isn't flagged, by flooding the ground from the
// entrances, and that the right stalls are flagged in lots that are built to have a way out or to
// have none. This knows nothing of the program's lanes. Lengths are in feet.
import random
import ./drawing { Aisle, Drawing, Island, Spot, Tree }
import ./helpers { parking_of }
import ./plan { Plan }
import ./samples { aisle, empty_lot, gridiron, spot, spot_near, varied }
import ./standards { Angle }
import ./survey { Patch, Vector, curb_of, depth_in, length, lot_of, paint, place, sides, unit }

// No car is as narrow as this, so points that are a foot apart are sure to find any real way.
const half_car = 2.25

fn rounded(number: F64) -> Int { number.round().to_int() else panic("it's finite") }
fn peg_at(point: Vector) -> (Int, Int) { (rounded(point.x), rounded(point.y)) }
fn ground_at(peg: (Int, Int)) -> Vector { Vector { x: F64(peg.0), y: F64(peg.1) } }

// The whole feet in a box around the points.
fn pegs_around(points: [Vector], margin: Int) -> List<(Int, Int)> {
  xs = points.map(point => rounded(point.x)).sorted()
  ys = points.map(point => rounded(point.y)).sorted()
  var pegs = List<(Int, Int)>()
  for x in xs[0] - margin..=xs[xs.size - 1] + margin {
    for y in ys[0] - margin..=ys[ys.size - 1] + margin { pegs.push((x, y)) }
  }

  pegs
}

// Where the middle of a car can be, with all the stalls full.
fn open_ground(drawn: Drawing, parked: [Patch]) -> Set<(Int, Int)> {
  lot = lot_of(drawn)
  var open = Set.of(pegs_around(lot, 0).filter(peg => depth_in(lot, ground_at(peg)) > half_car))
  for polygon in parked.map(stall => stall.outline()) + drawn.islands.map(each => curb_of(each)) {
    for peg in pegs_around(polygon, 3) {
      if depth_in(polygon, ground_at(peg)) > -half_car { _ = open.swap_remove(peg) }
    }
  }

  open.retain(
    peg => drawn.trees.all(
      tree => length(ground_at(peg) - place(tree.at)) > F64(tree.radius) / 12 + half_car
    )
  )
  open
}

// A car may start anywhere within 10 ft of an entrance.
fn reached_ground(drawn: Drawing, parked: [Patch]) -> Set<(Int, Int)> {
  var open = open_ground(drawn, parked), reached = Set<(Int, Int)>()
  var waiting = drawn.entrances.flat_map(entrance => {
    edges = sides(lot_of(drawn))
    least = depth_in(lot_of(drawn), place(entrance)).abs() + 0.1
    nearest = edges.filter(edge => edge.feet_to(place(entrance)) < least)
    nearest.flat_map(edge => pegs_around([edge.nearest(place(entrance))], 10))
  })

  while waiting.pop() is some((x, y)) {
    if not open.has((x, y)) or reached.has((x, y)) { continue }
    _ = reached.add((x, y))
    waiting.extend([(x + 1, y), (x - 1, y), (x, y + 1), (x, y - 1)])
  }

  reached
}

// For each stall that isn't flagged, whether a car can get to the ground behind it.
fn unflagged_stalls(drawn: Drawing) -> List<Bool> {
  plan = Plan(drawn)
  stalls = parking_of(plan).spaces.filter(space => space.is_stall())
  unflagged = stalls.filter(stall => not plan.cut_off.has(stall)).map(stall => paint(stall))
  if unflagged.is_empty() { return [] }
  reached = reached_ground(drawn, stalls.map(stall => paint(stall)))
  unflagged.map(
    stall => reached.has(peg_at(stall.corner + stall.opening / 2 - unit(stall.stripe) * 9.0))
  )
}

// A lot that a slot cuts almost in two. Its stalls are west of the slot, and its entrance is east.
fn slotted(seed: u16) -> Drawing {
  var rng = random.new(seed)
  (east, neck) = (61 + rng.below(8), 1 + rng.below(8))
  (far, x, y) = (east + 8 + rng.below(20), east + 4 + rng.below(8), 30 + rng.below(30))
  corners = [(0, 0), (far, 0), (far, 90), (east, 90), (east, neck), (60, neck), (60, 90), (0, 90)]
  Drawing {
    corners: corners.map(((a, b)) => spot(a, b)),
    aisles: [aisle((0, y), (60, y)), aisle((x, 0), (x, 90), none, none)].first_items(
      1 + rng.below(2)
    ),
    entrances: [if rng.below(2) == 0 { spot(x, 0) } else { spot(far, y) }],
  }
}

// A lot whose entrance meets an aisle near its corner, with another aisle's stalls close by.
fn staggered(seed: u16) -> Drawing {
  var rng = random.new(seed)
  (end, y) = (27 + rng.below(4), 51 + rng.below(6))
  Drawing {
    ..empty_lot(80, 70),
    aisles: [aisle((end, 30), (80, 30)), aisle((end, y), (0, y), :deg90, none)],
    entrances: [spot(end - rng.below(13), 0)],
  }
}

test "a car can get to every stall that isn't flagged" (seed: u16) {
  expect not unflagged_stalls(gridiron(seed)).has(false)
}

test "that holds where the lot's edge comes between a stall and the entrance" (seed: u16) {
  expect not unflagged_stalls(slotted(seed)).has(false)
}

test "that holds where parked cars come between a stall and the entrance" (seed: u16) {
  expect not unflagged_stalls(staggered(seed)).has(false)
}

test "that holds at any sizes" (seed: u16) {
  drawn = [gridiron(seed), slotted(seed), staggered(seed)][each(0..3)]
  expect not unflagged_stalls(varied(drawn, seed)).has(false)
}

test "the lots that are flooded have plenty of stalls that aren't flagged" {
  expect List.filled_by(20, seed => unflagged_stalls(staggered(u16(seed))).size).sum() > 50
  expect List.filled_by(20, seed => unflagged_stalls(gridiron(u16(seed))).size).sum() > 50
}

fn spot_at(point: Vector) -> Spot { Spot { x: rounded(point.x * 12), y: rounded(point.y * 12) } }

// A foot in the direction that's so many degrees to the left of east.
fn heading(degrees: Int) -> Vector {
  Vector { x: F64(degrees).to_radians().cos(), y: F64(degrees).to_radians().sin() }
}

fn one_way(edit rng: random.Rng, from: Vector, to: Vector) -> Aisle {
  (left, right) = (Angle.all.get(rng.below(6)), Angle.all.get(rng.below(6)))
  Aisle { from: spot_at(from), to: spot_at(to), left, right, is_always_one_way: true }
}

// One-way aisles that all run away from the only entrance, on the west side. Each starts on or near
// an earlier one, and overlaps it or forks from it.
fn delta(seed: u16) -> Drawing {
  var rng = random.new(seed), drawn = Drawing { ..empty_lot(200, 200), entrances: [spot(0, 100)] }
  drawn.aisles.push(one_way(edit rng, place(spot(0, 100)), place(spot(200, 100))))
  for _ in 0..=rng.below(3) {
    earlier = drawn.aisles[rng.below(drawn.aisles.size)]
    share = [0.0, 0.0, 0.1].get(rng.below(5)) else rng.float()
    fork = place(earlier.from) + (place(earlier.to) - place(earlier.from)) * share
    from = fork + place(spot_near(edit rng, 0, 0, 1 + rng.below(8)))
    most = [0, 2, 10, 40][rng.below(4)]
    drawn.aisles.push(
      one_way(edit rng, from, from + heading(rng.below(2 * most + 1) - most) * 180.0)
    )
  }

  drawn
}

// A car that's beside the entrance's ground may turn out there, so this leaves out the first 50 ft.
test "where all the traffic goes away from the only entrance, every stall is flagged" (seed: u16) {
  plan = Plan(if each(false, true) { varied(delta(seed), seed) } else { delta(seed) })
  stalls = parking_of(plan).spaces
  expect stalls.all(stall => paint(stall).corner.x < 50.0 or plan.cut_off.has(stall))
}

// A route from one entrance to another, which may turn sharply. Each of its one-way aisles starts
// within 2 ft of the end of the last, and most go on a little way past where they meet.
fn relay(seed: u16) -> Drawing {
  var rng = random.new(seed), stops: List<Vector> = [place(spot(0, 200)), place(spot(200, 200))]
  var degrees = 0
  for _ in 0..2 {
    most = [0, 5, 90, 175][rng.below(4)]
    degrees += [-most, most].get(rng.below(4)) else (rng.below(2 * most + 1) - most)
    stops.push(stops[stops.size - 1] + heading(degrees) * 80.0)
  }

  stops.push(Vector { ..stops[stops.size - 1], x: 400.0 })
  var drawn = Drawing { ..empty_lot(400, 400), entrances: [spot(0, 200), spot_at(stops[4])] }
  for at in 1..stops.size {
    along = unit(stops[at] - stops[at - 1])
    from = stops[at - 1] - along * F64(rng.below(4)) + survey.to_left(along) * F64(rng.below(5) - 2)
    drawn.aisles.push(one_way(edit rng, from, stops[at] + along * F64(rng.below(4))))
  }

  drawn
}

// At the very tip of a hairpin, another row may leave no lane to an aisle's first 4 ft.
test "where one-way aisles lead from one entrance to another, no stall is flagged" (seed: u16) {
  plan = Plan(if each(false, true) { varied(relay(seed), seed) } else { relay(seed) })
  expect plan.cut_off.all(stall => (stall.start + stall.end) / 2 < 4 * 12)
}

test "the lots with one-way traffic have plenty of stalls" {
  expect List.filled_by(10, seed => Plan(delta(u16(seed))).counts.total()).sum() > 200
  expect List.filled_by(10, seed => Plan(relay(u16(seed))).counts.total()).sum() > 200
}

// A lot with one entrance, on its south side at x = 0. That leads through a row, or straight into
// the end of a two-way aisle, or into a one-way aisle that has another entrance at its north end.
// `clear` inches of the opening are left, anywhere across it, between islands and trees.
fn obstructed(seed: u16, clear: Int) -> Drawing {
  var rng = random.new(seed)
  var drawn = Drawing {
    corners: [spot(-60, 0), spot(60, 0), spot(60, 120), spot(-60, 120)],
    entrances: [spot(0, 0)],
    aisles: [aisle((0, 0), (0, 120))],
  }

  if rng.below(2) == 0 { drawn = varied(drawn, seed) }
  (half_opening, depth) = (drawn.sizes.two_way / 2, drawn.sizes.standard_length + 36)
  var far = depth
  match rng.below(3) {
    0 => {
      y = drawn.sizes.standard_length + max(drawn.sizes.two_way, drawn.sizes.behind_90) / 2
      (drawn.aisles[0].from, drawn.aisles[0].to) =
        (Spot { x: -720 + rng.below(12), y }, Spot { x: 720, y })
      far = drawn.sizes.standard_length
    }
    1 => {
      (drawn.aisles[0].left, drawn.aisles[0].right) =
        (Angle.all[rng.below(5)], Angle.all[rng.below(5)])
      drawn.aisles[0].is_always_one_way = true
      drawn.entrances.push(spot(0, 120))
      far = depth - 9 * 12  // A car needs room to get over, before the stalls start.
    }
    else => {}
  }

  if rng.below(2) == 0 { swap(edit drawn.aisles[0].from, edit drawn.aisles[0].to) }
  if rng.below(2) == 0 { far = 24 + rng.below(far - 23) }
  near = if rng.below(2) == 0 { 0 } else { rng.below(far - 23) }
  spare = 2 * half_opening - clear
  west = ([0, spare].get(rng.below(4)) else rng.below(spare + 1)) - half_opening
  for (edge, way) in [(west, -1), (west + clear, 1)] {
    radius = (far - near) / 2
    if clear >= 96 and rng.below(3) == 0 {
      drawn.trees.push(Tree { at: Spot { x: edge + way * radius, y: near + radius }, radius })
    } else {
      drawn.islands.push(Island {
        from: Spot { x: edge, y: near },
        to: Spot { x: way * 720, y: far },
      })
    }
  }

  drawn
}

// An angled stall can back out past a tree that's square behind it, in the lane down the middle of
// an aisle at x = 0. It's flagged there, as it would be anywhere.
fn has_tree_behind(drawn: Drawing, stall: Patch) -> Bool {
  behind = Vector { x: 0.0, y: (stall.corner + stall.opening / 2).y }
  drawn.trees.any(tree => {
    (offset, radius) = (place(tree.at) - behind, F64(tree.radius) / 12)
    offset.x.abs() < radius + 4.0 and offset.y.abs() < radius + 1.5
  })
}

test "whatever stands in an entrance cuts off no stall, if it leaves 8 ft clear" (seed: u16) {
  drawn = obstructed(seed, 96 + each(0, 1, 7, 60))
  plan = Plan(drawn)
  expect plan.counts.total() > 0 and plan.cut_off.all(stall => has_tree_behind(drawn, paint(stall)))
}

test "if it leaves less, every stall between the two ends of the lot is cut off" (seed: u16) {
  plan = Plan(obstructed(seed, each(1, 60, 95)))
  stalls = parking_of(plan).spaces
  expect stalls.all(stall => not 23.0 < paint(stall).middle().y < 80.0 or plan.cut_off.has(stall))
}
