// Checks that each path stays in the lot for as long as it can. Where it leaves is measured here,
// and not taken from the program. Lengths are in feet.
import ./drawing { Drawing }
import ./mazes { maze }
import ./plan { Plan }
import ./samples { gridiron, jumble, thicket }
import ./survey { Line, Vector, departures, length, lot_of, paint, pieces_of, place, slack }
import ./walks { Ground, Walk }

// How much of a path is left when its side first reaches over the boundary.
fn feet_after_leaving(lot: [Vector], pieces: [Line]) -> F64 {
  at = pieces.find_where(piece => piece.feet_from(lot) < 1.5 - slack) else return 0.0
  var (inside, over) = (0.0, 1.0)
  for _ in 0..20 {
    share = (inside + over) / 2
    if Line { ..pieces[at], to: pieces[at].at(share) }.feet_from(lot) < 1.5 - slack {
      over = share
    } else {
      inside = share
    }
  }

  var feet = length(pieces[at].span()) * (1.0 - over)
  for piece in pieces[at + 1..] { feet += length(piece.span()) }
  feet
}

// The least walk to the door that's left at any way out that can be got to from `start`.
fn feet_from_best_way_out(drawn: Drawing, parked: [List<Vector>], start: Vector) -> F64? {
  door = place(try drawn.door)
  in_lot = Ground(drawn, parked, is_fenced: true).walks_to(start)
  if in_lot.shortest_from(door) is not none { return 0.0 }

  onward = Ground(drawn, parked, is_fenced: false).walks_to(door)
  var least: F64? = none
  for point in in_lot.ground.edge_points().sorted_by(point => length(point - door)) {
    if least is some(feet) and length(point - door) >= feet { break }
    if in_lot.shortest_from(point) is none { continue }
    walk = onward.shortest_from(point) else continue
    if departures(lot_of(drawn), walk.pieces) <= 1 { least = min(walk.feet, least else walk.feet) }
  }

  least
}

// For each path that has a way 4 ft wide to compare with, how much sooner it leaves than it need.
fn early_feet(drawn: Drawing) -> List<F64> {
  parking = Plan(drawn).parking else panic("it's a lot")
  parked =
    parking.spaces.filter(space => space.kind == :accessible).map(space => paint(space).outline())
  parking.walkways.filter_map(path => {
    least = try feet_from_best_way_out(drawn, parked, paint(path.side_space).middle())
    feet_after_leaving(lot_of(drawn), pieces_of(path)) - least
  })
}

test "a path leaves the lot as near the door as it can" (seed: u16) {
  expect [jumble(seed), thicket(seed), gridiron(seed), maze(seed)].all(
    drawn => early_feet(drawn).all(feet => feet < 1.0)
  )
}

test "most paths of the random lots have a way to be compared with" {
  lots =
    List.filled_by(20, seed => jumble(u16(seed))) + List.filled_by(20, seed => thicket(u16(seed)))
  expect lots.count(drawn => not early_feet(drawn).is_empty()) >= 30
}
