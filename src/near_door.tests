// Checks that there are enough accessible stalls, and that they're near the door, by looking for
// other places where they could have gone. Lengths are in feet.
import ./drawing { Drawing }
import ./parking { Parking }
import ./plan { Plan }
import ./samples { gridiron, jumble, thicket }
import ./standards { Kind }
import ./survey {
  Line, Patch, Vector, cross, departures, depth_in, dot, length, lot_of, overlap, paint, pieces_of,
  place, sides, slack, unit,
}
import ./walks { Ground, Walk }
import ./walkway { Walkway }

// What NOTES.md allows for a stall that's displaced, or a side space that isn't shared.
const allowance = 20.0

fn parking_of(plan: Plan) -> Parking { plan.parking else panic("it's a lot") }

fn outlines(plan: Plan, kind: Kind) -> List<List<Vector>> {
  parking_of(plan).spaces.filter(space => space.kind == kind).map(space => paint(space).outline())
}

// Whether any of a walk comes within `feet` of the polygon.
fn passes_over(pieces: [Line], polygon: [Vector], feet: F64) -> Bool {
  pieces.any(piece => piece.feet_from(polygon) < feet or depth_in(polygon, piece.from) > 0.0)
}

// A side space and its accessible stalls, on `ground` that's been left to standard stalls.
data Place { ground: Patch, side_space: Patch, stalls: List<Patch>, is_cut_off: Bool }

// Two standard stalls make room for one accessible stall, and three square ones for two.
fn Place.over(run: [Patch], is_cut_off: Bool) -> Place {
  first = run[0]
  foot = first.opening / first.width()
  (side_space, stalls): (F64, List<F64>) = if run.size == 3 {
    (11.0, [0.0, 16.0])
  } else if cross(first.opening, first.stripe) > 0.0 {
    (11.0, [0.0])
  } else {
    (0.0, [5.0])
  }

  Place {
    ground: Patch { ..first, opening: first.opening * F64(run.size) },
    side_space: Patch { ..first, corner: first.corner + foot * side_space, opening: foot * 5.0 },
    stalls: stalls.map(at => Patch {
      ..first,
      corner: first.corner + foot * at,
      opening: foot * 11.0,
    }),
    is_cut_off,
  }
}

fn is_unbroken(run: [Patch]) -> Bool {
  run[1..].all(stall => length(stall.stripe - run[0].stripe) < slack)
    and length(run[0].corner + run[0].opening * F64(run.size - 1) - run[run.size - 1].corner)
      < slack
}

// `plain` has the standard stalls that the lot would hold with no door, and so no accessible ones.
data Lot { drawn: Drawing, plan: Plan, plain: Plan }

fn Lot.new(drawn: Drawing) -> Lot {
  Lot { drawn, plan: Plan(drawn), plain: Plan(Drawing { ..drawn, door: none }) }
}

// The places for that many stalls that the plan's own, and their paths, have left alone.
fn Lot.free_places(self, stalls: Int) -> List<Place> {
  spaces = parking_of(@plain).spaces
  var places = List<Place>()
  for at in stalls..spaces.size {
    run = spaces[at - stalls..at + 1].map(space => paint(space))
    is_square = dot(run[0].opening, run[0].stripe).abs() < 0.1
    if is_unbroken(run) and (stalls == 1 or is_square) {
      places.push(
        Place.over(run, spaces[at - stalls..at + 1].any(space => @plain.cut_off.has(space)))
      )
    }
  }

  places.filter(free => not @is_taken(free.ground, parking_of(@plan).walkways))
}

// Whether an accessible stall, a side space or one of these paths is on the ground.
fn Lot.is_taken(self, ground: Patch, paths: [Walkway]) -> Bool {
  (outlines(@plan, :accessible) + outlines(@plan, :side_space)).any(
    space => overlap(ground.inner(), space)
  ) or paths.any(path => passes_over(pieces_of(path), ground.outline(), 2.0))
}

fn Lot.walk(self, from: Place, goal: Vector, is_fenced: Bool) -> Walk? {
  parked = outlines(@plan, :accessible) + from.stalls.map(stall => stall.outline())
  Ground(@drawn, parked, is_fenced).walks_to(goal).shortest_from(from.side_space.middle())
}

fn Lot.has_way_to_door(self, from: Place) -> Bool {
  door = place(@drawn.door else return false)
  [(0.0, 0.0), (1.9, 0.0), (0.0, 1.9), (-1.9, 0.0), (0.0, -1.9)].any(((x, y)) => {
    walk = @walk(from, door + Vector { x, y }, is_fenced: false) else return false
    departures(lot_of(@drawn), walk.pieces) <= 1
  })
}

// The most that a path from a free place could cost. The program's bends aren't quite where this
// walk's are, and it never adds one just to spare a stall, so one that bends may lose one more.
fn Lot.most_cost(self, from: Place, walk: Walk) -> F64 {
  own = from.stalls + [from.side_space]
  spared =
    outlines(@plain, :standard).filter(stall => own.all(space => not overlap(space.inner(), stall)))
  displaced = walk.pieces.sum(piece => spared.count(stall => passes_over([piece], stall, 2.5)))
  walk.feet + allowance * F64(if walk.pieces.size > 1 { displaced + 1 } else { displaced })
}

// The least that these pieces of a path could cost, with the stalls that they alone displace.
fn Lot.least_cost(self, path: Walkway, pieces: [Line]) -> F64 {
  others = parking_of(@plan).walkways.filter(other => other != path)
  displaced = parking_of(@plain).spaces
    .map(space => paint(space))
    .count(stall => passes_over(pieces, stall.outline(), 1.4) and not @is_taken(stall, others))
  var cost = allowance * F64(displaced)
  for piece in pieces { cost += length(piece.span()) }
  cost
}

// The pieces of a path that are in the lot, and a point at their end that a wider walk can get to.
fn before_leaving(lot: [Vector], pieces: [Line]) -> (List<Line>, Vector) {
  inside = pieces[..pieces.find_where(piece => piece.feet_from(lot) < 1.5 - slack) else pieces.size]
  end = inside[inside.size - 1].to
  edge = sides(lot).min_by(side => side.feet_to(end)) else panic("it has sides")
  (copy inside, end + unit(end - edge.nearest(end)) * 0.5)
}

// Whether the path's stalls would be nearer to its way out at a free place, by over a foot.
fn Lot.has_nearer_place(self, path: Walkway) -> Bool {
  served = parking_of(@plan).spaces
    .filter(space => space.kind == :accessible and space.adjoins(path.side_space))
  may_be_cut_off = served.any(stall => @plan.cut_off.has(stall))
  (pieces, goal) = before_leaving(lot_of(@drawn), pieces_of(path))
  cost = @least_cost(path, pieces) - 1.0
  for stalls in 1..=served.size {
    limit = if stalls < served.size { cost - allowance } else { cost }
    for other in @free_places(stalls) {
      if other.is_cut_off and not may_be_cut_off { continue }
      if length(other.side_space.middle() - goal) >= limit { continue }
      if @walk(other, goal, is_fenced: true) is some(walk) and @most_cost(other, walk) < limit {
        return true
      }
    }
  }

  false
}

fn Lot.is_near_door(self) -> Bool {
  parking_of(@plan).walkways.all(path => not @has_nearer_place(path))
}

fn Lot.is_short(self) -> Bool { @plan.counts.accessible < @plan.counts.accessible_needed() }

fn Lot.has_enough(self) -> Bool {
  not @is_short() or not @free_places(1).any(other => @has_way_to_door(other))
}

fn Lot.is_reached(self) -> Bool {
  @plan.cut_off.all(stall => stall.kind == :standard)
    or not @free_places(1).any(other => not other.is_cut_off and @has_way_to_door(other))
}

fn random_lots(seed: u16) -> List<Lot> {
  [Lot(jumble(seed)), Lot(thicket(seed)), Lot(gridiron(seed))]
}

test "no free place is nearer the door than an accessible stall" (seed: u16) {
  expect random_lots(seed).all(lot => lot.is_near_door())
}

test "a lot is short of accessible stalls only if no free place has a way to the door" (seed: u16) {
  expect random_lots(seed).all(lot => lot.has_enough())
}

test "an accessible stall is cut off only if every free place with a way to the door is" (
  seed: u16,
) {
  expect random_lots(seed).all(lot => lot.is_reached())
}

test "an accessible stall doesn't block the turn that cars need to leave it" {
  expect Lot(thicket(63779)).is_reached()
}

test "most random lots have a free place with a way to the door, to be compared with" {
  lots = List.filled_by(20, seed => random_lots(u16(seed))).flat_map(some_lots => some_lots)
  expect lots.count(lot => lot.free_places(1).any(other => lot.has_way_to_door(other))) >= 45
}
