// Checks that there are enough accessible stalls, and that they're near the door, by looking for
// other places where they could have gone. No such place may be a foot nearer, after the allowances
// below. Lengths are in feet.
//
// A lot that's so cramped that its accessible stalls have to be packed in is checked for a short
// walk on one example alone, in mazes.tests.
import ./accessible_bay { Bay, arrangements }
import ./drawing { Drawing }
import ./helpers { parking_of, with_accessible_stalls }
import ./mazes { maze }
import ./plan { Plan }
import ./row { Row, Space }
import ./samples { gridiron, jumble, random_lots, thicket, varied }
import ./standards { Kind }
import ./survey {
  Line, Patch, Vector, cross, depth_in, dot, length, overlap, paint, pieces_of, place, slack,
}
import ./traffic { Traffic }
import ./walks { Ground, Walk }
import ./walkway { Walkway }

// What NOTES.md allows for a stall that's displaced, or a side space that isn't shared.
const allowance = 20.0

// NOTES.md allows 9 ft. The program tries such places only a stall apart, which may cost 2 ft more.
const out_of_step_allowance = 9.0 + 2.0

// It doesn't try one that's right against an earlier path, for which rule 7 allows 4 ft more. One
// of those is the foot that every place gets.
const against_path_allowance = 9.0 + 3.0

fn outlines(plan: Plan, kind: Kind) -> List<List<Vector>> {
  parking_of(plan).spaces.filter(space => space.kind == kind).map(space => paint(space).outline())
}

// Whether any of a walk comes within `feet` of the polygon.
fn passes_over(pieces: [Line], polygon: [Vector], feet: F64) -> Bool {
  pieces.any(piece => piece.feet_from(polygon) < feet or depth_in(polygon, piece.from) > 0.0)
}

// A side space and its accessible stalls, which are on `ground`.
data Place {
  ground: Patch,
  side_space: Patch,
  stalls: List<Patch>,
  is_cut_off: Bool,
  handicap: F64 = 0.0,
}

// A run of stalls that makes room for `count` accessible ones.
fn Place.over(run: [Patch], count: Int, is_cut_off: Bool) -> Place {
  first = run[0]
  foot = first.opening / first.width()
  (side_space, stalls): (F64, List<F64>) = if count == 2 {
    (11.0, [0.0, 16.0])
  } else if cross(first.opening, first.stripe) > 0.0 {
    (11.0, [0.0])
  } else {
    (0.0, [5.0])
  }

  Place {
    ground: Patch { ..first, opening: first.opening * F64(run.size) },
    side_space: Patch { ..first, corner: first.corner + foot * side_space, opening: foot * 5.0 },
    stalls: stalls.map(at => Patch {
      ..first,
      corner: first.corner + foot * at,
      opening: foot * 11.0,
    }),
    is_cut_off,
  }
}

fn is_unbroken(run: [Patch]) -> Bool {
  run[1..].all(stall => length(stall.stripe - run[0].stripe) < slack)
    and length(run[0].corner + run[0].opening * F64(run.size - 1) - run[run.size - 1].corner)
      < slack
}

// `plain` has the stalls that the lot would hold with no door, and so no accessible ones.
data Lot { drawn: Drawing, plan: Plan, plain: Plan, traffic: Traffic }

fn Lot.new(drawn: Drawing) -> Lot {
  plain = Plan(Drawing { ..drawn, door: none })
  Lot { drawn, plan: Plan(drawn), traffic: Traffic(drawn.aisles, parking_of(plain).site), plain }
}

// The places for that many stalls that the plan's own, and their paths, have left alone.
fn Lot.free_places(self, stalls: Int) -> List<Place> {
  spaces = parking_of(@plain).spaces.filter(space => space.kind == :standard)

  // A slanted stall and its side space are each rounded up to the inch.
  run_size = (if stalls == 1 { 16 * 12 + 2 } else { 27 * 12 }).ceil_div(@drawn.sizes.standard_width)
  var places = List<Place>()
  for end in run_size..=spaces.size {
    replaced = spaces[end - run_size..end]
    run = replaced.map(space => paint(space))
    is_square = dot(run[0].opening, run[0].stripe).abs() < 0.1
    if is_unbroken(run) and (stalls == 1 or is_square) {
      places.push(Place.over(run, stalls, replaced.any(space => @plain.cut_off.has(space))))
    }
  }

  (places + @compact_places(stalls)).filter(
    free => not @is_taken(free.ground, parking_of(@plan).walkways)
  )
}

// The places in a row that start at these stations. This goes by the program's own word for what
// fits and what cars can reach.
fn Lot.places_at(self, row: Row, starts: [Int], stalls: Int) -> List<Place> {
  var places = List<Place>()
  for arrangement in arrangements(row).filter(each => each.kinds.size == stalls + 1) {
    for start in starts {
      end = start + arrangement.kinds.sum(kind => row.frontage(kind))
      if not parking_of(@plain).site.allows(row, start, end) { continue }
      bay = Bay(row, arrangement, start)
      (side_space, corner) = (paint(bay.side_space), survey.feet(row.mouth(start)))
      places.push(Place {
        ground: Patch { ..side_space, corner, opening: survey.feet(row.mouth(end)) - corner },
        side_space,
        stalls: bay.stalls.map(stall => paint(stall)),
        is_cut_off: not bay.stalls.all(stall => @traffic.serves(stall)),
      })
    }
  }

  places
}

// The places that start where a compact stall would, and have a standard row's depth. One starts an
// inch later if its stripe would cut into the stall before it.
fn Lot.compact_places(self, stalls: Int) -> List<Place> {
  parking = parking_of(@plain)
  parking.site.rows.filter(row => row.kind == :accessible).flat_map(row => {
    starts = parking.spaces
      .filter(space => space.row.is_on(row.aisle_index, row.side))
      .filter(space => parking.site.allows(row, space.start, space.end))
      .map(space => {
        before = space.row.outline(space.start - 60, space.start)
        space.start + if before.avoids(row.outline(space.start, space.end)) { 0 } else { 1 }
      })

    @places_at(row, starts, stalls)
  })
}

// The free places that are out of step with their rows, 2 ft apart, and within `feet` of the door.
// `earlier` has the paths that were there when the stalls were placed.
fn Lot.odd_places(self, stalls: Int, feet: F64, earlier: [Walkway]) -> List<Place> {
  parking_of(@plain).site.rows
    .filter(row => row.takes(:accessible))
    .flat_map(
      row => @places_at(row, List.filled_by(row.aisle.length().ceil_div(24), at => at * 24), stalls)
    )
    .filter(odd => length(odd.side_space.middle() - @door()) < feet)
    .filter(odd => not @is_taken(odd.ground, parking_of(@plan).walkways))
    .map(odd => Place {
      ..odd,
      handicap: if odd.is_against(earlier) {
        against_path_allowance
      } else {
        out_of_step_allowance
      },
    })
}

// Ground within 2 ft of a path's middle is taken, so the first free place is within 4 ft of it.
fn Place.is_against(self, paths: [Walkway]) -> Bool {
  paths.any(path => passes_over(pieces_of(path), @ground.outline(), 4.0))
}

// Whether an accessible stall, a side space or one of these paths is on the ground.
fn Lot.is_taken(self, ground: Patch, paths: [Walkway]) -> Bool {
  (outlines(@plan, :accessible) + outlines(@plan, :side_space)).any(
    space => overlap(ground.inner(), space)
  ) or paths.any(path => passes_over(pieces_of(path), ground.outline(), 2.0))
}

fn Lot.door(self) -> Vector { place(@drawn.door else panic("it has one")) }

// From a side space that has these `stalls` as well as the plan's own.
fn Lot.walk(self, side_space: Patch, stalls: [Patch], goal: Vector) -> Walk? {
  parked = outlines(@plan, :accessible) + stalls.map(stall => stall.outline())
  Ground(@drawn, parked).walks_to(goal).shortest_from(side_space.middle())
}

// If the door is against a wall, a walk that's 4 ft wide has to stop just short of it.
fn Lot.walk_to_door(self, side_space: Patch, stalls: [Patch]) -> Walk? {
  for (x, y) in [(0.0, 0.0), (1.9, 0.0), (0.0, 1.9), (-1.9, 0.0), (0.0, -1.9)] {
    walk = @walk(side_space, stalls, @door() + Vector { x, y }) else continue
    return Walk { ..walk, feet: walk.feet + x.hypot(y) }
  }

  none
}

fn Lot.has_way_to_door(self, from: Place) -> Bool {
  @walk_to_door(from.side_space, from.stalls) is not none
}

// The most that a path could cost, if it followed this walk from these spaces. The program's bends
// aren't quite where the walk's are, and it needn't add one just to spare a stall, so one that
// bends may lose one more.
fn Lot.most_cost(self, own: [Patch], walk: Walk) -> F64 {
  spared = (outlines(@plain, :standard) + outlines(@plain, :compact)).filter(
    stall => own.all(space => not overlap(space.inner(), stall))
  )
  displaced = walk.pieces.sum(piece => spared.count(stall => passes_over([piece], stall, 2.5)))
  walk.feet + allowance * F64(if walk.pieces.size > 1 { displaced + 1 } else { displaced })
}

// The least that a path could cost, all the way to the door, with the stalls that it alone
// displaces.
fn Lot.least_cost(self, path: Walkway) -> F64 {
  (pieces, others) = (pieces_of(path), parking_of(@plan).walkways.filter(other => other != path))

  // A bay may take a compact stall by a sliver that's too thin for the survey to see.
  bay = (@served_by(path) + [path.side_space]).map(space => space.outline)
  displaced = parking_of(@plain).spaces
    .filter(space => space.kind != :compact or space.outline.avoids_all(bay))
    .map(space => paint(space))
    .count(stall => passes_over(pieces, stall.outline(), 1.4) and not @is_taken(stall, others))
  var cost = allowance * F64(displaced)
  for piece in pieces { cost += length(piece.span()) }
  cost
}

fn Lot.served_by(self, path: Walkway) -> List<Space> {
  parking_of(@plan).spaces
    .filter(space => space.kind == :accessible and space.adjoins(path.side_space))
}

// Whether the path's stalls would be nearer to the door at a free place, by over a foot.
fn Lot.has_nearer_place(self, path: Walkway) -> Bool {
  served = @served_by(path)
  may_be_cut_off = served.any(stall => @plan.cut_off.has(stall))
  paths = parking_of(@plan).walkways
  earlier = paths[..paths.find(path) else panic("it's the plan's")]
  cost = @least_cost(path) - 1.0
  for stalls in 1..=served.size {
    limit = if stalls < served.size { cost - allowance } else { cost }
    odd = @odd_places(stalls, limit - out_of_step_allowance, earlier)
    for other in @free_places(stalls) + odd {
      if other.is_cut_off and not may_be_cut_off { continue }
      if length(other.side_space.middle() - @door()) >= limit { continue }
      walk = @walk_to_door(other.side_space, other.stalls) else continue
      if @most_cost(other.stalls + [other.side_space], walk) + other.handicap < limit {
        return true
      }
    }
  }

  false
}

// For each path that has a way 4 ft wide to compare with, how much more it costs than it need.
fn Lot.excess_costs(self) -> List<F64> {
  parking_of(@plan).walkways.filter_map(path => {
    walk = try @walk_to_door(paint(path.side_space), [])
    own = (@served_by(path) + [path.side_space]).map(space => paint(space))
    @least_cost(path) - @most_cost(own, walk)
  })
}

fn Lot.is_near_door(self) -> Bool {
  parking_of(@plan).walkways.all(path => not @has_nearer_place(path))
}

fn Lot.is_short(self) -> Bool { @plan.counts.accessible < @plan.counts.accessible_needed() }

fn Lot.has_enough(self) -> Bool {
  not @is_short() or not @free_places(1).any(other => @has_way_to_door(other))
}

fn Lot.is_reached(self) -> Bool {
  @plan.cut_off.all(stall => stall.kind != :accessible)
    or not @free_places(1).any(other => not other.is_cut_off and @has_way_to_door(other))
}

fn first_sized_lots(seed: u16) -> List<Lot> { random_lots(seed).map(drawn => Lot(drawn)) }

test "no free place is nearer the door than an accessible stall" (seed: u16) {
  expect first_sized_lots(seed).all(lot => lot.is_near_door())
}

test "a path takes the shortest way to the door, in the lot or out of it" (seed: u16) {
  expect (first_sized_lots(seed) + [Lot(maze(seed))]).all(
    lot => lot.excess_costs().all(feet => feet < 1.0)
  )
}

test "a lot is short of accessible stalls only if no free place has a way to the door" (seed: u16) {
  expect first_sized_lots(seed).all(lot => lot.has_enough())
}

test "an accessible stall is cut off only if every free place with a way to the door is" (
  seed: u16,
) {
  expect first_sized_lots(seed).all(lot => lot.is_reached())
}

fn varied_lots(seed: u16) -> List<Lot> { random_lots(seed).map(drawn => Lot(varied(drawn, seed))) }

// A sweep of all 262,144 of these lots found one false alarm. There the test asks a path to bend
// just to spare two stalls, which the path needn't do.
test "at any sizes, there are enough accessible stalls, near the door and where cars can reach" (
  seed: u16,
) {
  for lot in varied_lots(seed) {
    expect lot.has_enough() and lot.is_reached()
    expect lot.is_near_door() and lot.excess_costs().all(feet => feet < 1.0)
  }
}

test "a place that's an inch after a compact stall's start isn't taken to be in step" {
  expect varied_lots(5251).all(lot => lot.is_near_door())
}

test "a path isn't charged for a compact stall that its bay takes by a sliver" {
  expect varied_lots(56940).all(lot => lot.is_near_door())
}

// In that sweep, only this lot needed `against_path_allowance`. Its place is 3'5" nearer.
test "a place that's right against an earlier path is less than 4 ft nearer" {
  expect varied_lots(64239).all(lot => lot.is_near_door())
}

test "an accessible stall doesn't block the turn that cars need to leave it" {
  expect Lot(thicket(63779)).is_reached()
}

test "a path ends on the near side of a door that's among the stalls, or on the boundary" {
  lot = Lot(each(jumble(54719), jumble(22055), gridiron(3534), gridiron(31930)))
  expect lot.is_near_door() and lot.excess_costs().all(feet => feet < 1.0)
}

test "a place counts though no standard stall would start there" {
  expect Lot(each(jumble(701), jumble(18860), jumble(49567), gridiron(470), gridiron(552)))
    .is_near_door()
}

test "most random lots have a free place with a way to the door, to be compared with" {
  lots = List.filled_by(20, seed => first_sized_lots(u16(seed))).flat_map(some_lots => some_lots)
  expect lots.count(lot => lot.free_places(1).any(other => lot.has_way_to_door(other))) >= 60
  expect lots.count(lot => not lot.excess_costs().is_empty()) >= 60
}

// The shortcut assumes that a walk doesn't come back past its side space from 60 ft away.
test "estimating the walks first changes no stall and no path" (seed: u16) {
  lot = (random_lots(seed) + [maze(seed)])[each(0..5)]
  drawn = if seed % 2 == 0 { lot } else { varied(lot, seed) }
  expect with_accessible_stalls(drawn, 4, few_bends: 0)
    == with_accessible_stalls(drawn, 4, few_bends: Int.max_value())
}
