// Lots that are known to have room for an accessible stall, and a way from it to the door that's 4
// ft wide. The stall and the way are chosen first, and then trees and islands are grown up against
// them. This knows nothing of how the program looks for either. A maze is built around one stall,
// two, or as many as two rows of up to 66 ft will take.
import random { Rng }
import ./boundary { Edge }
import ./drawing { Aisle, Drawing, Island, Spot, Tree }
import ./geometry { Axis, Point }
import ./helpers { with_accessible_stalls }
import ./plan { Plan }
import ./row { Space }
import ./samples { spot, spot_near, varied }
import ./shape { Shape }
import ./site { Site }
import ./standards { Angle }

const half_way = 24.0

fn pieces(corners: [Point]) -> List<Edge> {
  List.filled_by(corners.size - 1, at => Edge { from: corners[at], to: corners[at + 1] })
}

fn passes(way: [Edge], shape: Shape) -> Bool {
  sides = pieces(shape.corners + [shape.corners[0]])
  way.all(
    piece => Shape([piece.from, piece.to]).avoids(shape)
      and sides.all(
        side => piece.inches_to(side.from) >= half_way
          and side.inches_to(piece.from) >= half_way
          and side.inches_to(piece.to) >= half_way
      )
  )
}

// `kept` has the stalls, their side spaces and the ground behind them.
data Maze {
  drawn: Drawing,
  stalls: List<Shape>,
  side_spaces: List<Space>,
  kept: List<Shape>,
  way: List<Edge>,
}

// A lot that's small enough to need just one accessible stall, with one row of any length.
fn small_lot(edit rng: Rng, is_varied: Bool) -> Drawing {
  (angle, length) = (Angle.all[rng.below(5)], 192 + rng.below(600))
  (left, right): (Angle?, Angle?) = if rng.below(2) == 0 { (angle, none) } else { (none, angle) }
  var corners = [(0, 0), (70, 0), (70, 45), (45, 45), (45, 70), (0, 70)].map(((x, y)) => spot(x, y))
  from = spot_near(edit rng, 35, 35, 35)
  var toward = Spot { ..from, x: 35 * 12 }
  if rng.below(2) == 0 {
    for edit corner in corners {
      corner = spot_near(edit rng, corner.x / 12, corner.y / 12, 10)
    }

    toward = spot_near(edit rng, 35, 35, 35)
  }

  if rng.below(2) == 0 { corners.reverse() }
  to = Spot.nearest_to(Axis.between(from.point(), toward.point()).at(length, 0))
  drawn = Drawing { corners, entrances: [from], aisles: [Aisle { from, to, left, right }] }
  if is_varied { varied(drawn, u16(rng.below(65536))) } else { drawn }
}

// A stall and its side space, anywhere in a row that they fit.
fn pick_spaces(edit rng: Rng, site: Site) -> (Space, Space)? {
  rows = site.rows.filter(row => row.takes(:accessible))
  row = rows[if rows.size > 1 { rng.below(rows.size) } else { 0 }]
  start = rng.below(row.aisle.length())
  first = Space(row, if row.side is :left { :accessible } else { :side_space }, start)
  second = Space(row, if row.side is :left { :side_space } else { :accessible }, first.end)
  if not site.allows(row, start, second.end) { return none }
  if first.is_stall() { (first, second) } else { (second, first) }
}

fn behind(space: Space) -> Shape { space.row.backing(space.start, space.end) }

// The ground that has to stay clear for a space to count.
fn ground_for(space: Space) -> List<Shape> {
  var ground: List<Shape> = [space.outline, behind(space)]
  if space.row.beyond_backing(space.start, space.end) is some(rest) { ground.push(rest) }
  ground
}

// Returns none if the stall or the way that it picks would break a rule.
fn Maze.pick(edit rng: Rng, drawn: Drawing) -> Maze? {
  site = try Site.from_drawing(drawn)
  (stall, side_space) = try pick_spaces(edit rng, site)
  head = side_space.row.head((side_space.start + side_space.end) / 2)
  var points: List<Point> = [side_space.outline.center()]
  points.push(if rng.below(2) == 0 { head } else { behind(side_space).center() })
  for _ in 0..=rng.below(5) {
    (last, next) = (points[points.size - 1], spot_near(edit rng, 35, 35, 60).point())
    points.push([next, Point { ..last, x: next.x }, Point { ..last, y: next.y }][rng.below(3)])
  }

  // It starts inside, so a third crossing would be its second time out.
  way = pieces(points)
  crossings = way.sum(piece => site.boundary.crossings(piece.from, piece.to))
  if crossings > 2 or not passes(way, stall.outline) { return none }

  // The door is anywhere in the round end of the way, so it may be right against something.
  end = Axis.between(points[points.size - 1], spot_near(edit rng, 35, 35, 200).point())
  Maze {
    drawn: Drawing { ..drawn, door: Spot.nearest_to(end.at(rng.below(24), 0)) },
    stalls: [stall.outline],
    side_spaces: [side_space],
    kept: ground_for(stall) + ground_for(side_space),
    way,
  }
}

// Adds a stall whose way joins the first one's at its first bend.
fn Maze.with_another_stall(take self, edit rng: Rng) -> Maze? {
  site = try Site.from_drawing(@drawn)
  (stall, side_space) = try pick_spaces(edit rng, site)
  if not stall.outline.avoids_all(@kept) or not side_space.outline.avoids_all(@kept) { return none }
  branch = pieces([
    side_space.outline.center(),
    behind(side_space).center(),
    spot_near(edit rng, 35, 35, 35).point(),
    @way[0].to,
  ])
  if branch.any(piece => site.boundary.crossings(piece.from, piece.to) > 0) { return none }

  @way.append(branch)
  @stalls.push(stall.outline)
  @side_spaces.push(side_space)
  @kept.append(ground_for(stall) + ground_for(side_space))
  if @stalls.all(each => passes(@way, each)) { self } else { none }
}

// Adds a square stall on the free side of a side space.
fn Maze.with_sharing_stall(take self, edit rng: Rng) -> Maze? {
  site = try Site.from_drawing(@drawn)
  shared = @side_spaces[rng.below(@side_spaces.size)]
  start = if shared.row.side is :left { shared.end } else { shared.start - 11 * 12 }
  stall = Space(shared.row, :accessible, start)
  if shared.row.angle != :deg90 or not site.allows(stall.row, stall.start, stall.end) {
    return none
  }

  if not stall.outline.avoids_all(@kept) or not passes(@way, stall.outline) { return none }

  @stalls.push(stall.outline)
  @kept.append(ground_for(stall))
  self
}

// The largest size, up to 85 ft, at which a shape leaves the stall and its way alone. It's 0 if
// there's none.
fn Maze.room_for(self, shape: fn(Int) -> Shape) -> Int {
  var fits = 0, too_large = 1024
  while too_large - fits > 1 {
    size = (fits + too_large) / 2
    tried = shape(size)
    if tried.avoids_all(@kept) and passes(@way, tried) { fits = size } else { too_large = size }
  }

  fits
}

fn Maze.grow_tree(edit self, at: Spot) {
  radius = @room_for(size => Shape.around(at.point(), at.point(), size))
  if radius >= 12 { @drawn.trees.push(Tree { at, radius }) }
}

// `from` is the southwest corner.
fn stretched(island: Island, side: Int, inches: Int) -> Island {
  (from, to) = (island.from, island.to)
  match side % 4 {
    0 => Island { from: Spot { ..from, x: from.x - inches }, to }
    1 => Island { from, to: Spot { ..to, x: to.x + inches } }
    2 => Island { from: Spot { ..from, y: from.y - inches }, to }
    else => Island { from, to: Spot { ..to, y: to.y + inches } }
  }
}

fn Maze.grow_island(edit self, from: Spot, first_side: Int) {
  var island = Island { from, to: Spot { x: from.x + 1, y: from.y + 1 } }
  if not island.shape().avoids_all(@kept) or not passes(@way, island.shape()) { return }
  for side in first_side..first_side + 4 {
    island = stretched(island, side, @room_for(inches => stretched(island, side, inches).shape()))
  }

  @drawn.islands.push(island)
}

fn Maze.overgrown(take self, edit rng: Rng) -> Drawing {
  for _ in 0..rng.below(80) {
    at = spot_near(edit rng, 35, 35, 70)
    if @drawn.obstacles().any(shape => shape.covers(at.point())) { continue }
    if rng.below(3) == 0 { @grow_tree(at) } else { @grow_island(at, rng.below(4)) }
  }

  @drawn
}

pub fn maze(seed: u16, has_two_stalls: Bool = false, is_varied: Bool = false) -> Drawing {
  var rng = random.new(seed)
  loop {
    drawn = small_lot(edit rng, is_varied)
    var chosen = Maze.pick(edit rng, drawn) else continue
    if has_two_stalls { chosen = chosen.with_another_stall(edit rng) else continue }
    return chosen.overgrown(edit rng)
  }
}

// A maze with a row on each side of its aisle, built around as many stalls as could be got into
// them. Returns that number too, which is three or more.
fn crowded_maze(seed: u16, is_varied: Bool = false) -> (Drawing, Int) {
  var rng = random.new(seed)
  loop {
    var drawn = small_lot(edit rng, is_varied)
    edit aisle = drawn.aisles[0]
    other = if rng.below(2) == 0 { Angle.deg90 } else { Angle.all[rng.below(5)] }
    (aisle.left, aisle.right) = (aisle.left else other, aisle.right else other)
    var chosen = Maze.pick(edit rng, drawn) else continue
    for _ in 0..100 {
      chosen = (if rng.below(20) == 0 {
        chosen.with_sharing_stall(edit rng)
      } else {
        chosen.with_another_stall(edit rng)
      }) else continue
    }

    count = chosen.stalls.size
    if count >= 3 { return (chosen.overgrown(edit rng), count) }
  }
}

fn is_short(drawn: Drawing) -> Bool {
  counts = Plan(drawn).counts
  counts.accessible < max(counts.accessible_needed(), 1)
}

test "a stall that fits, and has a way to the door that's 4 ft wide, is never missing" (seed: u16) {
  expect not is_short(maze(seed))
}

fn places(drawn: Drawing, count: Int) -> Bool {
  with_accessible_stalls(drawn, count).count(:accessible) == count
}

test "of two stalls that fit together, one never shuts the other out" (seed: u16) {
  expect places(maze(seed, has_two_stalls: true), 2)
}

fn places_all(seed: u16, is_varied: Bool = false) -> Bool {
  (drawn, count) = crowded_maze(seed, is_varied)
  places(drawn, count)
}

test "of three or more stalls that fit together, none is shut out" (seed: u16) {
  expect places_all(seed)
}

test "at any sizes, stalls that fit and have a way to the door are never missing" (seed: u16) {
  expect not is_short(maze(seed, is_varied: true))
  expect places(maze(seed, has_two_stalls: true, is_varied: true), 2)
  expect places_all(seed, is_varied: true)
}

test "a row is packed again if its first stall wasted the room" {
  expect places_all(each(15952, 17085, 32576))
}

test "stalls that are packed in tightly don't block their own short way to the door" {
  // Where it's first put, one pair has a walk of over 500 ft.
  (drawn, count) = crowded_maze(1955)
  parking = with_accessible_stalls(drawn, count)
  expect parking.count(:accessible) == count
  expect parking.walkways.all(path => path.length() < 100 * 12)
}

test "a stall gives way to two that share a side space" { expect places_all(each(6, 605, 1512)) }

test "a stall moves aside for another's way" { expect places(maze(14248, has_two_stalls: true), 2) }

test "a stall moves aside for its own way out" { expect not is_short(maze(each(56, 67))) }
test "a way out has room to turn in" { expect not is_short(maze(637)) }

test "a gap of just over 3 ft doesn't hide a wider way" {
  expect not is_short(maze(each(12815, 16386)))
}

test "a way may brush a corner of the lot, inside or out" {
  expect not is_short(maze(each(1835, 9756)))
}
