// Finds walks that are a little over 4 ft wide, by the survey's measurements alone. The program has
// to find any such way, so these show what it could have done. Lengths are in feet.
import ./drawing { Drawing, Spot, Tree }
import ./samples { empty_lot, island, spot, u_lot }
import ./survey {
  Line, Vector, curb_of, departures, depth_in, dot, length, lot_of, place, sides, slack, to_left,
}

const half_way = 2.1

// A walk keeps off the `blockers`, and leaves the `lot` once at most.
pub data Ground { lot: List<Vector>, blockers: List<List<Vector>> }

pub fn Ground.new(drawn: Drawing, parked: [List<Vector>]) -> Ground {
  blockers = drawn.trees.map(tree => octagon(tree)) + drawn.islands.map(each => curb_of(each))
  Ground { lot: lot_of(drawn), blockers: blockers + copy parked }
}

fn octagon(tree: Tree) -> List<Vector> {
  reach = F64(tree.radius) / 12 / F64(22.5).to_radians().cos()
  List.filled_by(8, at => {
    angle = (22.5 + 45.0 * F64(at)).to_radians()
    place(tree.at) + Vector { x: angle.cos(), y: angle.sin() } * reach
  })
}

fn Ground.has_room_at(self, point: Vector) -> Bool {
  @blockers.all(polygon => depth_in(polygon, point) < -half_way)
}

// The width of the widest clear ground whose middle is within `feet` of the point, going by a grid
// of 1 inch. It's given as 4 ft if it's more.
pub fn Ground.widest_near(self, point: Vector, feet: F64) -> F64 {
  near = @blockers.filter(polygon => depth_in(polygon, point) > -feet - 2.0)
  var widest = 0.0
  for east in -30..=30 {
    for north in -30..=30 {
      offset = Vector { x: F64(east), y: F64(north) } / 12
      if length(offset) >= feet { continue }
      var width = 4.0
      for polygon in near { width = min(width, -2.0 * depth_in(polygon, point + offset)) }
      widest = max(widest, width)
    }
  }

  widest
}

// The line has to start where there's room.
fn Ground.has_room_along(self, line: Line) -> Bool {
  @blockers.all(polygon => line.feet_from(polygon) > half_way)
}

// The points that just clear each corner, on either side of it.
fn Ground.bends(self) -> List<Vector> {
  var bends = List<Vector>()
  for polygon in @blockers + [@lot] {
    edges = sides(polygon)
    for at, edge in edges {
      (a, b) = (to_left(edge.span()), to_left(edges[(at + 1) % edges.size].span()))
      offset = (a + b) / (1.0 + dot(a, b)) * (half_way + slack)
      bends.extend([edge.to + offset, edge.to - offset])
    }
  }

  bends.filter(bend => @has_room_at(bend))
}

pub data Walk { start: Vector, pieces: List<Line> = [], feet: F64 = 0.0 }

fn Walk.extended_to(self, start: Vector) -> Walk {
  first = Line { from: start, to: @start }
  Walk { start, pieces: [first] + @pieces, feet: @feet + length(first.span()) }
}

// The shortest walk to one goal from each bend that has one, and the shortest that stays in the
// lot.
pub data Walks { ground: Ground, known: List<Walk> }

// Whether the first piece of a walk is clear, and all of it leaves the lot no more than that often.
fn Ground.allows(self, walk: Walk, max_departures: Int) -> Bool {
  @has_room_along(walk.pieces[0]) and departures(@lot, walk.pieces) <= max_departures
}

pub fn Ground.walks_to(self, goal: Vector) -> Walks {
  if not @has_room_at(goal) { return Walks { ground: self, known: [] } }
  var known = List<Walk>(), waiting: List<(Walk, Int)> = [(Walk { start: goal }, 0)]
  for start in @bends() {
    unknown = Walk { start, feet: F64.infinity() }
    waiting.push((unknown, 1))
    if depth_in(@lot, goal) > 0.0 and depth_in(@lot, start) > 0.0 { waiting.push((unknown, 0)) }
  }

  while waiting.find_min_by(each => each.0.feet) is some(at)
      and waiting[at].0.feet < F64.infinity() {
    (next, _) = waiting.remove(at)
    for edit each in waiting {
      if next.feet + length(next.start - each.0.start) >= each.0.feet { continue }
      walk = next.extended_to(each.0.start)
      if @allows(walk, each.1) { each.0 = walk }
    }

    known.push(next)
  }

  Walks { ground: self, known }
}

pub fn Walks.shortest_from(self, start: Vector) -> Walk? {
  if not @ground.has_room_at(start) { return none }
  choices = @known.map(walk => walk.extended_to(start)).sorted_by(walk => walk.feet)
  choices.first_where(walk => @ground.allows(walk, 1))
}

fn feet_between(drawn: Drawing, start: Spot, goal: Spot) -> F64 {
  (Ground(drawn, []).walks_to(place(goal)).shortest_from(place(start)) else panic("no way")).feet
}

test "a walk goes around an island, but not through a gap of 4 ft" {
  (gap, feet) = each((5, 84.4), (4, 200.65))
  islands = [island((-200, 40), (0 - gap, 50)), island((0, 40), (95, 50))]
  drawn = Drawing { ..empty_lot(100, 100), islands }
  expect (feet_between(drawn, spot(10, 10), spot(10, 90)) - feet).abs() < 0.1
}

test "a walk may come back into the lot, but not leave it again" {
  expect feet_between(u_lot(spot(0, 0)), spot(50, 380), spot(110, 380)) == 60.0
  expect 100.0 < feet_between(u_lot(spot(0, 0)), spot(50, 380), spot(135, 380)) < 120.0
}
