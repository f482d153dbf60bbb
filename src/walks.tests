// Finds walks that are a little over 4 ft wide, by the survey's measurements alone. The program has
// to find any such way, so these show what it could have done. Lengths are in feet.
import ./drawing { Drawing, Tree }
import ./samples { empty_lot, island }
import ./survey {
  Line, Vector, curb_of, depth_in, dot, length, lot_of, place, sides, slack, to_left,
}

const half_way = 2.1

// A walk keeps off the `blockers`, and if it's `fenced`, off the boundary too.
pub data Ground { lot: List<Vector>, blockers: List<List<Vector>>, is_fenced: Bool }

pub fn Ground.new(drawn: Drawing, parked: [List<Vector>], is_fenced: Bool) -> Ground {
  blockers = drawn.trees.map(tree => octagon(tree)) + drawn.islands.map(each => curb_of(each))
  Ground { lot: lot_of(drawn), blockers: blockers + copy parked, is_fenced }
}

fn octagon(tree: Tree) -> List<Vector> {
  reach = F64(tree.radius) / 12 / F64(22.5).to_radians().cos()
  List.filled_by(8, at => {
    angle = (22.5 + 45.0 * F64(at)).to_radians()
    place(tree.at) + Vector { x: angle.cos(), y: angle.sin() } * reach
  })
}

fn Ground.has_room_at(self, point: Vector) -> Bool {
  @blockers.all(polygon => depth_in(polygon, point) < -half_way)
    and (not @is_fenced or depth_in(@lot, point) > half_way)
}

// The line has to start where there's room.
fn Ground.has_room_along(self, line: Line) -> Bool {
  @blockers.all(polygon => line.feet_from(polygon) > half_way)
    and (not @is_fenced or line.feet_from(@lot) > half_way)
}

// The points that just clear each corner, on either side of it.
fn Ground.bends(self) -> List<Vector> {
  var bends = List<Vector>()
  for polygon in @blockers + [@lot] {
    edges = sides(polygon)
    for at, edge in edges {
      (a, b) = (to_left(edge.span()), to_left(edges[(at + 1) % edges.size].span()))
      offset = (a + b) / (1.0 + dot(a, b)) * (half_way + slack)
      bends.extend([edge.to + offset, edge.to - offset])
    }
  }

  bends.filter(bend => @has_room_at(bend))
}

// The points all around the lot that just clear its boundary, a foot apart.
pub fn Ground.edge_points(self) -> List<Vector> {
  var points = List<Vector>()
  for edge in sides(@lot) {
    (feet, offset) = (length(edge.span()), to_left(edge.span()) * (half_way + slack))
    for step in 0..feet.to_int_clamped(0, 4000) {
      points.extend([edge.at(F64(step) / feet) + offset, edge.at(F64(step) / feet) - offset])
    }
  }

  points.filter(point => depth_in(@lot, point) > half_way)
}

pub data Walk { start: Vector, pieces: List<Line> = [], feet: F64 = 0.0 }

fn Walk.extended_to(self, start: Vector) -> Walk {
  first = Line { from: start, to: @start }
  Walk { start, pieces: [first] + @pieces, feet: @feet + length(first.span()) }
}

// The shortest walk to one goal from each bend that has one.
pub data Walks { ground: Ground, known: List<Walk> }

pub fn Ground.walks_to(self, goal: Vector) -> Walks {
  if not @has_room_at(goal) { return Walks { ground: self, known: [] } }
  var known = List<Walk>(), waiting = @bends().map(start => Walk { start, feet: F64.infinity() })
  waiting.push(Walk { start: goal })
  while waiting.find_min_by(walk => walk.feet) is some(at) and waiting[at].feet < F64.infinity() {
    next = waiting.remove(at)
    for edit walk in waiting {
      first = Line { from: walk.start, to: next.start }
      if next.feet + length(first.span()) < walk.feet and @has_room_along(first) {
        walk = next.extended_to(first.from)
      }
    }

    known.push(next)
  }

  Walks { ground: self, known }
}

pub fn Walks.shortest_from(self, start: Vector) -> Walk? {
  if not @ground.has_room_at(start) { return none }
  choices = @known.map(walk => walk.extended_to(start)).sorted_by(walk => walk.feet)
  choices.first_where(walk => @ground.has_room_along(walk.pieces[0]))
}

test "a walk goes around an island, but not through a gap of 4 ft or through the fence" {
  (start, goal) = (Vector { x: 10.0, y: 10.0 }, Vector { x: 10.0, y: 90.0 })
  (east, is_fenced, feet) = each((95, true, 200.65), (96, true, 0.0), (96, false, 84.4))
  drawn = Drawing { ..empty_lot(100, 100), islands: [island((0, 40), (east, 50))] }
  walk = Ground(drawn, [], is_fenced).walks_to(goal).shortest_from(start)
  expect ((walk?.feet else 0.0) - feet).abs() < 0.1
}
