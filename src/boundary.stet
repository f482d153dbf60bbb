// The edge of the lot.
import ./geometry { Axis, Point, is_left, is_near, is_right, is_within, leftness }
import ./shape { Shape, are_apart }

pub data Edge { from: Point, to: Point }

pub fn Edge.axis(self) -> Axis { Axis.between(@from, @to) }
pub fn Edge.length(self) -> F64 { @from.inches_to(@to) }

// How many inches along the edge one is nearest to `point`.
pub fn Edge.station_nearest(self, point: Point) -> Int {
  geometry.nearest_int(@axis().measure(point).0.clamp(0.0, @length()))
}

pub fn Edge.point_nearest(self, point: Point) -> Point { @axis().at(@station_nearest(point), 0) }
pub fn Edge.inches_to(self, point: Point) -> F64 { @point_nearest(point).inches_to(point) }

// The point is less than `units` from the edge's start, or from where it's square to the edge.
pub spec fn is_beside(point: Point, edge: Edge, units: Int) -> Bool {
  (east, north) = (edge.to.x - edge.from.x, edge.to.y - edge.from.y)
  along = east * (point.x - edge.from.x) + north * (point.y - edge.from.y)
  (left, squared) = (leftness(edge.from, edge.to, point), east * east + north * north)
  is_within(point, edge.from, units)
    or (0 <= along <= squared and left * left < units * units * squared)
}

pub fn Edge.passes_near(self, point: Point, units: Int) -> Bool {
  claim if result { is_beside(point, self, units) }

  if is_near(point, @from, units) { return true }
  (east, north) = (i128(@to.x - @from.x), i128(@to.y - @from.y))
  (x, y, reach) = (i128(point.x - @from.x), i128(point.y - @from.y), i128(units))
  (left, squared) = (east * y - north * x, east * east + north * north)

  // A point that's far off is ruled out first, since the square wouldn't fit.
  0 <= east * x + north * y <= squared
    and left.abs() < reach * (east.abs() + north.abs())
    and left * left < reach * reach * squared
}

fn Edge.has(self, point: Point) -> Bool {
  not is_left(@from, @to, point)
    and not is_right(@from, @to, point)
    and min(@from.x, @to.x) <= point.x <= max(@from.x, @to.x)
    and min(@from.y, @to.y) <= point.y <= max(@from.y, @to.y)
}

fn Edge.straddles(self, other: Edge) -> Bool {
  (is_left(other.from, other.to, @from) and is_right(other.from, other.to, @to))
    or (is_right(other.from, other.to, @from) and is_left(other.from, other.to, @to))
}

// Whether the point is on the left. If it's on the edge's line, the answer is `tie`.
fn Edge.has_on_left(self, point: Point, tie: Bool) -> Bool {
  if tie { not is_right(@from, @to, point) } else { is_left(@from, @to, point) }
}

fn Edge.separates(self, other: Edge, tie: Bool) -> Bool {
  @has_on_left(other.from, tie) != @has_on_left(other.to, tie)
}

// For an edge that runs due east or west, this is whether north is on its left.
fn Edge.has_east_on_left(self) -> Bool { (@to.y, @from.x) < (@from.y, @to.x) }

// A polygon that doesn't cross or touch itself. Edge n runs from corner n to the next.
pub type Boundary {
  pub readonly edges: List<Edge>,
  pub readonly segments: List<Shape>,  // the same edges
  is_clockwise: Bool,
}

// It has an edge from each corner to the next, and no other.
pub spec fn runs_through(boundary: Boundary, corners: [Point]) -> Bool {
  boundary.edges.size == corners.size
    and boundary.segments.size == corners.size
    and every at, from in corners {
      to = corners[(at + 1) % corners.size]
      boundary.edges[at] == Edge { from, to } and boundary.segments[at].corners == [from, to]
    }
}

// Returns none unless the corners enclose one piece of ground. They may go around it either way.
pub fn Boundary.through(corners: [Point]) -> Boundary? {
  claim if result is some(boundary) { runs_through(boundary, corners) }

  edges = List.filled_by(corners.size, at => Edge {
    from: corners[at],
    to: corners[(at + 1) % corners.size],
  })

  if edges.size < 3 or is_tangled(edges) { return none }
  twice_area = edges.sum(edge => i128(edge.from.x - edge.to.x) * i128(edge.from.y + edge.to.y))
  segments = edges.map(edge => Shape([edge.from, edge.to]))
  Boundary { edges, segments, is_clockwise: twice_area < 0 }
}

fn is_tangled(edges: [Edge]) -> Bool {
  edges.any(
    edge => edges.count(other => other.has(edge.from)) > 2
      or edges.any(other => edge.straddles(other) and other.straddles(edge))
  )
}

// Counts the edges that lie due east of the point. A point on an edge may get either answer.
pub fn Boundary.surrounds(self, point: Point) -> Bool {
  crossings = @edges.count(edge => {
    (low, high) = if edge.from.y < edge.to.y { (edge.from, edge.to) } else { (edge.to, edge.from) }
    low.y <= point.y < high.y and is_left(low, high, point)
  })

  crossings % 2 == 1
}

// How often a straight walk goes into or out of the lot. Like `surrounds`, this takes the walk to
// be a hair to the east of where it is, and less still to the north. So one that passes through a
// corner, or bends on an edge, isn't counted twice.
pub fn Boundary.crossings(self, from: Point, to: Point) -> Size {
  walk = Edge { from, to }
  @edges.count(
    edge => edge.separates(walk, edge.has_east_on_left())
      and walk.separates(edge, not walk.has_east_on_left())
  )
}

// A shape is wholly inside if no edge cuts into it and one of its points is inside.
pub spec fn is_inside(shape: Shape, boundary: Boundary) -> Bool {
  (every segment in boundary.segments { are_apart(shape, segment) })
    and boundary.surrounds(shape.center())
}

pub fn Boundary.holds(self, shape: Shape) -> Bool {
  claim if result { is_inside(shape, self) }

  shape.avoids_all(@segments) and @surrounds(shape.center())
}

// An axis that starts `station` inches along an edge, and points square into the lot.
pub fn Boundary.inward_from(self, edge: Edge, station: Int) -> Axis {
  axis = edge.axis()
  Axis.between(axis.at(station, 0), axis.at(station, if @is_clockwise { -1 } else { 1 }))
}

// The same, from the point of the boundary that's nearest to `point`.
pub fn Boundary.inward_near(self, point: Point) -> Axis {
  nearest = @edges[@nearest_edge(point)]
  @inward_from(nearest, nearest.station_nearest(point))
}

pub fn Boundary.nearest_edge(self, point: Point) -> Size {
  @edges.find_min_by(edge => edge.inches_to(point)) else panic("a boundary has edges")
}
