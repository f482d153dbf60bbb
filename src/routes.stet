// Finds the shortest ways to the door on foot. A shortest way only bends at the corners of what's
// in its way, so this searches among those.
import ./geometry { Axis, Point }
import ./shape { Shape }
import ./site { Site }
import ./standards { foot }
import ./walkway { clearance, leg }

// The last leg of every path. `landing` is in the lot, and `doorstep` may be outside it.
pub data Approach { landing: Point, doorstep: Point }

pub fn Approach.find(site: Site) -> Approach? {
  doorstep = try doorstep_of(site)
  if site.has_pavement_under(leg(doorstep, doorstep)) {
    return Approach { landing: doorstep, doorstep }
  }

  var landings = List<Point>()
  for edge in site.boundary.edges {
    for station in edge.station_nearest(doorstep) % foot..=edge.station_nearest(edge.to) by foot {
      landings.push(site.boundary.inward_from(edge, station).at(clearance, 0))
    }
  }

  landings.sort_by(point => point.inches_to(doorstep))
  landing = try landings.first_where(
    point => site.has_pavement_under(Shape.around(point, point, clearance - 2))
      and leg(point, doorstep).avoids_all(site.obstacles)
  )
  Approach { landing, doorstep }
}

// If the building is drawn as an island, the path has to stop just short of the door in its wall.
fn doorstep_of(site: Site) -> Point? {
  compass = Axis { origin: try site.door, step: Point.from_inches(clearance, 0) }
  choices =
    [(0, 0), (0, -1), (0, 1), (-1, 0), (1, 0)].map(((east, north)) => compass.at(east, north))
  choices.first_where(point => leg(point, point).avoids_all(site.obstacles))
}

// `inches` is the walk from here to the landing, and `next` is the bend that it goes to first.
data Bend { point: Point, inches: F64 = F64.infinity(), next: Size? = none }

// `points` leaves out the start, and ends at the doorstep. `inches` is as far as the landing.
pub data Route { points: List<Point>, inches: F64 }

// All the routes that reach the landing within `max_inches`.
pub type Routes {
  site: read Site,
  doorstep: Point,
  max_inches: F64,
  blockers: List<Shape>,
  bends: List<Bend> = [],
}

// Dijkstra's search, outward from the landing.
pub fn Routes.new(site: Site, approach: Approach, stalls: [Shape], max_inches: F64) -> Routes {
  from site

  blockers =
    (copy stalls + site.obstacles).filter(shape => is_near(shape, approach.landing, max_inches))
  var routes = Routes { site, doorstep: approach.doorstep, max_inches, blockers }
  var waiting = routes.turning_points().map(point => Bend { point })
  waiting.push(Bend { point: approach.landing, inches: 0.0 })
  while waiting.find_min_by(bend => bend.inches) is some(at) and waiting[at].inches < max_inches {
    reached = waiting.swap_remove(at)
    for edit bend in waiting {
      inches = reached.inches + bend.point.inches_to(reached.point)
      if inches < min(bend.inches, max_inches) and routes.is_open(bend.point, reached.point) {
        (bend.inches, bend.next) = (inches, routes.bends.size)
      }
    }

    routes.bends.push(reached)
  }

  routes
}

pub fn Routes.shortest_from(self, start: Point) -> Route? {
  choices = @bends
    .map(bend => Bend { ..bend, inches: bend.inches + start.inches_to(bend.point) })
    .filter(bend => bend.inches < @max_inches)
    .sorted_by(bend => bend.inches)
  var bend = try choices.first_where(choice => @is_open(start, choice.point))
  var route = Route { points: [bend.point], inches: bend.inches }
  while bend.next is some(next) {
    bend = @bends[next]
    route.points.push(bend.point)
  }

  route.points.push(@doorstep)
  route
}

fn Routes.is_open(self, from: Point, to: Point) -> Bool {
  ground = leg(from, to)
  ground.avoids_all(@blockers) and @site.boundary.holds(ground)
}

fn Routes.turning_points(self) -> List<Point> {
  lot = @site.boundary.edges.map(edge => edge.from)
  points = @blockers.flat_map(shape => right_of_corners(shape.corners))
    + right_of_corners(lot)
    + right_of_corners(lot.reversed())
  points.filter(point => @is_open(point, point))
}

// For each corner, the point that's `clearance` to the right of both edges that meet there.
fn right_of_corners(corners: [Point]) -> List<Point> {
  var points = List<Point>()
  for at, corner in corners {
    onward = Axis.between(corner, corners[(at + 1) % corners.size])
    (along, left) = onward.measure(corners[(at - 1).floor_mod(corners.size)])

    // At a needle's point that would be far away, so the setback stops at 10 ft.
    setback = (F64(clearance) * (left.atan2(-along) / 2.0).tan()).clamp(-120.0, 120.0)
    points.push(onward.at(-geometry.nearest_int(setback), -clearance))
  }

  points
}

fn is_near(shape: Shape, point: Point, inches: F64) -> Bool {
  nearest = Point {
    x: point.x.clamp(shape.low.x, shape.high.x),
    y: point.y.clamp(shape.low.y, shape.high.y),
  }

  nearest.inches_to(point) < inches + F64(clearance)
}
