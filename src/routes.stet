// Finds the best ways to the door on foot. A shortest way only bends at the corners of what's
// in its way, so this searches among those.
import ./geometry { Axis, Point }
import ./shape { Shape }
import ./site { Site }
import ./standards { foot }
import ./walkway { clearance, leg }

// The last leg of every path. `landing` is in the lot, and `doorstep` may be outside it.
pub data Approach { landing: Point, doorstep: Point }

pub fn Approach.find(site: Site) -> Approach? {
  doorstep = try doorstep_of(site)
  if site.has_pavement_under(leg(doorstep, doorstep)) {
    return Approach { landing: doorstep, doorstep }
  }

  var landings = List<Point>()
  for edge in site.boundary.edges {
    for station in edge.station_nearest(doorstep) % foot..=edge.station_nearest(edge.to) by foot {
      landings.push(site.boundary.inward_from(edge, station).at(clearance, 0))
    }
  }

  landings.sort_by(point => point.inches_to(doorstep))
  landing = try landings.first_where(
    point => site.has_pavement_under(Shape.around(point, point, clearance - 2))
      and leg(point, doorstep).avoids_all(site.obstacles)
  )
  Approach { landing, doorstep }
}

// If the building is drawn as an island, the path has to stop just short of the door in its wall.
fn doorstep_of(site: Site) -> Point? {
  compass = Axis { origin: try site.door, step: Point.from_inches(clearance, 0) }
  choices =
    [(0, 0), (0, -1), (0, 1), (-1, 0), (1, 0)].map(((east, north)) => compass.at(east, north))
  choices.first_where(point => leg(point, point).avoids_all(site.obstacles))
}

// A route costs its length in inches, and this much more for each stall that it would do away with.
const toll = 20 * foot

// `cost` is that of the walk from here to the landing, and `next` is the bend that it goes to
// first.
data Bend { point: Point, cost: F64 = F64.infinity(), next: Size? = none }

// `points` leaves out the start, and ends at the doorstep. `cost` is as far as the landing.
pub data Route { points: List<Point>, cost: F64 }

// All the routes that cost less than `max_cost`.
pub type Routes {
  site: read Site,
  doorstep: Point,
  max_cost: F64,
  blockers: List<Shape>,
  hoped_for: List<Shape>,
  bends: List<Bend> = [],
}

// Dijkstra's search, outward from the landing. A route has to go around the `placed` stalls, but
// may cross those that are only `hoped_for`.
pub fn Routes.new(
  site: Site,
  approach: Approach,
  placed: [Shape],
  hoped_for: [Shape],
  max_cost: F64,
) -> Routes {
  from site

  landing = approach.landing
  var routes = Routes {
    site,
    doorstep: approach.doorstep,
    max_cost,
    blockers: in_reach(placed, landing, max_cost) + in_reach(site.obstacles, landing, max_cost),
    hoped_for: in_reach(hoped_for, landing, max_cost),
  }

  var waiting = routes.turning_points().map(point => Bend { point })
  waiting.push(Bend { point: landing, cost: 0.0 })
  while waiting.find_min_by(bend => bend.cost) is some(at) and waiting[at].cost < max_cost {
    routes.bends.push(waiting.swap_remove(at))
    for edit bend in waiting { routes.improve(edit bend, routes.bends.size - 1) }
  }

  routes
}

// Sends `bend` by way of bend number `next`, if that's cheaper than the way that it has.
fn Routes.improve(self, edit bend: Bend, next: Size) {
  (onward, limit) = (@bends[next], min(bend.cost, @max_cost))
  var cost = onward.cost + bend.point.inches_to(onward.point)
  if cost >= limit { return }
  ground = leg(bend.point, onward.point)
  if not @is_open(ground) { return }
  cost += F64(toll * @hoped_for.count(stall => not ground.avoids(stall)))
  if cost < limit { (bend.cost, bend.next) = (cost, next) }
}

pub fn Routes.best_from(self, start: Point) -> Route? {
  var bend = Bend { point: start }
  for next in 0..@bends.size { @improve(edit bend, next) }
  if bend.next is none { return none }

  var route = Route { points: [], cost: bend.cost }
  while bend.next is some(next) {
    bend = @bends[next]
    route.points.push(bend.point)
  }

  route.points.push(@doorstep)
  route
}

fn Routes.is_open(self, ground: Shape) -> Bool {
  ground.avoids_all(@blockers) and @site.boundary.holds(ground)
}

fn Routes.turning_points(self) -> List<Point> {
  lot = @site.boundary.edges.map(edge => edge.from)
  points = @blockers.flat_map(shape => right_of_corners(shape.corners))
    + right_of_corners(lot)
    + right_of_corners(lot.reversed())
  points.filter(point => @is_open(leg(point, point)))
}

// For each corner, the point that's `clearance` to the right of both edges that meet there.
fn right_of_corners(corners: [Point]) -> List<Point> {
  var points = List<Point>()
  for at, corner in corners {
    onward = Axis.between(corner, corners[(at + 1) % corners.size])
    (along, left) = onward.measure(corners[(at - 1).floor_mod(corners.size)])

    // At a needle's point that would be far away, so the setback stops at 10 ft.
    setback = (F64(clearance) * (left.atan2(-along) / 2.0).tan()).clamp(-120.0, 120.0)
    points.push(onward.at(-geometry.nearest_int(setback), -clearance))
  }

  points
}

// The shapes that a walk of `inches` from the point could meet.
fn in_reach(shapes: [Shape], point: Point, inches: F64) -> List<Shape> {
  shapes.filter(shape => {
    (x, y) = (point.x.clamp(shape.low.x, shape.high.x), point.y.clamp(shape.low.y, shape.high.y))
    point.inches_to(Point { x, y }) < inches + F64(clearance)
  })
}
