// Finds the best ways on foot, which leave the lot once at most.
import ./geometry { Point }
import ./shape { Shape }
import ./site { Site }
import ./standards { foot }
import ./terrain { Range, Terrain }
import ./walkway { clearance, leg }

// A route costs its length in inches, and this much more for each stall that it would do away with.
const toll = 20 * foot

// `cost` and `crossings` of the boundary are those of the walk from here to the goal, and `next` is
// the bend that it goes to first.
data Bend { point: Point, cost: F64 = F64.infinity(), crossings: Int = 0, next: Size? = none }

// `points` leaves out the start, and ends at the goal.
pub data Route { points: List<Point>, cost: F64 }

// All the routes from the lot to one goal that cost less than `max_cost`.
pub type Routes {
  terrain: Terrain,
  max_cost: F64,
  max_crossings: Int,
  hoped_for: List<Shape>,
  bends: List<Bend> = [],
}

// Dijkstra's search, outward from the goal. A route has to go around the `placed` stalls, but
// may cross those that are only `hoped_for`.
pub fn Routes.new(
  site: Site,
  range: Range,
  goal: Point,
  placed: [Shape],
  hoped_for: [Shape],
  max_cost: F64,
) -> Routes {
  from site

  blockers = in_reach(placed, goal, max_cost) + in_reach(site.obstacles, goal, max_cost)
  var routes = Routes {
    terrain: Terrain { site, range, blockers },
    max_cost,
    max_crossings: if site.boundary.surrounds(goal) { 2 } else { 1 },
    hoped_for: in_reach(hoped_for, goal, max_cost),
  }

  var waiting = routes.terrain.turning_points().map(point => Bend { point })
  waiting.push(Bend { point: goal, cost: 0.0 })
  while waiting.find_min_by(bend => bend.cost) is some(at) and waiting[at].cost < max_cost {
    routes.bends.push(waiting.swap_remove(at))
    for edit bend in waiting { routes.improve(edit bend, routes.bends.size - 1) }
  }

  routes
}

// Sends `bend` by way of bend number `next`, if that's cheaper than the way that it has.
fn Routes.improve(self, edit bend: Bend, next: Size) {
  (onward, limit) = (@bends[next], min(bend.cost, @max_cost))
  var cost = onward.cost + bend.point.inches_to(onward.point), crossings = onward.crossings
  if cost >= limit { return }
  if @terrain.range is :anywhere {
    crossings += @terrain.site.boundary.crossings(bend.point, onward.point)
  }

  if crossings > @max_crossings { return }
  ground = leg(bend.point, onward.point)
  if not @terrain.is_open(ground) { return }
  cost += F64(toll * @hoped_for.count(stall => not ground.avoids(stall)))
  if cost < limit {
    (bend.cost, bend.crossings, bend.next) = (cost, crossings, next)
  }
}

pub fn Routes.best_from(self, start: Point) -> Route? {
  var bend = Bend { point: start }
  for next in 0..@bends.size { @improve(edit bend, next) }
  if bend.next is none { return none }

  var route = Route { points: [], cost: bend.cost }
  while bend.next is some(next) {
    bend = @bends[next]
    route.points.push(bend.point)
  }

  route
}

pub fn Routes.can_start_at(self, start: Point) -> Bool {
  var bend = Bend { point: start }
  for next in 0..@bends.size {
    @improve(edit bend, next)
    if bend.next is not none { return true }
  }

  false
}

// The shapes that a walk of `inches` from the point could meet.
fn in_reach(shapes: [Shape], point: Point, inches: F64) -> List<Shape> {
  shapes.filter(shape => {
    (x, y) = (point.x.clamp(shape.low.x, shape.high.x), point.y.clamp(shape.low.y, shape.high.y))
    point.inches_to(Point { x, y }) < inches + F64(clearance)
  })
}
