// Finds the best ways on foot to the door, which leave the lot once at most.
import ./discs { Discs }
import ./geometry { Point }
import ./shape { Shape }
import ./site { Site }
import ./standards { foot }
import ./terrain { Terrain }
import ./walkway { clearance, leg }

// A route costs its length in inches, and this much more for each stall that it would do away with.
const toll = 20 * foot

// `cost` and `crossings` of the boundary are those of the walk from here to the door, and `next` is
// the bend that it goes to first. `lead` is the least that it could cost to get here.
data Bend {
  point: Point,
  max_crossings: Int,
  lead: F64 = 0.0,
  cost: F64 = F64.infinity(),
  crossings: Int = 0,
  next: Size? = none,
}

// A route starts in the lot, so it may go out and come back, but no more.
fn Bend.starting_at(point: Point) -> Bend { Bend { point, max_crossings: 2 } }

fn Bend.least_total(self) -> F64 { @lead + @cost }

// `points` leaves out the start, and ends at a doorstep.
pub data Route { points: List<Point>, cost: F64 }

// The routes from the lot to the door that cost less than `max_cost`.
pub type Routes {
  terrain: Terrain,
  max_cost: F64,
  hoped_for: List<Shape>,
  in_blockers: Discs,
  in_stalls: Discs,
  bends: List<Bend> = [],
}

// The routes from anywhere, as if there were no stalls.
pub fn Routes.new(site: Site, doorsteps: [Point], max_cost: F64) -> Routes {
  from site

  Routes.search(none, site, doorsteps, [], [], max_cost)
}

// A route has to go around the `placed` stalls, but may cross those that are only `hoped_for`.
pub fn best_route(
  start: Point,
  site: Site,
  doorsteps: [Point],
  placed: [Shape],
  hoped_for: [Shape],
  max_cost: F64,
) -> Route? {
  Routes.search(start, site, doorsteps, placed, hoped_for, max_cost).best_from(start)
}

// Dijkstra's search, outward from the door. If there's just one start, it heads for that, as in A*.
fn Routes.search(
  start: Point?,
  site: Site,
  doorsteps: [Point],
  placed: [Shape],
  hoped_for: [Shape],
  max_cost: F64,
) -> Routes {
  from site

  reach = Reach { start, door: site.door else panic("it has doorsteps"), max_cost }
  terrain = Terrain(site, reach.filter(placed) + reach.filter(site.obstacles))
  var waiting = doorsteps.map(point => Bend {
    point,
    max_crossings: 0,
    cost: cost_of_stopping(point, reach.door),
  })

  waiting.append(bends_in(terrain, doorsteps))
  if start is some(point) {
    waiting.push(Bend.starting_at(point))
    for edit bend in waiting { bend.lead = point.inches_to(bend.point) }
  }

  near = reach.filter(hoped_for)
  var routes = Routes {
    in_blockers: Discs.inside(terrain.blockers),
    in_stalls: Discs.inside(near),
    terrain,
    max_cost,
    hoped_for: near,
  }

  while waiting.find_min_by(bend => bend.least_total()) is some(at)
      and waiting[at].least_total() < max_cost {
    nearest = waiting.swap_remove(at)
    routes.bends.push(nearest)
    if nearest.point == start { break }
    for edit bend in waiting { routes.improve(edit bend, routes.bends.size - 1) }
  }

  routes
}

// The walk goes on to the door. The extra inch has a path go all the way if it can.
fn cost_of_stopping(doorstep: Point, door: Point) -> F64 {
  if doorstep == door { 0.0 } else { doorstep.inches_to(door) + 1.0 }
}

// If the door is in the lot, a bend that's in it too is listed twice. The second is for a route
// that has already been outside, and so has to stay in.
fn bends_in(terrain: Terrain, doorsteps: [Point]) -> List<Bend> {
  lot = terrain.site.boundary
  may_end_in_lot = doorsteps.any(point => lot.surrounds(point))
  var bends = List<Bend>()
  for point in terrain.turning_points() {
    is_in_lot = lot.surrounds(point)
    bends.push(Bend { point, max_crossings: if is_in_lot { 2 } else { 1 } })
    if is_in_lot and may_end_in_lot { bends.push(Bend { point, max_crossings: 0 }) }
  }

  bends
}

// Sends `bend` by way of bend number `next`, if that's cheaper than the way that it has.
fn Routes.improve(self, edit bend: Bend, next: Size) {
  (onward, limit) = (@bends[next], min(bend.cost, @max_cost - bend.lead))
  var cost = onward.cost + bend.point.inches_to(onward.point)
  if cost >= limit { return }

  // The discs rule out most legs, in far less time than the shapes would.
  if @in_blockers.hits(bend.point, onward.point) > 0 { return }
  if cost + F64(toll * @in_stalls.hits(bend.point, onward.point)) >= limit { return }
  crossings = onward.crossings + @terrain.site.boundary.crossings(bend.point, onward.point)
  if crossings > bend.max_crossings { return }
  ground = leg(bend.point, onward.point)
  if not @terrain.is_open(ground) { return }
  cost += F64(toll * @hoped_for.count(stall => not ground.avoids(stall)))
  if cost < limit {
    (bend.cost, bend.crossings, bend.next) = (cost, crossings, next)
  }
}

pub fn Routes.best_from(self, start: Point) -> Route? {
  var bend = Bend.starting_at(start)
  for next in 0..@bends.size { @improve(edit bend, next) }
  if bend.next is none { return none }

  var route = Route { points: [], cost: bend.cost }
  while bend.next is some(next) {
    bend = @bends[next]
    route.points.push(bend.point)
  }

  route
}

// The ground that a walk to the door could cover, for less than `max_cost`.
data Reach { start: Point?, door: Point, max_cost: F64 }

fn Reach.filter(self, shapes: [Shape]) -> List<Shape> {
  shapes.filter(shape => {
    lead = if @start is some(point) { inches_to_brush(point, shape) } else { 0.0 }
    lead + inches_to_brush(@door, shape) < @max_cost
  })
}

// A walk from the point goes at least this far before its path touches the shape.
fn inches_to_brush(point: Point, shape: Shape) -> F64 {
  (x, y) = (point.x.clamp(shape.low.x, shape.high.x), point.y.clamp(shape.low.y, shape.high.y))
  point.inches_to(Point { x, y }) - F64(clearance)
}
