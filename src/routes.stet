// Finds the best ways on foot to the door, which leave the lot once at most.
import ./discs { Discs }
import ./doorstep { doorsteps, doorsteps_left }
import ./geometry { Point }
import ./legs { Legs }
import ./shape { Shape }
import ./site { Site }
import ./standards { foot }
import ./terrain { Terrain }
import ./walkway { clearance, leg }

// A route costs its length in inches, and this much more for each stall that it would do away with.
const toll = 20 * foot

// In inches from its middle, this takes in a bay, the stalls that it displaces, and 30 ft more.
const near_bay = 60.0 * F64(foot)

// `cost` and `crossings` of the boundary are those of the walk from here to the door, and `next` is
// the bend that it goes to first. `lead` is the least that it could cost to get here.
data Bend {
  point: Point,
  max_crossings: Int,
  number: Size? = none,  // its point's, in `Legs`
  lead: F64 = 0.0,
  cost: F64 = F64.infinity(),
  crossings: Int = 0,
  next: Size? = none,
}

// A route starts in the lot, so it may go out and come back, but no more.
fn Bend.starting_at(point: Point) -> Bend { Bend { point, max_crossings: 2 } }

fn Bend.least_total(self) -> F64 { @lead + @cost }

fn Bend.has_walk_of(self, other: Bend) -> Bool {
  (@point, @cost, @crossings) == (other.point, other.cost, other.crossings)
}

// `points` leaves out the start, and ends at a doorstep.
pub data Route { points: List<Point>, cost: F64 }

// What a search is asked for: routes across the `site` to one of the `doorsteps`, that cost less
// than `max_cost`.
pub data RouteQuery {
  site: read Site,
  doorsteps: List<Point>,
  placed: List<Shape>,       // the stalls that a route has to go around
  displaceable: List<Size>,  // the stalls that it may cross for a toll, by their numbers in `Legs`
  max_cost: F64 = F64.infinity(),
}

pub fn RouteQuery.new(
  site: Site,
  take placed: List<Shape> = [],
  take displaceable: List<Size> = [],
) -> RouteQuery {
  from site

  RouteQuery { site, doorsteps: doorsteps(site, placed), placed, displaceable }
}

// The same query after more stalls have been placed, which may cover some of its doorsteps.
pub fn RouteQuery.with_stalls(
  self,
  take placed: List<Shape>,
  take displaceable: List<Size>,
) -> RouteQuery {
  left = doorsteps_left(@doorsteps, @site, placed)
  RouteQuery { site: @site, doorsteps: left, placed, displaceable, max_cost: @max_cost }
}

pub fn RouteQuery.within(take self, max_cost: F64) -> RouteQuery { RouteQuery { ..self, max_cost } }

// The routes from the lot to the door that cost less than `max_cost`.
pub type Routes {
  terrain: Terrain,
  max_cost: F64,
  placed: List<Shape>,
  displaceable: List<Shape>,
  is_displaceable: List<Bool>,  // by a stall's number
  in_blockers: Discs,
  in_displaceable: Discs,
  bends: List<Bend> = [],
}

// The routes from anywhere.
pub fn Routes.new(query: RouteQuery, edit legs: Legs) -> Routes {
  from query

  var routes = Routes.unsearched(none, query, legs)
  waiting = bends_in(routes.terrain, query.doorsteps)
  for bend in waiting { legs.add(bend.point) }
  routes.search(none, waiting, edit legs)
  routes
}

pub fn best_route(start: Point, query: RouteQuery, edit legs: Legs) -> Route? {
  var routes = Routes.unsearched(start, query, legs)
  routes.search(start, bends_in(routes.terrain, query.doorsteps), edit legs)
  routes.best_from(start)
}

// What `best_route` would cost, for a query whose stalls only differ from these routes' own in one
// bay at `start`. Only the bends near it are searched again, so this takes a walk that has got
// farther off not to come back past the bay.
pub fn Routes.estimate(self, start: Point, query: RouteQuery, edit legs: Legs) -> F64? {
  var routes = Routes.unsearched(start, query, legs)
  routes.bends = @bends.filter(bend => {
    lead = start.inches_to(bend.point)
    lead >= near_bay and lead + bend.cost < query.max_cost
  })

  // A bend only depends on what's within about 12 ft of it.
  around = routes.terrain.blockers.filter(shape => inches_to_brush(start, shape) < 1.5 * near_bay)
  near = bends_in(Terrain(query.site, around), query.doorsteps)
    .filter(bend => start.inches_to(bend.point) < near_bay)
  routes.search(start, near, edit legs)
  last = try routes.bends.last()
  if last.point == start { last.cost } else { none }
}

pub fn Routes.bend_count(self) -> Size { @bends.size }

// This leaves out all that's too far from the way between `start` and the door to matter.
fn Routes.unsearched(start: Point?, query: RouteQuery, legs: Legs) -> Routes {
  from query

  (site, max_cost) = (query.site, query.max_cost)
  reach = Reach { start, door: site.door else panic("it has doorsteps"), max_cost }
  placed = query.placed.filter(stall => reach.has(stall))
  terrain = Terrain(site, copy placed + site.obstacles.filter(obstacle => reach.has(obstacle)))
  var displaceable = List<Shape>(), is_displaceable = List.filled(legs.stalls.size, false)
  for number in query.displaceable {
    is_displaceable[number] = true
    if reach.has(legs.stalls[number]) { displaceable.push(legs.stalls[number]) }
  }

  (in_blockers, in_displaceable) = (Discs.inside(terrain.blockers), Discs.inside(displaceable))
  Routes { terrain, max_cost, placed, displaceable, is_displaceable, in_blockers, in_displaceable }
}

// Dijkstra's search, outward from the door. If there's just one start, it heads for that, as in A*.
fn Routes.search(edit self, start: Point?, take waiting: List<Bend>, edit legs: Legs) {
  for edit bend in waiting { bend.number = legs.number_of(bend.point) }
  if start is some(point) {
    waiting.push(Bend.starting_at(point))
    for edit bend in waiting { bend.lead = point.inches_to(bend.point) }
  }

  for next in reverse 0..@bends.size {
    for edit bend in waiting { @improve_from_memory(edit bend, next, edit legs) }
  }

  while waiting.find_min_by(bend => bend.least_total()) is some(at)
      and waiting[at].least_total() < @max_cost {
    nearest = waiting.swap_remove(at)
    if nearest.point == start { return @bends.push(nearest) }

    // A bend that's listed twice mostly has the same walk both times, and the second adds nothing.
    if @bends.last() is some(last) and last.has_walk_of(nearest) { continue }
    @bends.push(nearest)
    for edit bend in waiting { @improve_from_memory(edit bend, @bends.size - 1, edit legs) }
  }
}

// The walk goes on to the door. The extra inch has a path go all the way if it can.
fn cost_of_stopping(doorstep: Point, door: Point) -> F64 {
  if doorstep == door { 0.0 } else { doorstep.inches_to(door) + 1.0 }
}

// If the door is in the lot, a bend that's in it too is listed twice. The second is for a route
// that has already been outside, and so has to stay in.
fn bends_in(terrain: Terrain, doorsteps: [Point]) -> List<Bend> {
  lot = terrain.site.boundary
  may_end_in_lot = doorsteps.any(point => lot.surrounds(point))
  door = terrain.site.door else panic("it has doorsteps")
  var bends =
    doorsteps.map(point => Bend { point, max_crossings: 0, cost: cost_of_stopping(point, door) })
  for point in terrain.turning_points() {
    is_in_lot = lot.surrounds(point)
    bends.push(Bend { point, max_crossings: if is_in_lot { 2 } else { 1 } })
    if is_in_lot and may_end_in_lot { bends.push(Bend { point, max_crossings: 0 }) }
  }

  bends
}

// The most that a walk from the bend may cost, to be of any use.
fn Routes.limit(self, bend: Bend) -> F64 { min(bend.cost, @max_cost - bend.lead) }

// Sends `bend` by way of bend number `next`, if that's cheaper than the way that it has.
fn Routes.improve(self, edit bend: Bend, next: Size) {
  (onward, limit) = (@bends[next], @limit(bend))
  var cost = onward.cost + bend.point.inches_to(onward.point)
  if cost >= limit { return }

  // The discs rule out most legs, in far less time than the shapes would.
  if @in_blockers.hits(bend.point, onward.point) > 0 { return }
  if cost + F64(toll * @in_displaceable.hits(bend.point, onward.point)) >= limit { return }
  crossings = onward.crossings + @terrain.site.boundary.crossings(bend.point, onward.point)
  if crossings > bend.max_crossings { return }
  ground = leg(bend.point, onward.point)
  if not @terrain.is_open(ground) { return }
  cost += F64(toll * @displaceable.count(stall => not ground.avoids(stall)))
  if cost < limit {
    (bend.cost, bend.crossings, bend.next) = (cost, crossings, next)
  }
}

// The same, but much quicker if `legs` has both points.
fn Routes.improve_from_memory(self, edit bend: Bend, next: Size, edit legs: Legs) {
  onward = @bends[next]
  (some(from), some(to)) = (bend.number, onward.number) else return @improve(edit bend, next)
  if legs.is_blocked(from, to) { return }
  limit = @limit(bend)
  var cost = onward.cost + bend.point.inches_to(onward.point)
  if cost >= limit { return }
  at = legs.find(from, to) else return
  known = legs.open[at]
  crossings = onward.crossings + known.crossings
  if crossings > bend.max_crossings { return }
  cost += F64(toll * known.stalls.count(number => @is_displaceable[number]))
  if cost < limit and leg(bend.point, onward.point).avoids_all(@placed) {
    (bend.cost, bend.crossings, bend.next) = (cost, crossings, next)
  }
}

pub fn Routes.best_from(self, start: Point) -> Route? {
  var bend = Bend.starting_at(start)
  for next in 0..@bends.size { @improve(edit bend, next) }
  if bend.next is none { return none }

  var route = Route { points: [], cost: bend.cost }
  while bend.next is some(next) {
    bend = @bends[next]
    route.points.push(bend.point)
  }

  route
}

// The ground that a walk to the door could cover, for less than `max_cost`.
data Reach { start: Point?, door: Point, max_cost: F64 }

fn Reach.has(self, shape: Shape) -> Bool {
  lead = if @start is some(point) { inches_to_brush(point, shape) } else { 0.0 }
  lead + inches_to_brush(@door, shape) < @max_cost
}

// A walk from the point goes at least this far before its path touches the shape.
fn inches_to_brush(point: Point, shape: Shape) -> F64 {
  (x, y) = (point.x.clamp(shape.low.x, shape.high.x), point.y.clamp(shape.low.y, shape.high.y))
  point.inches_to(Point { x, y }) - F64(clearance)
}
