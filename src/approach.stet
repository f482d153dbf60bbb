// The last part of a path: where it leaves the lot, and how it gets from there to the door.
import ./geometry { Axis, Point }
import ./routes { Routes }
import ./shape { Shape }
import ./site { Site }
import ./terrain { Terrain }
import ./walkway { clearance, door_reach, is_at_door, leg, turning_room }

// Landings are this many inches apart, so that any opening of 4 ft has one with enough clearance.
const landing_spacing = 6

// The search tries short detours first, and longer ones only if it has to. These are in inches.
const detours = [12.0, 120.0, 600.0, 2400.0, F64.infinity()]

// `landing` is in the lot, and `onward` has the points that follow it, which may be outside.
pub data Approach { landing: Point, onward: List<Point> }

// The one with the shortest walk from its landing to the door.
pub fn Approach.nearest(site: Site) -> Approach? { nearest_where(site, [], _ => true) }

// The nearest that can be walked to from any of `starts`, keeping off the `stalls` all the way. The
// starts that it serves are removed, so the next call finds one for those that are walled off from
// it.
pub fn Approach.nearest_for(edit starts: List<Point>, site: Site, stalls: [Shape]) -> Approach? {
  if starts.is_empty() { return none }
  lot = Terrain { site, range: :in_lot, blockers: site.obstacles + copy stalls }
  reached = lot.reached_from(starts)
  var walled_off = List<Point>()
  found = try nearest_where(site, stalls, landing => {
    is_reached = not adjoins_any(landing, walled_off, lot)
      and reached.any(from => lot.is_open(leg(from, landing)))
    if not is_reached { walled_off.push(landing) }
    is_reached
  })

  routes = Routes(site, :in_lot, found.landing, stalls, [], F64.infinity())
  starts.retain(start => not routes.can_start_at(start))
  found
}

// Whether the landing is next to one of the others, with nothing near that could come between them.
// That's much quicker to test than whether it can be reached.
fn adjoins_any(landing: Point, others: [Point], lot: Terrain) -> Bool {
  nearby = Shape.around(landing, landing, 2 * clearance)
  others.any(other => other.inches_to(landing) < F64(landing_spacing + 1))
    and nearby.avoids_all(lot.blockers)
    and lot.site.boundary.segments.count(edge => not nearby.avoids(edge)) == 1
}

fn nearest_where(site: Site, stalls: [Shape], is_useful: fn(Point) -> Bool) -> Approach? {
  for doorstep in doorsteps(site, stalls) {
    if nearest_to(doorstep, site, stalls, is_useful) is some(found) { return found }
  }

  none
}

fn nearest_to(
  doorstep: Point,
  site: Site,
  stalls: [Shape],
  is_useful: fn(Point) -> Bool,
) -> Approach? {
  if site.has_pavement_under(turning_room(doorstep)) and is_useful(doorstep) {
    return Approach { landing: doorstep, onward: [] }
  }

  var landings = landings_around(site, stalls, doorstep)
  beeline = try landings.map(landing => landing.inches_to(doorstep)).min_by(inches => inches)
  for detour in detours {
    routes = Routes(site, :anywhere, doorstep, stalls, [], beeline + detour)
    ways = landings.filter_map(landing => (landing, try routes.best_from(landing)))
    for (landing, route) in ways.sorted_by(way => way.1.cost) {
      if is_useful(landing) { return Approach { landing, onward: route.points } }
    }

    tried = Set.of(ways.map(way => way.0))
    landings.retain(landing => not tried.has(landing))
  }

  none
}

// The open points along the inner side of the boundary, including those nearest to the doorstep.
fn landings_around(site: Site, stalls: [Shape], doorstep: Point) -> List<Point> {
  var points = List<Point>()
  for edge in site.boundary.edges {
    first = edge.station_nearest(doorstep) % landing_spacing
    for station in first..=edge.station_nearest(edge.to) by landing_spacing {
      points.push(site.boundary.inward_from(edge, station).at(clearance, 0))
    }

    // These go around a corner that juts into the lot.
    points.extend(Shape.disc(edge.to, F64(clearance)).corners)
  }

  points.filter(point => {
    ground = turning_room(point)
    site.has_pavement_under(ground) and ground.avoids_all(stalls)
  })
}

// Where a path may end, best first. If the door is in or near the wall of an island, it has to stop
// just short, and a thin wall has a doorstep on each side.
fn doorsteps(site: Site, stalls: [Shape]) -> List<Point> {
  door = site.door else return []
  blockers = site.obstacles + copy stalls
  var found = List<Point>()
  for point in points_at(door) {
    is_beside_another = found.any(
      other => leg(point, other).avoids_all(blockers) and site.boundary.crossings(point, other) == 0
    )
    if not is_beside_another and turning_room(point).avoids_all(blockers) { found.push(point) }
  }

  found
}

// The door itself, the points that are squarely in front of it, and then all the rest.
fn points_at(door: Point) -> List<Point> {
  compass = Axis { origin: door, step: Point.from_inches(1, 0) }
  var rest = List<Point>()
  for east in -door_reach..=door_reach {
    for north in -door_reach..=door_reach { rest.push(compass.at(east, north)) }
  }

  [(0, 0), (0, -1), (0, 1), (-1, 0), (1, 0)].map(
    ((east, north)) => compass.at(east * clearance, north * clearance)
  ) + rest.filter(point => is_at_door(point, door)).sorted_by(point => point.inches_to(door))
}
