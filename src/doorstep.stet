// Where a path to the door may end.
import ./geometry { Axis, Point }
import ./shape { Shape }
import ./site { Site }
import ./walkway { clearance, door_reach, is_at_door, leg, turning_room }

// They're spread around the door, since a path may come from any side, and a thin wall has a
// doorstep on each. If the door is in or near the wall of an island, they're all just short of it.
pub fn doorsteps(site: Site, stalls: [Shape]) -> List<Point> {
  door = site.door else return []
  blockers = site.obstacles + copy stalls
  var found = List<Point>()
  for point in points_at(door) {
    is_beside_another = found.any(
      other => other.inches_to(point) < F64(clearance)
        and leg(point, other).avoids_all(blockers)
        and site.boundary.crossings(point, other) == 0
    )
    if not is_beside_another and turning_room(point).avoids_all(blockers) { found.push(point) }
  }

  found
}

// The same, given those that there were with fewer stalls. That's quicker if none is in the way.
pub fn doorsteps_left(earlier: [Point], site: Site, stalls: [Shape]) -> List<Point> {
  is_clear = earlier.all(point => turning_room(point).avoids_all(stalls))
  if is_clear { copy earlier } else { doorsteps(site, stalls) }
}

// The door itself, the points that are squarely in front of it, and then all the rest.
fn points_at(door: Point) -> List<Point> {
  compass = Axis { origin: door, step: Point.from_inches(1, 0) }
  var rest = List<Point>()
  for east in -door_reach..=door_reach {
    for north in -door_reach..=door_reach { rest.push(compass.at(east, north)) }
  }

  [(0, 0), (0, -1), (0, 1), (-1, 0), (1, 0)].map(
    ((east, north)) => compass.at(east * clearance, north * clearance)
  ) + rest.filter(point => is_at_door(point, door)).sorted_by(point => point.inches_to(door))
}
