// The ground that a path may use. A shortest way only bends at the corners of what's in its way, so
// searches go from one of those to another.
import ./corner { Corner, corners_of }
import ./geometry { Point }
import ./shape { Shape }
import ./site { Site }
import ./walkway { clearance, leg }

pub type Range = in_lot | anywhere

pub data Terrain { site: read Site, range: Range, blockers: List<Shape> }

pub fn Terrain.is_open(self, ground: Shape) -> Bool {
  ground.avoids_all(@blockers) and (@range is :anywhere or @site.boundary.holds(ground))
}

// The starts, and every turning point that can be walked to from one.
pub fn Terrain.reached_from(self, starts: [Point]) -> List<Point> {
  var reached = copy starts, waiting = @turning_points(), at = 0
  while reached.get(at) is some(from) {
    for index in reverse 0..waiting.size {
      if @is_open(leg(from, waiting[index])) { reached.push(waiting.swap_remove(index)) }
    }

    at += 1
  }

  reached
}

pub fn Terrain.turning_points(self) -> List<Point> {
  lot = @site.boundary.edges.map(edge => edge.from)
  corners = @blockers.flat_map(shape => corners_of(shape.corners))
    + corners_of(lot)
    + corners_of(lot.reversed())
  corners.flat_map(each => @bends_around(each)).filter(point => @is_open(leg(point, point)))
}

// A single bend is the least for the crew to set out. But it swings too wide for an opening of 4
// ft, so where anything else is near, a path may also keep close to the corner.
fn Terrain.bends_around(self, turning: Corner) -> List<Point> {
  var bends: List<Point> = if turning.single_bend(clearance) is some(single) {
    [single]
  } else {
    []
  }

  if @has_room_to_swing(turning) { return bends }
  for close in turning.close_bends(clearance) { bends.push_unique(close) }

  // A path that has left the lot may brush its corner, so long as the middle stays outside.
  if @range is :anywhere { bends.append(turning.close_bends(1)) }
  bends
}

fn Terrain.has_room_to_swing(self, turning: Corner) -> Bool {
  inches = clearance + 2  // enough that the corner's own edges don't count
  single = turning.single_bend(inches) else return false
  turning.close_bends(inches).all(close => @is_open(Shape.around(close, single, clearance)))
}
