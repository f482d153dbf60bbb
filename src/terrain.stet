// The ground that a path may use. A shortest way only bends at the corners of what's in its way, so
// searches go from one of those to another.
import ./corner { Corner, corners_of }
import ./geometry { Point }
import ./shape { Shape }
import ./site { Site }
import ./walkway { clearance, leg }

pub data Terrain { site: read Site, blockers: List<Shape> }

// The longest blockers are tested first, since they're the likeliest to be in the way.
pub fn Terrain.new(site: Site, take blockers: List<Shape>) -> Terrain {
  from site

  blockers.sort_by(shape => -shape.low.inches_to(shape.high))
  Terrain { site, blockers }
}

pub fn Terrain.is_open(self, ground: Shape) -> Bool { ground.avoids_all(@blockers) }

pub fn Terrain.turning_points(self) -> List<Point> {
  lot = @site.boundary.edges.map(edge => edge.from)
  corners = @blockers.flat_map(shape => corners_of(shape.corners))
    + corners_of(lot)
    + corners_of(lot.reversed())
  corners.flat_map(each => @bends_around(each)).filter(point => @is_open(leg(point, point)))
}

// A single bend is the least for the crew to set out. But it swings too wide for an opening of 4
// ft, so where anything else is near, a path may also keep close to the corner.
fn Terrain.bends_around(self, turning: Corner) -> List<Point> {
  var bends: List<Point> = if turning.single_bend(clearance) is some(single) {
    [single]
  } else {
    []
  }

  if @has_room_to_swing(turning) { return bends }
  for close in turning.close_bends(clearance) { bends.push_unique(close) }

  // A path may brush a corner of the lot, so long as its middle stays on one side.
  bends + turning.close_bends(1)
}

fn Terrain.has_room_to_swing(self, turning: Corner) -> Bool {
  inches = clearance + 2  // enough that the corner's own edges don't count
  single = turning.single_bend(inches) else return false
  turning.close_bends(inches).all(
    close => @is_open(Shape.around(close, single, clearance))
      and @site.boundary.crossings(close, single) == 0
  )
}
