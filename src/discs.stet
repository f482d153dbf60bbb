// A quick way to tell that a leg of a path runs into some of many shapes.
import ./geometry { Axis, Point, units_per_inch }
import ./shape { Shape }
import ./standards { walkway_width }

// In inches. This is far more than an F32 is off by, anywhere in the drawing area.
const margin = 0.25

// The processor tests this many discs at once, so the last batch is filled with empty ones.
const batch_size = 16

// A disc inside each shape. A leg overlaps it if its middle comes within `reach` of the center.
pub type Discs { x: List<F32>, y: List<F32>, reach: List<F32> } where x.size == y.size == reach.size

pub fn Discs.inside(shapes: [Shape]) -> Discs {
  centers = shapes.map(shape => shape.center())
  padding = List.filled(shapes.size.round_up(batch_size) - shapes.size, F32(0))
  Discs {
    x: centers.map(center => inches(center.x)) + padding,
    y: centers.map(center => inches(center.y)) + padding,
    reach: shapes.map(shape => F32(inner_radius(shape) + F64(walkway_width / 2) - margin))
      + padding,
  }
}

fn inches(units: Int) -> F32 { F32(F64(units) / F64(units_per_inch)) }

fn inner_radius(shape: Shape) -> F64 {
  var radius = F64.infinity()
  center = shape.center()
  for at, from in shape.corners {
    side = Axis.between(from, shape.corners[(at + 1) % shape.corners.size])
    radius = min(radius, side.measure(center).1)
  }

  radius
}

// The leg between two points overlaps at least this many of the shapes.
pub simd fn Discs.hits(self, from: Point, to: Point) -> Int {
  (x, y) = (inches(from.x), inches(from.y))
  (east, north) = (inches(to.x - from.x), inches(to.y - from.y))
  scale = if from == to { 0.0 } else { 1.0 / (east * east + north * north) }
  var count: u32 = 0
  for at in 0..@x.size {
    (center_x, center_y) = (@x[at] - x, @y[at] - y)
    share = ((center_x * east + center_y * north) * scale).clamp(0.0, 1.0)
    (gap_x, gap_y) = (center_x - share * east, center_y - share * north)
    count += u32(gap_x * gap_x + gap_y * gap_y < @reach[at] * @reach[at])
  }

  Int(count)
}
