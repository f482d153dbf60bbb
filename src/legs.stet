// Remembers what's in the way between the bends that every search has, such as those around trees.
import ./boundary { Boundary }
import ./discs { Discs }
import ./geometry { Point }
import ./shape { Shape }
import ./site { Site }
import ./walkway { leg }

// A leg that misses the trees and islands. `stalls` has the numbers of those that it overlaps.
pub data OpenLeg { crossings: Size, stalls: List<Size> }

// `table` has a row for each point that a leg goes to. Its entries are positions in `open`, or else
// these. A variant would take four times the memory, and there may be millions.
const untried = i32(-1)
const blocked = i32(-2)

// A leg that misses the box around this many stalls needn't be tried against each.
const stalls_per_box = 32

// `stalls` are those of the plain lot, which has no accessible ones. They're numbered by position.
pub type Legs {
  boundary: Boundary,
  obstacles: List<Shape>,
  pub readonly stalls: List<Shape>,
  boxes: List<Shape>,
  in_obstacles: Discs,
  numbers: Map<Point, Size> = Map(),
  points: List<Point> = [],
  table: List<List<i32>> = [],
  pub readonly open: List<OpenLeg> = [],
}

pub fn Legs.new(site: Site, take stalls: List<Shape>) -> Legs {
  Legs {
    boundary: site.boundary,
    obstacles: site.obstacles,
    boxes: stalls.chunks(stalls_per_box).map(some_stalls => box_around(some_stalls)),
    stalls,
    in_obstacles: Discs.inside(site.obstacles),
  }
}

fn box_around(shapes: [Shape]) -> Shape {
  all = Shape(shapes.flat_map(shape => shape.corners))
  Shape([all.low, Point { ..all.low, x: all.high.x }, all.high, Point { ..all.high, x: all.low.x }])
}

pub fn Legs.stall_numbers(self, is_wanted: fn(Shape) -> Bool) -> List<Size> {
  var numbers = List<Size>()
  for number, stall in @stalls {
    if is_wanted(stall) { numbers.push(number) }
  }

  numbers
}

// Gives the point a number, unless it has one.
pub fn Legs.add(edit self, point: Point) {
  if @numbers.has(point) { return }
  @numbers[point] = @points.size
  @points.push(point)
  @table.push([])
}

pub fn Legs.number_of(self, point: Point) -> Size? { @numbers.get(point) }

// Most legs are, so this is worth asking first. It's false for one that hasn't been tried.
pub fn Legs.is_blocked(self, from: Size, to: Size) -> Bool { @table[to].get(from) == blocked }

// Where `open` has the leg between the points with these numbers. It's none if that's blocked.
pub fn Legs.find(edit self, from: Size, to: Size) -> Int? {
  if from >= @table[to].size { @table[to].grow_to(@points.size, untried) }
  if @table[to][from] == untried { @table[to][from] = @try_leg(@points[from], @points[to]) }
  if @table[to][from] == blocked { none } else { Int(@table[to][from]) }
}

fn Legs.try_leg(edit self, from: Point, to: Point) -> i32 {
  if @in_obstacles.hits(from, to) > 0 { return blocked }
  ground = leg(from, to)
  if not ground.avoids_all(@obstacles) { return blocked }
  var stalls = List<Size>()
  for at, box in @boxes {
    if ground.avoids(box) { continue }
    for number in at * stalls_per_box..min((at + 1) * stalls_per_box, @stalls.size) {
      if not ground.avoids(@stalls[number]) { stalls.push(number) }
    }
  }

  @open.push(OpenLeg { crossings: @boundary.crossings(from, to), stalls })
  i32(@open.size - 1)
}
