// The things in a drawing that can be picked, moved and removed.
import ./drawing { Aisle, Drawing, Island, Spot }
import ./standards { foot }
import ./tape

// An aisle or an island can be held by either end, or as a whole.
pub type Grip = whole | start | end

// Each index is into the drawing's list of those things.
pub type Part =
  | aisle(Size, Grip)
  | island(Size, Grip)
  | tree(Size)
  | door
  | entrance(Size)
  | corner(Size)

const pick_distance = 4 * foot

pub fn all_parts(drawn: Drawing) -> List<Part> {
  var parts = List<Part>()
  for at in 0..drawn.aisles.size {
    for grip in Grip.all { parts.push(:aisle(at, grip)) }
  }

  for at in 0..drawn.islands.size {
    for grip in Grip.all { parts.push(:island(at, grip)) }
  }

  for at in 0..drawn.trees.size { parts.push(:tree(at)) }
  if drawn.door is not none { parts.push(:door) }
  for at in 0..drawn.entrances.size { parts.push(:entrance(at)) }
  for at in 0..drawn.corners.size { parts.push(:corner(at)) }
  parts
}

// The part whose handle is near the spot, or else the one that's drawn on top there.
pub fn part_at(drawn: Drawing, spot: Spot) -> Part? {
  (parts, point) = (all_parts(drawn), spot.point())
  nearest = try parts.min_by(each => each.handle(drawn).point().inches_to(point))
  if nearest.handle(drawn).point().inches_to(point) <= F64(pick_distance) { return nearest }
  parts.last_where(each => match each {
    :aisle(at, :whole) => drawn.aisles[at].shape(drawn.sizes).covers(point)
    :island(at, :whole) => drawn.islands[at].shape().covers(point)
    :tree(at) => drawn.trees[at].shape().covers(point)
    else => false
  })
}

pub fn Part.handle(self, drawn: Drawing) -> Spot {
  match self {
    :aisle(at, grip) => grip.handle(drawn.aisles[at].from, drawn.aisles[at].to)
    :island(at, grip) => grip.handle(drawn.islands[at].from, drawn.islands[at].to)
    :tree(at) => drawn.trees[at].at
    :door => drawn.door else panic("a part is in its drawing")
    :entrance(at) => drawn.entrances[at]
    :corner(at) => drawn.corners[at]
  }
}

fn Grip.handle(self, from: Spot, to: Spot) -> Spot {
  match self {
    :whole => Spot { x: (from.x + to.x) / 2, y: (from.y + to.y) / 2 }
    :start => from
    :end => to
  }
}

pub fn Part.title(self) -> Text {
  match self {
    :aisle(at, :whole) => "Aisle {at + 1}"
    :aisle(at, grip) => "Aisle {at + 1}, its {grip.name}"
    :island(_, :whole) => "Island"
    :island(_, _) => "Island, its corner"
    :tree(_) => "Tree"
    :door => "School door"
    :entrance(_) => "Entrance"
    :corner(at) => "Corner {tape.corner_name(at)}"
  }
}

// Returns none if that would take the part off the drawing area, or leave it with no size.
pub fn Part.moved(self, take drawn: Drawing, east: Int, north: Int) -> Drawing? {
  match self {
    :aisle(at, grip) => {
      (from, to) = try grip.moved(drawn.aisles[at].from, drawn.aisles[at].to, east, north)
      if from == to { return none }
      drawn.aisles[at] = Aisle { ..drawn.aisles[at], from, to }
    }
    :island(at, grip) => {
      (from, to) = try grip.moved(drawn.islands[at].from, drawn.islands[at].to, east, north)
      drawn.islands[at] = try Island.between(from, to)
    }
    :tree(at) => drawn.trees[at].at = try @handle(drawn).moved(east, north)
    :door => drawn.door = try @handle(drawn).moved(east, north)
    :entrance(at) => drawn.entrances[at] = try @handle(drawn).moved(east, north)
    :corner(at) => drawn.corners[at] = try @handle(drawn).moved(east, north)
  }

  drawn
}

fn Grip.moved(self, from: Spot, to: Spot, east: Int, north: Int) -> (Spot, Spot)? {
  (
    if self is :end { from } else { try from.moved(east, north) },
    if self is :start { to } else { try to.moved(east, north) },
  )
}

pub fn Part.remove_from(self, edit drawn: Drawing) {
  match self {
    :aisle(at, _) => _ = drawn.aisles.remove(at)
    :island(at, _) => _ = drawn.islands.remove(at)
    :tree(at) => _ = drawn.trees.remove(at)
    :door => drawn.door = none
    :entrance(at) => _ = drawn.entrances.remove(at)
    :corner(at) => _ = drawn.corners.remove(at)
  }
}
