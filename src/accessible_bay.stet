// The groups in which accessible stalls are placed.
import ./geometry { Point }
import ./parking { Parking }
import ./routes { Route }
import ./row { Row, Space }
import ./standards { Kind, foot }
import ./walkway { Walkway }

// A bay that wastes ground has to make up for it with a walk that's this much shorter.
const unshared_handicap = 20 * foot
pub const misaligned_handicap = 9 * foot

// The order of a bay's spaces, from the start of their aisle.
pub table Arrangement | kinds: [Kind] {
  shared              | [:accessible, :side_space, :accessible]
  stall_first         | [:accessible, :side_space]
  side_space_first    | [:side_space, :accessible]
}

// Those that `Space.is_side_space_for` allows. Only square stalls can share a side space.
pub fn arrangements(row: Row) -> List<Arrangement> {
  match (row.angle, row.side) {
    (:deg90, _) => [:shared, :stall_first, :side_space_first]
    (_, :left) => [:stall_first]
    (_, :right) => [:side_space_first]
  }
}

pub fn Arrangement.length_in(self, row: Row) -> Int { @kinds.sum(kind => row.frontage(kind)) }

// The two stations where a bay would start if it were just after the space, or just before it.
pub fn Arrangement.starts_touching(self, space: Space) -> [Int; 2] {
  [space.end, space.start - @length_in(space.row)]
}

// A side space, and the one or two accessible stalls that it serves.
pub data Bay { side_space: Space, stalls: List<Space>, handicap: Int }

pub fn Bay.new(row: Row, arrangement: Arrangement, start: Int, handicap: Int = 0) -> Bay {
  var spaces = List<Space>()
  for kind in arrangement.kinds { spaces.push(Space(row, kind, spaces.last()?.end else start)) }
  Bay {
    side_space: spaces.first_where(space => not space.is_stall()) else panic("every bay has one"),
    stalls: spaces.filter(space => space.is_stall()),
    handicap: handicap + if arrangement is :shared { 0 } else { unshared_handicap },
  }
}

// Where its path starts.
pub fn Bay.middle(self) -> Point { @side_space.outline.center() }

// `route` goes from the side space to the door. Returns none if any of it would break a rule.
pub fn Bay.added_to(self, take parking: Parking, route: Route) -> Parking? {
  claim if result is some(found) { found.site == old parking.site }

  path = Walkway.along(@side_space, route.points, parking.site.boundary)
  if not parking.add_walkway(path) { return none }
  for stall in @stalls {
    if not parking.add_stall(stall) { return none }
  }

  parking
}
