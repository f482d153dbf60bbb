// The groups in which accessible stalls are placed.
import ./geometry { Point }
import ./parking { Parking }
import ./routes { Route }
import ./row { Row, Space }
import ./standards { Kind, foot }
import ./walkway { Walkway }

// A bay that wastes ground has to make up for it with a walk that's this much shorter.
const unshared_handicap = 20 * foot
pub const misaligned_handicap = 9 * foot

// A side space, and the one or two accessible stalls that it serves.
pub data Bay { side_space: Space, stalls: List<Space>, handicap: Int }

pub fn Bay.new(row: Row, kinds: [Kind], start: Int, handicap: Int = 0) -> Bay {
  var spaces = List<Space>()
  for kind in kinds { spaces.push(Space(row, kind, spaces.last()?.end else start)) }
  Bay {
    side_space: spaces.first_where(space => not space.is_stall()) else panic("every bay has one"),
    stalls: spaces.filter(space => space.is_stall()),
    handicap: handicap + if kinds.size == 2 { unshared_handicap } else { 0 },
  }
}

// Where its path starts.
pub fn Bay.middle(self) -> Point { @side_space.outline.center() }

// The orders that `Space.is_side_space_for` allows. Only square stalls can share a side space.
pub fn arrangements(row: Row) -> List<List<Kind>> {
  match (row.angle, row.side) {
    (:deg90, _) => [
      [:accessible, :side_space, :accessible],
      [:accessible, :side_space],
      [:side_space, :accessible],
    ]
    (_, :left) => [[:accessible, :side_space]]
    (_, :right) => [[:side_space, :accessible]]
  }
}

// `route` goes from the side space to the door. Returns none if any of it would break a rule.
pub fn Bay.added_to(self, take parking: Parking, route: Route) -> Parking? {
  claim if result is some(found) { found.site == old parking.site }

  path = Walkway.along(@side_space, route.points, parking.site.boundary)
  if not parking.add_walkway(path) { return none }
  for stall in @stalls {
    if not parking.add_stall(stall) { return none }
  }

  parking
}
