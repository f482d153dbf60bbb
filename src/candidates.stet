// Lists the bays that the search for accessible stalls chooses among.
import ./accessible_bay { Bay, arrangements, misaligned_handicap }
import ./fill { free_stretches }
import ./geometry { Point }
import ./parking { Parking }
import ./routes { Routes }
import ./row { Row, Space }
import ./standards { Kind, foot }
import ./traffic { Traffic }

// A bay is in step with its row if it starts where a standard or compact stall would. The others
// fit at the far end of a stretch, on ground that another row's stalls would have, or in the last
// few feet that cars can get to.
pub fn possible_bays(plain: Parking, traffic: Traffic) -> List<Bay> {
  var bays = List<Bay>()
  for stretch in free_stretches(Parking(plain.site), :accessible) {
    row = stretch.row
    in_step = plain.spaces
      .filter(stall => stall.row.is_on(row.aisle_index, row.side))
      .map(stall => start_in_step(stall, row))
      .filter(start => stretch.start <= start < stretch.end)
    usual: Kind = if row.aisle.is_compact(row.side) { :compact } else { :standard }
    spacing = if traffic.serves_only_part_of(stretch) { foot } else { row.frontage(usual) }

    for arrangement in arrangements(row) {
      last = stretch.end - arrangement.length_in(row)
      var starts = Set.of(in_step)
      starts.add(last)
      for start in stretch.start..last by spacing { starts.add(start) }
      for start in starts {
        if stretch.start <= start <= last {
          handicap = if in_step.has(start) { 0 } else { misaligned_handicap }
          bays.push(Bay(row, arrangement, start, handicap))
        }
      }
    }
  }

  bays
}

// A stripe ends on a whole inch, so a compact one may lean a hair more than the bay's. The bay then
// starts an inch later, to spare the stall before it.
fn start_in_step(stall: Space, row: Row) -> Int {
  (own, bays) = (stall.row.stripe, row.stripe)
  stall.start + if own.lean * bays.depth > bays.lean * own.depth { 1 } else { 0 }
}

pub fn bays_touching(placed: Space) -> List<Bay> {
  arrangements(placed.row).flat_map(
    arrangement => arrangement.starts_touching(placed)
      .map(start => Bay(placed.row, arrangement, start))
  )
}

fn bays_facing(row: Row, point: Point) -> List<Bay> {
  arrangements(row).map(arrangement => {
    lead = if arrangement is :side_space_first { 0 } else { row.frontage(:accessible) }
    start = row.station_facing(point) - row.frontage(:side_space) / 2 - lead
    Bay(row, arrangement, start, misaligned_handicap)
  })
}

// `least_cost` leaves out the tolls and the walk around accessible stalls, so it's a lower bound.
// `heading` is the first point of that walk.
pub data Choice { bay: Bay, least_cost: F64, heading: Point }

pub fn choices_among(bays: [Bay], routes: Routes) -> List<Choice> {
  bays.filter_map(bay => {
    route = try routes.best_from(bay.middle())
    Choice { bay, least_cost: route.cost + F64(bay.handicap), heading: route.points[0] }
  })
}

// For each choice, the bays in its row that are straight across from where its walk is heading.
pub fn bays_facing_their_way(choices: [Choice]) -> List<Bay> {
  Set.of(choices.map(choice => (choice.bay.side_space.row, choice.heading)))
    .keys()
    .flat_map(((row, point)) => bays_facing(row, point))
}
