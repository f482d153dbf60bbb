// Places the accessible stalls, a bay at a time, where the walk to the door is shortest.
import ./accessible_bay { Bay, arrangements, misaligned_handicap }
import ./doorstep { doorsteps, doorsteps_left }
import ./fill { free_stretches }
import ./geometry { Point }
import ./legs { Legs }
import ./packing { packed_stalls }
import ./parking { Parking }
import ./routes { Routes, Stalls, best_route }
import ./row { Row, Space }
import ./standards { Kind, foot }
import ./traffic { Traffic }

// The search tries short walks first, and longer ones only if it has to. These are in inches, over
// the straight line from the door to the nearest bay.
const detours = [600.0, 1200.0, 2400.0, 4800.0, 9600.0, 19200.0, F64.infinity()]

// A path that touches a stall comes within this much of its middle.
const stall_reach = 30 * foot

// Places up to `wanted` accessible stalls. `standard` has the stalls that the lot would hold
// without them, which show where there's room. A place that cars can't get to is the last resort.
pub fn accessible_stalls(standard: Parking, traffic: Traffic, wanted: Int) -> Parking {
  claim result.site == standard.site

  var parking = Parking(standard.site)
  door = standard.site.door else return parking
  ends = doorsteps(standard.site, [])
  if ends.is_empty() { return parking }
  var legs = Legs(standard.site, standard.stall_outlines())
  for may_be_cut_off in [false, true] {
    search = Search { standard, traffic, door, doorsteps: ends, wanted, may_be_cut_off }
    search.add_bays(edit parking, edit legs)
    if search.missing(parking) == 0 { return parking }
  }

  packed = packed_stalls(standard, traffic, wanted, edit legs)
  if packed.count(:accessible) > parking.count(:accessible) { packed } else { parking }
}

data Search {
  standard: read Parking,
  traffic: read Traffic,
  door: Point,
  doorsteps: [Point],
  wanted: Int,
  may_be_cut_off: Bool,
}

fn Search.missing(self, parking: Parking) -> Int { @wanted - parking.count(:accessible) }

fn Search.allows(self, bay: Bay, parking: Parking) -> Bool {
  bay.stalls.size <= @missing(parking)
    and bay.stalls.all(stall => parking.has_room(stall.row, stall.start, stall.end))
    and (@may_be_cut_off or bay.stalls.all(stall => @traffic.serves(stall)))
}

fn Search.add_bays(self, edit parking: Parking, edit legs: Legs) {
  claim parking.site == old parking.site

  bays = possible_bays(@standard, @traffic).sorted_by(bay => bay.middle().inches_to(@door))
  beeline = (bays.first_where(bay => @allows(bay, parking)) else return).middle().inches_to(@door)
  for detour in detours {
    if @missing(parking) == 0 { return }
    max_cost = beeline + detour
    near = bays.partition_point(bay => bay.middle().inches_to(@door) < max_cost)
    @add_bays_within(edit parking, edit legs, bays[..near], max_cost)
  }
}

// `least_cost` leaves out the tolls and the walk around accessible stalls, so it's a lower bound.
// `heading` is the first point of that walk.
data Choice { bay: Bay, least_cost: F64, heading: Point }

fn choices_among(bays: [Bay], routes: Routes) -> List<Choice> {
  bays.filter_map(bay => {
    route = try routes.best_from(bay.middle())
    Choice { bay, least_cost: route.cost + F64(bay.handicap), heading: route.points[0] }
  })
}

// A bay may be one of `bays`, face where a walk from its row is heading, or touch another bay.
fn Search.add_bays_within(
  self,
  edit parking: Parking,
  edit legs: Legs,
  bays: [Bay],
  max_cost: F64,
) {
  claim parking.site == old parking.site

  routes = Routes(@standard.site, edit legs, @doorsteps, Stalls {}, max_cost)
  var choices = choices_among(bays, routes)
  choices.append(choices_among(bays_facing_their_way(choices), routes))
  var hoped_for =
    legs.stall_numbers(stall => stall.center().inches_to(@door) < max_cost + F64(stall_reach))
  while @missing(parking) > 0 {
    taken =
      parking.spaces.map(space => space.outline) + parking.walkways.flat_map(path => path.legs)
    hoped_for.retain(number => legs.stalls[number].avoids_all(taken))
    touching =
      parking.spaces.flat_map(space => bays_touching(space)).filter(bay => @allows(bay, parking))
    parking = @with_best_bay(
      parking,
      edit legs,
      copy choices + choices_among(touching, routes),
      hoped_for,
      max_cost,
    ) else return
  }
}

// A bay is in step with its row if it starts where a standard or compact stall would. The others
// fit at the far end of a stretch, on ground that another row's stalls would have, or in the last
// few feet that cars can get to.
fn possible_bays(standard: Parking, traffic: Traffic) -> List<Bay> {
  var bays = List<Bay>()
  for stretch in free_stretches(Parking(standard.site), :accessible) {
    row = stretch.row
    in_step = standard.spaces
      .filter(stall => stall.row.is_on(row.aisle_index, row.side))
      .map(stall => start_in_step(stall, row))
      .filter(start => stretch.start <= start < stretch.end)
    usual: Kind = if row.aisle.is_compact(row.side) { :compact } else { :standard }
    spacing = if traffic.serves_only_part_of(stretch) { foot } else { row.frontage(usual) }

    for kinds in arrangements(row) {
      last = stretch.end - kinds.sum(kind => row.frontage(kind))
      var starts = Set.of(in_step)
      starts.add(last)
      for start in stretch.start..last by spacing { starts.add(start) }
      for start in starts {
        if stretch.start <= start <= last {
          bays.push(
            Bay(row, kinds, start, if in_step.has(start) { 0 } else { misaligned_handicap })
          )
        }
      }
    }
  }

  bays
}

// A stripe ends on a whole inch, so a compact one may lean a hair more than the bay's. The bay then
// starts an inch later, to spare the stall before it.
fn start_in_step(stall: Space, row: Row) -> Int {
  (own, bays) = (stall.row.stripe, row.stripe)
  stall.start + if own.lean * bays.depth > bays.lean * own.depth { 1 } else { 0 }
}

fn bays_touching(placed: Space) -> List<Bay> {
  row = placed.row
  var bays = List<Bay>()
  for kinds in arrangements(row) {
    length = kinds.sum(kind => row.frontage(kind))
    bays.extend([Bay(row, kinds, placed.end), Bay(row, kinds, placed.start - length)])
  }

  bays
}

fn bays_facing(row: Row, point: Point) -> List<Bay> {
  arrangements(row).map(kinds => {
    lead = if kinds[0] == :accessible { row.frontage(:accessible) } else { 0 }
    start = row.station_facing(point) - row.frontage(:side_space) / 2 - lead
    Bay(row, kinds, start, misaligned_handicap)
  })
}

fn bays_facing_their_way(choices: [Choice]) -> List<Bay> {
  Set.of(choices.map(choice => (choice.bay.side_space.row, choice.heading)))
    .keys()
    .flat_map(((row, point)) => bays_facing(row, point))
}

// `hoped_for` has the numbers of the other stalls that there's still room for.
fn Search.with_best_bay(
  self,
  parking: Parking,
  edit legs: Legs,
  take choices: List<Choice>,
  hoped_for: [Size],
  max_cost: F64,
) -> Parking? {
  claim if result is some(found) { found.site == parking.site }

  (site, placed) = (parking.site, parking.stall_outlines())
  open_doorsteps = doorsteps_left(@doorsteps, site, placed)
  var best: Parking? = none, best_cost = max_cost
  choices.sort_by(choice => choice.least_cost)
  for choice in choices {
    if choice.least_cost >= best_cost { break }
    if not @allows(choice.bay, parking) { continue }
    (bay, handicap) = (choice.bay, F64(choice.bay.handicap))
    own = bay.stalls.map(stall => stall.outline)
    taken = copy own + [bay.side_space.outline]
    stalls = Stalls {
      placed: own + copy placed,
      hoped_for: hoped_for.filter(number => legs.stalls[number].avoids_all(taken)),
    }

    ends = doorsteps_left(open_doorsteps, site, stalls.placed)
    route =
      best_route(bay.middle(), site, edit legs, ends, stalls, best_cost - handicap) else continue
    best = bay.added_to(copy parking, route) else continue
    best_cost = route.cost + handicap
  }

  best
}
