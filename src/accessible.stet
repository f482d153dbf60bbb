// Places the accessible stalls, a bay at a time, where the walk to the door is shortest.
import ./accessible_bay { Bay, arrangements, misaligned_handicap }
import ./fill { free_stretches }
import ./geometry { Point }
import ./legs { Legs }
import ./packing { packed_stalls }
import ./parking { Parking }
import ./routes { RouteQuery, Routes, best_route }
import ./row { Row, Space }
import ./standards { Kind, foot }
import ./traffic { Traffic }

// The search tries short walks first, and longer ones only if it has to. These are in inches, over
// the straight line from the door to the nearest bay.
const detours = [600.0, 1200.0, 2400.0, 4800.0, 9600.0, 19200.0, F64.infinity()]

// A path that touches a stall comes within this much of its middle.
const stall_reach = 30 * foot

// Places up to `wanted` accessible stalls. `plain` is the lot as it would be without them, and its
// stalls show where there's room. A place that cars can't get to is the last resort.
// Among more than `few_bends`, a search for each bay takes too long, so they're estimated first.
pub fn accessible_stalls(
  plain: Parking,
  traffic: Traffic,
  wanted: Int,
  few_bends: Int = 400,
) -> Parking {
  claim result.site == plain.site

  var parking = Parking(plain.site)
  door = plain.site.door else return parking
  query = RouteQuery(plain.site)
  if query.doorsteps.is_empty() { return parking }
  var legs = Legs(plain.site, plain.stall_outlines())
  for may_be_cut_off in [false, true] {
    search = Search { plain, traffic, door, query, wanted, may_be_cut_off, few_bends }
    search.add_bays(edit parking, edit legs)
    if search.missing(parking) == 0 { return parking }
  }

  packed = packed_stalls(plain.site, traffic, wanted, edit legs)
  if packed.count(:accessible) > parking.count(:accessible) { packed } else { parking }
}

data Search {
  plain: read Parking,
  traffic: read Traffic,
  door: Point,
  query: read RouteQuery,  // for the empty lot
  wanted: Int,
  may_be_cut_off: Bool,
  few_bends: Int,
}

fn Search.missing(self, parking: Parking) -> Int { @wanted - parking.count(:accessible) }

fn Search.allows(self, bay: Bay, parking: Parking) -> Bool {
  bay.stalls.size <= @missing(parking)
    and bay.stalls.all(stall => parking.has_room(stall.row, stall.start, stall.end))
    and (@may_be_cut_off or bay.stalls.all(stall => @traffic.serves(stall)))
}

fn Search.fits(self, bay: Bay, parking: Parking) -> Bool {
  @allows(bay, parking) and parking.has_room_beside(bay.side_space)
}

fn Search.add_bays(self, edit parking: Parking, edit legs: Legs) {
  claim parking.site == old parking.site

  bays = possible_bays(@plain, @traffic).sorted_by(bay => bay.middle().inches_to(@door))
  beeline = (bays.first_where(bay => @allows(bay, parking)) else return).middle().inches_to(@door)
  for detour in detours {
    if @missing(parking) == 0 { return }
    max_cost = beeline + detour
    near = bays.partition_point(bay => bay.middle().inches_to(@door) < max_cost)
    @add_bays_within(edit parking, edit legs, bays[..near], max_cost)
  }
}

// `least_cost` leaves out the tolls and the walk around accessible stalls, so it's a lower bound.
// `heading` is the first point of that walk.
data Choice { bay: Bay, least_cost: F64, heading: Point }

fn choices_among(bays: [Bay], routes: Routes) -> List<Choice> {
  bays.filter_map(bay => {
    route = try routes.best_from(bay.middle())
    Choice { bay, least_cost: route.cost + F64(bay.handicap), heading: route.points[0] }
  })
}

// A bay may be one of `bays`, face where a walk from its row is heading, or touch another bay.
fn Search.add_bays_within(
  self,
  edit parking: Parking,
  edit legs: Legs,
  bays: [Bay],
  max_cost: F64,
) {
  claim parking.site == old parking.site

  query = @query.within(max_cost)
  routes = Routes(query, edit legs)
  var choices = choices_among(bays, routes)
  choices.append(choices_among(bays_facing_their_way(choices), routes))
  var displaceable =
    legs.stall_numbers(stall => stall.center().inches_to(@door) < max_cost + F64(stall_reach))
  while @missing(parking) > 0 {
    taken =
      parking.spaces.map(space => space.outline) + parking.walkways.flat_map(path => path.legs)
    displaceable.retain(number => legs.stalls[number].avoids_all(taken))
    touching =
      parking.spaces.flat_map(space => bays_touching(space)).filter(bay => @fits(bay, parking))
    choices.retain(choice => @fits(choice.bay, parking))
    open = (copy choices + choices_among(touching, routes)).sorted_by(choice => choice.least_cost)
    round = Round { parking, query: query.with_stalls(parking.stall_outlines(), copy displaceable) }
    best = if routes.bend_count() > @few_bends and open.size > 2 {
      round.best_by_estimate(open, edit legs)
    } else {
      round.best_of(open, edit legs)
    }

    (with_bay, _) = best else return
    parking = with_bay
  }
}

// A bay is in step with its row if it starts where a standard or compact stall would. The others
// fit at the far end of a stretch, on ground that another row's stalls would have, or in the last
// few feet that cars can get to.
fn possible_bays(plain: Parking, traffic: Traffic) -> List<Bay> {
  var bays = List<Bay>()
  for stretch in free_stretches(Parking(plain.site), :accessible) {
    row = stretch.row
    in_step = plain.spaces
      .filter(stall => stall.row.is_on(row.aisle_index, row.side))
      .map(stall => start_in_step(stall, row))
      .filter(start => stretch.start <= start < stretch.end)
    usual: Kind = if row.aisle.is_compact(row.side) { :compact } else { :standard }
    spacing = if traffic.serves_only_part_of(stretch) { foot } else { row.frontage(usual) }

    for kinds in arrangements(row) {
      last = stretch.end - kinds.sum(kind => row.frontage(kind))
      var starts = Set.of(in_step)
      starts.add(last)
      for start in stretch.start..last by spacing { starts.add(start) }
      for start in starts {
        if stretch.start <= start <= last {
          bays.push(
            Bay(row, kinds, start, if in_step.has(start) { 0 } else { misaligned_handicap })
          )
        }
      }
    }
  }

  bays
}

// A stripe ends on a whole inch, so a compact one may lean a hair more than the bay's. The bay then
// starts an inch later, to spare the stall before it.
fn start_in_step(stall: Space, row: Row) -> Int {
  (own, bays) = (stall.row.stripe, row.stripe)
  stall.start + if own.lean * bays.depth > bays.lean * own.depth { 1 } else { 0 }
}

fn bays_touching(placed: Space) -> List<Bay> {
  row = placed.row
  var bays = List<Bay>()
  for kinds in arrangements(row) {
    length = kinds.sum(kind => row.frontage(kind))
    bays.extend([Bay(row, kinds, placed.end), Bay(row, kinds, placed.start - length)])
  }

  bays
}

fn bays_facing(row: Row, point: Point) -> List<Bay> {
  arrangements(row).map(kinds => {
    lead = if kinds[0] == :accessible { row.frontage(:accessible) } else { 0 }
    start = row.station_facing(point) - row.frontage(:side_space) / 2 - lead
    Bay(row, kinds, start, misaligned_handicap)
  })
}

fn bays_facing_their_way(choices: [Choice]) -> List<Bay> {
  Set.of(choices.map(choice => (choice.bay.side_space.row, choice.heading)))
    .keys()
    .flat_map(((row, point)) => bays_facing(row, point))
}

// The choice of the next bay. `parking` and `query` are as they are before it's placed.
data Round { parking: read Parking, query: RouteQuery }

// The query for the bay's own route, which has to go around its stalls.
fn Round.query_for(self, bay: Bay, legs: Legs) -> RouteQuery {
  from self

  own = bay.stalls.map(stall => stall.outline)
  taken = copy own + [bay.side_space.outline]
  displaceable = @query.displaceable.filter(number => legs.stalls[number].avoids_all(taken))
  @query.with_stalls(own + copy @query.placed, displaceable)
}

// Searches for each bay's own route. Returns the lot with the best of them, and what that costs.
fn Round.best_of(self, choices: [Choice], edit legs: Legs) -> (Parking, F64)? {
  claim if result is some((found, _)) { found.site == @parking.site }

  var best: (Parking, F64)? = none, best_cost = @query.max_cost
  for choice in choices {
    if choice.least_cost >= best_cost { break }
    (bay, handicap) = (choice.bay, F64(choice.bay.handicap))
    query = @query_for(bay, legs).within(best_cost - handicap)
    route = best_route(bay.middle(), query, edit legs) else continue
    with_bay = bay.added_to(copy @parking, route) else continue
    best_cost = route.cost + handicap
    best = (with_bay, best_cost)
  }

  best
}

// The same, but it only searches for the bays whose estimates are within an inch of the lowest. If
// they don't bear that out, it goes back to all of them.
fn Round.best_by_estimate(self, choices: [Choice], edit legs: Legs) -> (Parking, F64)? {
  claim if result is some((found, _)) { found.site == @parking.site }

  routes = Routes(@query, edit legs)

  // `to_beat` is the limit that `best_of` would have come to the finalists with. A tighter one
  // would leave out some bends, and could change their routes.
  var finalists = List<Choice>(), lowest = @query.max_cost, to_beat = @query.max_cost
  for choice in choices {
    if choice.least_cost >= lowest + 1.0 { break }
    (bay, handicap) = (choice.bay, F64(choice.bay.handicap))
    query = @query_for(bay, legs).within(lowest + 1.0 - handicap)
    walk = routes.estimate(bay.middle(), query, edit legs) else continue
    if walk + handicap < lowest - 1.0 { (finalists, to_beat) = ([], lowest) }
    finalists.push(choice)
    lowest = min(lowest, walk + handicap)
  }

  best = Round { parking: @parking, query: @query.within(to_beat) }.best_of(finalists, edit legs)
  if (best.map(((_, cost)) => cost) else @query.max_cost) <= lowest + 1.0 { return best }
  @best_of(choices, edit legs)
}
