// Places the accessible stalls, a bay at a time, where the walk to the door is shortest.
import ./accessible_bay { Bay }
import ./candidates { bays_facing_their_way, bays_touching, choices_among, possible_bays }
import ./geometry { Point }
import ./legs { Legs }
import ./packing { packed_stalls }
import ./parking { Parking }
import ./round { Round }
import ./routes { RouteQuery, Routes }
import ./shortcut { best_by_estimate }
import ./standards { foot }
import ./traffic { Traffic }

// The search tries short walks first, and longer ones only if it has to. These are in inches, over
// the straight line from the door to the nearest bay.
const detours = [600.0, 1200.0, 2400.0, 4800.0, 9600.0, 19200.0, F64.infinity()]

// A path that touches a stall comes within this much of its middle.
const stall_reach = 30 * foot

// Up to this many bends, it's quick enough to search for each bay's own route.
pub const usual_few_bends = 400

// Places up to `wanted` accessible stalls. `plain` is the lot as it would be without them, and its
// stalls show where there's room. A place that cars can't get to is the last resort.
// Among more than `few_bends`, each round takes the shortcut, and estimates its bays first.
pub fn accessible_stalls(
  plain: Parking,
  traffic: Traffic,
  wanted: Int,
  few_bends: Int = usual_few_bends,
) -> Parking {
  claim result.site == plain.site

  var parking = Parking(plain.site)
  door = plain.site.door else return parking
  query = RouteQuery(plain.site)
  if query.doorsteps.is_empty() { return parking }
  var legs = Legs(plain.site, plain.stall_outlines())
  for may_be_cut_off in [false, true] {
    search = Search { plain, traffic, door, query, wanted, may_be_cut_off, few_bends }
    search.add_bays(edit parking, edit legs)
    if search.missing(parking) == 0 { return parking }
  }

  packed = packed_stalls(plain.site, traffic, wanted, edit legs)
  if packed.count(:accessible) > parking.count(:accessible) { packed } else { parking }
}

data Search {
  plain: read Parking,
  traffic: read Traffic,
  door: Point,
  query: read RouteQuery,  // for the empty lot
  wanted: Int,
  may_be_cut_off: Bool,
  few_bends: Int,
}

fn Search.missing(self, parking: Parking) -> Int { @wanted - parking.count(:accessible) }

fn Search.allows(self, bay: Bay, parking: Parking) -> Bool {
  bay.stalls.size <= @missing(parking)
    and bay.stalls.all(stall => parking.has_room(stall.row, stall.start, stall.end))
    and (@may_be_cut_off or bay.stalls.all(stall => @traffic.serves(stall)))
}

fn Search.fits(self, bay: Bay, parking: Parking) -> Bool {
  @allows(bay, parking) and parking.has_room_beside(bay.side_space)
}

fn Search.add_bays(self, edit parking: Parking, edit legs: Legs) {
  claim parking.site == old parking.site

  bays = possible_bays(@plain, @traffic).sorted_by(bay => bay.middle().inches_to(@door))
  beeline = (bays.first_where(bay => @allows(bay, parking)) else return).middle().inches_to(@door)
  for detour in detours {
    if @missing(parking) == 0 { return }
    max_cost = beeline + detour
    near = bays.partition_point(bay => bay.middle().inches_to(@door) < max_cost)
    @add_bays_within(edit parking, edit legs, bays[..near], max_cost)
  }
}

// A bay may be one of `bays`, face where a walk from its row is heading, or touch another bay.
fn Search.add_bays_within(
  self,
  edit parking: Parking,
  edit legs: Legs,
  bays: [Bay],
  max_cost: F64,
) {
  claim parking.site == old parking.site

  query = @query.within(max_cost)
  routes = Routes(query, edit legs)
  var choices = choices_among(bays, routes)
  choices.append(choices_among(bays_facing_their_way(choices), routes))
  var displaceable =
    legs.stall_numbers(stall => stall.center().inches_to(@door) < max_cost + F64(stall_reach))
  while @missing(parking) > 0 {
    taken =
      parking.spaces.map(space => space.outline) + parking.walkways.flat_map(path => path.legs)
    displaceable.retain(number => legs.stalls[number].avoids_all(taken))
    touching =
      parking.spaces.flat_map(space => bays_touching(space)).filter(bay => @fits(bay, parking))
    choices.retain(choice => @fits(choice.bay, parking))
    open = (copy choices + choices_among(touching, routes)).sorted_by(choice => choice.least_cost)
    round = Round { parking, query: query.with_stalls(parking.stall_outlines(), copy displaceable) }
    best = if routes.bend_count() > @few_bends and open.size > 2 {
      best_by_estimate(round, open, edit legs)
    } else {
      round.best_of(open, edit legs)
    }

    (with_bay, _) = best else return
    parking = with_bay
  }
}
