// Places the accessible stalls, a bay at a time, where the walk to the door is shortest.
import ./approach { Approach }
import ./accessible_bay { Bay, arrangements, misaligned_handicap }
import ./geometry { Point }
import ./packing { packed_stalls }
import ./parking { Parking }
import ./routes { Routes }
import ./row { Space }
import ./shape { Shape }
import ./standards { frontage }
import ./traffic { Traffic }

// The search looks near the door first, and goes farther only if it has to. These are in inches.
const search_radii = [600.0, 1200.0, 2400.0, 4800.0, F64.infinity()]

// Places up to `wanted` accessible stalls. `standard` has the stalls that the lot would hold
// without them, which show where there's room. A place that cars can't get to is the last resort.
pub fn accessible_stalls(standard: Parking, traffic: Traffic, wanted: Int) -> Parking {
  claim result.site == standard.site

  var parking = Parking(standard.site)
  nearest = Approach.nearest(parking.site) else return parking
  for may_be_cut_off in [false, true] {
    search = Search { standard, traffic, wanted, may_be_cut_off }
    search.add_bays(edit parking, nearest)
    if search.missing(parking) == 0 { break }
    search.add_bays_by_other_ways(edit parking, nearest)
  }

  if parking.count(:accessible) == wanted { return parking }
  packed = packed_stalls(standard, traffic, wanted)
  if packed.count(:accessible) > parking.count(:accessible) { packed } else { parking }
}

data Search { standard: read Parking, traffic: read Traffic, wanted: Int, may_be_cut_off: Bool }

fn Search.missing(self, parking: Parking) -> Int { @wanted - parking.count(:accessible) }
fn Search.allows(self, stall: Space) -> Bool { @may_be_cut_off or @traffic.serves(stall) }

// Islands may divide the lot, so this tries the nearest way out of each part that has stalls.
fn Search.add_bays_by_other_ways(self, edit parking: Parking, tried: Approach) {
  claim parking.site == old parking.site

  var starts = @standard.spaces
    .filter(stall => @allows(stall))
    .map(stall => stall.row.backing(stall.start, stall.end).center())
  while @missing(parking) > 0 {
    approach = Approach.nearest_for(edit starts, parking.site, parking.stall_outlines()) else return
    if approach != tried { @add_bays(edit parking, approach) }
  }
}

fn Search.add_bays(self, edit parking: Parking, approach: Approach) {
  claim parking.site == old parking.site

  for radius in search_radii {
    nearby =
      @standard.spaces.filter(stall => stall.outline.center().inches_to(approach.landing) < radius)
    while @missing(parking) > 0 {
      missing = @missing(parking)
      var bays = possible_bays(approach.landing, parking, nearby)
      bays.retain(bay => bay.stalls.size <= missing and bay.stalls.all(stall => @allows(stall)))
      if bays.is_empty() { break }
      hoped_for = nearby
        .filter(stall => parking.has_room(stall.row, stall.start, stall.end))
        .map(stall => stall.outline)
      parking = with_best_bay(parking, bays, hoped_for, approach, radius) else break
    }
  }
}

// A bay may start where a standard stall would, touch another bay, or face the landing.
fn possible_bays(landing: Point, parking: Parking, nearby: [Space]) -> List<Bay> {
  var bays = List<Bay>()
  for row in parking.site.rows {
    for kinds in arrangements(row) {
      for stall in nearby {
        if stall.row == row { bays.push(Bay(row, kinds, stall.start)) }
      }

      length = kinds.sum(kind => frontage(kind, row.angle))
      for placed in parking.spaces {
        if placed.row == row {
          bays.extend([Bay(row, kinds, placed.end), Bay(row, kinds, placed.start - length)])
        }
      }

      lead = if kinds[0] == :accessible { frontage(:accessible, row.angle) } else { 0 }
      start = row.station_facing(landing) - frontage(:side_space, row.angle) / 2 - lead
      bays.push(Bay(row, kinds, start, misaligned_handicap))
    }
  }

  bays.filter(bay => bay.stalls.all(stall => parking.has_room(stall.row, stall.start, stall.end)))
}

// `hoped_for` has the standard stalls that there's still room for.
fn with_best_bay(
  parking: Parking,
  bays: [Bay],
  hoped_for: [Shape],
  approach: Approach,
  radius: F64,
) -> Parking? {
  claim if result is some(found) { found.site == parking.site }

  placed = parking.stall_outlines()
  routes = Routes(parking.site, :in_lot, approach.landing, placed, [], radius)
  var ranked = List<(F64, Bay)>()
  for bay in bays {
    route = routes.best_from(bay.side_space.outline.center()) else continue
    ranked.push((route.cost + F64(bay.handicap), bay))
  }

  // Those costs leave out the tolls and the walk around a bay's own stalls, so each is a lower
  // bound.
  var best: Parking? = none, best_cost = radius
  for (least_cost, bay) in ranked.sorted_by(((cost, _)) => cost) {
    if least_cost >= best_cost { break }
    own = bay.stalls.map(stall => stall.outline)
    spared =
      hoped_for.filter(stall => stall.avoids_all(own) and stall.avoids(bay.side_space.outline))
    exact = Routes(
      parking.site,
      :in_lot,
      approach.landing,
      own + copy placed,
      spared,
      best_cost - F64(bay.handicap),
    )
    route = exact.best_from(bay.side_space.outline.center()) else continue
    best = bay.added_to(copy parking, route, approach) else continue
    best_cost = route.cost + F64(bay.handicap)
  }

  best
}
