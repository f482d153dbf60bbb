// Packs accessible stalls into a lot that has little room for them. Going by the shortest walk can
// fail there: a bay may block its own way out, or it and its path may split the room that two need.
// So this pushes the bays to the ends of their stretches, and finds the paths afterward.
import ./accessible_bay { Bay, arrangements }
import ./fill { Stretch, free_stretches }
import ./geometry { Point }
import ./legs { Legs }
import ./parking { Parking }
import ./routes { RouteQuery, Routes, best_route }
import ./site { Site }
import ./traffic { Traffic }

// A shared side space is tried this many inches apart, to line it up with an opening behind it.
const shift_step = 3

// Places up to `wanted` accessible stalls in an empty lot.
pub fn packed_stalls(site: Site, traffic: Traffic, wanted: Int, edit legs: Legs) -> Parking {
  claim result.site == site

  var parking = Parking(site), chosen = List<Bay>()
  query = RouteQuery(site)
  routes = Routes(query, edit legs)
  stretches = free_stretches(parking, :accessible)
    .filter(stretch => routes.best_from(behind(stretch)) is not none)
  room = Room { stretches, traffic, routes, wanted }
  while stall_count(chosen) < wanted {
    (chosen, parking) = first_with_paths(room.additions(chosen), site, edit legs)
      else first_with_paths(room.exchanges(chosen), site, edit legs)
      else first_with_paths(room.repackings(chosen), site, edit legs)
      else break
  }

  while room.with_shorter_walk(chosen, parking, site, edit legs) is some(better) {
    (chosen, parking) = better
  }

  parking
}

fn stall_count(bays: [Bay]) -> Int { bays.sum(bay => bay.stalls.size) }

data Room { stretches: List<Stretch>, traffic: read Traffic, routes: read Routes, wanted: Int }

fn Room.is_cut_off(self, bay: Bay) -> Bool { not bay.stalls.all(stall => @traffic.serves(stall)) }

// This leaves out the way around accessible stalls, which can be long where there's little room.
fn Room.least_walk(self, bay: Bay) -> F64? { @routes.best_from(bay.middle())?.cost }

// The ways to add one bay, best first. The new bay comes first in each, since it's the likeliest to
// have no path.
fn Room.additions(self, chosen: [Bay]) -> List<List<Bay>> {
  var bays = @stretches.flat_map(stretch => bays_in(stretch, chosen))
  bays.retain(bay => stall_count(chosen) + bay.stalls.size <= @wanted)
  ranked = bays.filter_map(bay => ((@is_cut_off(bay), bay.handicap, try @least_walk(bay)), bay))
  ranked.sorted_by(((rank, _)) => rank).map(((_, bay)) => [bay] + copy chosen)
}

// The ways to gain stalls by giving up one bay for two others, or for one with a shared side space.
fn Room.exchanges(self, chosen: [Bay]) -> List<List<Bay>> {
  swaps = chosen.flat_map(dropped => @additions(chosen.filter(bay => bay != dropped)))
  (swaps.flat_map(bays => @additions(bays)) + swaps).filter(
    bays => stall_count(bays) > stall_count(chosen)
  )
}

// The ways to gain stalls by clearing one stretch, and filling it tightly from its start. The last
// bay may go anywhere, in case that leaves it no path.
fn Room.repackings(self, chosen: [Bay]) -> List<List<Bay>> {
  var choices = List<List<Bay>>()
  for stretch in @stretches {
    var bays = chosen.filter(bay => not is_in(bay, stretch))
    if bays.size == chosen.size { continue }
    while bays_in(stretch, bays).min_by(bay => (bay.handicap, bay.side_space.start)) is some(next) {
      bays.push(next)
      choices.append(@additions(bays).filter(more => stall_count(more) > stall_count(chosen)))
    }
  }

  choices
}

// Moves one bay to a place where its walk is shorter. `parking` has the paths of those `chosen`.
fn Room.with_shorter_walk(
  self,
  chosen: [Bay],
  parking: Parking,
  site: Site,
  edit legs: Legs,
) -> (List<Bay>, Parking)? {
  claim if result is some((_, found)) { found.site == site }

  for at, moved in chosen {
    for bays in @additions(chosen.filter(bay => bay != moved)) {
      is_promising = stall_count(bays) == stall_count(chosen)
        and (@is_cut_off(moved) or not @is_cut_off(bays[0]))
        and @least_walk(bays[0]) is some(inches)
        and inches < F64(parking.walkways[at].length())
      if is_promising
          and with_paths(bays, site, edit legs) is some(found)
          and total_walk(found) < total_walk(parking) {
        return (bays, found)
      }
    }
  }

  none
}

fn total_walk(parking: Parking) -> Int { parking.walkways.sum(path => path.length()) }

fn is_in(bay: Bay, stretch: Stretch) -> Bool {
  bay.side_space.row == stretch.row and stretch.start <= bay.side_space.start < stretch.end
}

fn behind(stretch: Stretch) -> Point { stretch.row.backing(stretch.start, stretch.end).center() }

// The bays that touch an end of the stretch, or a bay that's already chosen.
fn bays_in(stretch: Stretch, chosen: [Bay]) -> List<Bay> {
  row = stretch.row
  taken = chosen.flat_map(bay => bay.stalls + [bay.side_space])
  var bays = List<Bay>()
  for arrangement in arrangements(row) {
    length = arrangement.length_in(row)
    var starts: List<Int> = [stretch.start, stretch.end - length]
    for space in taken {
      if space.row == row { starts.extend(arrangement.starts_touching(space)) }
    }

    // With more room than this to shift in, each stall could have a side space of its own.
    max_shift = if arrangement is :shared { row.frontage(:side_space) } else { 0 }
    if stretch.end - stretch.start - length < max_shift {
      for start in stretch.start + shift_step..stretch.end - length by shift_step {
        starts.push(start)
      }
    }

    for start in Set.of(starts) {
      outline = row.outline(start, start + length)
      if stretch.start <= start <= stretch.end - length
          and taken.all(space => space.outline.avoids(outline)) {
        bays.push(Bay(row, arrangement, start))
      }
    }
  }

  bays
}

fn first_with_paths(choices: [List<Bay>], site: Site, edit legs: Legs) -> (List<Bay>, Parking)? {
  claim if result is some((_, found)) { found.site == site }

  for bays in choices {
    if with_paths(bays, site, edit legs) is some(parking) { return (bays, parking) }
  }

  none
}

// Returns none unless every bay has a path that goes around all of their stalls.
fn with_paths(bays: [Bay], site: Site, edit legs: Legs) -> Parking? {
  claim if result is some(found) { found.site == site }

  placed = bays.flat_map(bay => bay.stalls.map(stall => stall.outline))
  taken = placed + bays.map(bay => bay.side_space.outline)
  query = RouteQuery(site, placed, legs.stall_numbers(stall => stall.avoids_all(taken)))
  var parking = Parking(site)
  for bay in bays {
    route = try best_route(bay.middle(), query, edit legs)
    parking = try bay.added_to(parking, route)
  }

  parking
}
