// One round of the search for accessible stalls, which chooses the next bay.
import ./accessible_bay { Bay }
import ./candidates { Choice }
import ./legs { Legs }
import ./parking { Parking }
import ./routes { RouteQuery, best_route }

// `parking` and `query` are as they are before that bay is placed.
pub data Round { parking: read Parking, query: RouteQuery }

// The query for the bay's own route, which has to go around its stalls.
pub fn Round.query_for(self, bay: Bay, legs: Legs) -> RouteQuery {
  from self

  own = bay.stalls.map(stall => stall.outline)
  taken = copy own + [bay.side_space.outline]
  displaceable = @query.displaceable.filter(number => legs.stalls[number].avoids_all(taken))
  @query.with_stalls(own + copy @query.placed, displaceable)
}

// Searches for each bay's own route. Returns the lot with the best of them, and what that costs.
// The `choices` have to be in order of their least costs.
pub fn Round.best_of(self, choices: [Choice], edit legs: Legs) -> (Parking, F64)? {
  claim if result is some((found, _)) { found.site == @parking.site }

  var best: (Parking, F64)? = none, best_cost = @query.max_cost
  for choice in choices {
    if choice.least_cost >= best_cost { break }
    (bay, handicap) = (choice.bay, F64(choice.bay.handicap))
    query = @query_for(bay, legs).within(best_cost - handicap)
    route = best_route(bay.middle(), query, edit legs) else continue
    with_bay = bay.added_to(copy @parking, route) else continue
    best_cost = route.cost + handicap
    best = (with_bay, best_cost)
  }

  best
}
