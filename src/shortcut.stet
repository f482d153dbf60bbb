// A quicker way through a round, for a lot with many trees. It has to choose the same bay and route
// as `Round.best_of`, and the tests check one against the other.
import ./candidates { Choice }
import ./legs { Legs }
import ./parking { Parking }
import ./round { Round }
import ./routes { Routes }

// An estimate is trusted to within this many inches.
const tolerance = 1.0

// Only searches for the routes of the bays whose estimates are within the tolerance of the lowest.
// If those routes don't bear that out, it goes back to all of the choices.
pub fn best_by_estimate(round: Round, choices: [Choice], edit legs: Legs) -> (Parking, F64)? {
  claim if result is some((found, _)) { found.site == round.parking.site }

  (routes, max_cost) = (Routes(round.query, edit legs), round.query.max_cost)

  // `to_beat` is the limit that `best_of` would have come to the finalists with. A tighter one
  // would leave out some bends, and could change their routes.
  var finalists = List<Choice>(), lowest = max_cost, to_beat = max_cost
  for choice in choices {
    if choice.least_cost >= lowest + tolerance { break }
    (bay, handicap) = (choice.bay, F64(choice.bay.handicap))
    query = round.query_for(bay, legs).within(lowest + tolerance - handicap)
    walk = routes.estimate(bay.middle(), query, edit legs) else continue
    if walk + handicap < lowest - tolerance { (finalists, to_beat) = ([], lowest) }
    finalists.push(choice)
    lowest = min(lowest, walk + handicap)
  }

  final_round = Round { parking: round.parking, query: round.query.within(to_beat) }
  best = final_round.best_of(finalists, edit legs)
  if (best.map(((_, cost)) => cost) else max_cost) <= lowest + tolerance { return best }
  round.best_of(choices, edit legs)
}
