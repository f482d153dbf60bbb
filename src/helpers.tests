// What several files of tests need. None of this measures anything.
import ./accessible { accessible_stalls, usual_few_bends }
import ./drawing { Drawing }
import ./fill { with_rows_filled }
import ./parking { Parking }
import ./plan { Plan }
import ./site { Site }
import ./traffic { Traffic }

// These two are for a drawing that's known to have a usable boundary.
pub fn site_of(drawn: Drawing) -> Site { Site.from_drawing(drawn) else panic("it's a lot") }
pub fn parking_of(plan: Plan) -> Parking { plan.parking else panic("it's a lot") }

// The lot with up to `count` accessible stalls, however many it needs, and no others.
pub fn with_accessible_stalls(
  drawn: Drawing,
  count: Int,
  few_bends: Int = usual_few_bends,
) -> Parking {
  site = site_of(drawn)
  accessible_stalls(with_rows_filled(Parking(site)), Traffic(drawn.aisles, site), count, few_bends)
}

// Leaves out the spaces, so that it doesn't matter where a line wraps.
pub fn ink(text: Str) -> Text { text.words().list().join("") }
