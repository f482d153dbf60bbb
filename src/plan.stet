// All that follows from a drawing: its stalls, their counts and what's wrong with it.
import ./accessible { with_accessible_stalls }
import ./drawing { Drawing }
import ./fill { with_standard_stalls }
import ./parking { Parking }
import ./site { Site }
import ./standards { accessible_needed }

pub data Counts { standard: Size = 0, accessible: Size = 0 }

pub fn Counts.total(self) -> Size { @standard + @accessible }
pub fn Counts.accessible_needed(self) -> Int { accessible_needed(@total()) }

// `parking` is none until the drawing has a usable boundary.
pub data Plan { parking: Parking? = none, counts: Counts = Counts {}, problems: List<Text> }

pub fn Plan.new(drawn: Drawing) -> Plan {
  if drawn.corners.size < 3 { return Plan { problems: ["The lot has no boundary yet."] } }
  site = Site.from_drawing(drawn) else return Plan { problems: ["The boundary runs into itself."] }
  parking = striped(site)
  counts = Counts { standard: parking.count(:standard), accessible: parking.count(:accessible) }
  Plan { parking, counts, problems: problems(drawn, counts) }
}

fn shortfall(parking: Parking) -> Int {
  accessible_needed(parking.stall_count()) - parking.count(:accessible)
}

// The accessible stalls choose first. How many are needed depends on the total, which they change,
// so this starts from the total without them, and corrects that if it crosses a threshold.
fn striped(site: Site) -> Parking {
  plain = with_standard_stalls(Parking(site))
  var wanted = accessible_needed(plain.stall_count())
  var parking = restriped(plain, wanted)
  if shortfall(parking) < 0 {
    with_fewer = restriped(plain, accessible_needed(parking.stall_count()))
    if shortfall(with_fewer) <= 0 and with_fewer.stall_count() > parking.stall_count() {
      return with_fewer
    }
  }

  while shortfall(parking) > 0 and parking.count(:accessible) == wanted {
    wanted += 1
    parking = restriped(plain, wanted)
  }

  parking
}

fn restriped(plain: Parking, accessible: Int) -> Parking {
  with_standard_stalls(with_accessible_stalls(Parking(plain.site), plain.spaces, accessible))
}

fn problems(drawn: Drawing, counts: Counts) -> List<Text> {
  var found = List<Text>()
  missing = counts.accessible_needed() - counts.accessible
  if missing > 0 {
    reason = if drawn.door is none {
      "there's no door"
    } else {
      "there's no room with a path to the door"
    }

    found.push("Short of {missing.with_noun("accessible stall", "accessible stalls")}: {reason}.")
  }

  found
}
