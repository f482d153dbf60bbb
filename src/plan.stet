// All that follows from a drawing: its stalls, their counts and what's wrong with it.
import ./accessible { accessible_stalls }
import ./doorstep { doorsteps }
import ./drawing { Drawing }
import ./fill { with_rows_filled }
import ./parking { Parking }
import ./row { Space }
import ./site { Site, is_site_of }
import ./standards { accessible_needed }
import ./traffic { Traffic }

// `cut_off` is how many of the stalls a car can't drive to, or can't leave the lot from.
pub data Counts { standard: Size = 0, compact: Size = 0, accessible: Size = 0, cut_off: Size = 0 }

pub fn Counts.total(self) -> Size { @standard + @compact + @accessible }
pub fn Counts.accessible_needed(self) -> Int { accessible_needed(@total()) }

// Returns none unless more of the stalls are compact than that share of them.
pub fn Counts.compact_warning(self, percent: Int) -> Text? {
  require percent >= 0
  claim (result is none) == (@compact * 100 <= (@standard + @compact + @accessible) * percent)

  allowed = @total() * percent / 100
  if @compact <= allowed { return none }
  "Too many compact stalls: {@compact} of {@total()}, and {percent}% allows {allowed}."
}

// `parking` is none until the drawing has a usable boundary.
pub type Plan {
  pub readonly parking: Parking? = none,
  pub readonly counts: Counts = Counts {},
  pub readonly cut_off: List<Space> = [],
  pub readonly problems: List<Text>,
}
  // Every stall that passed the checks is counted once, and nothing else is.
  claim @counts.standard == checked_spaces(@parking).count(space => space.kind == :standard)
  claim @counts.compact == checked_spaces(@parking).count(space => space.kind == :compact)
  claim @counts.accessible == checked_spaces(@parking).count(space => space.kind == :accessible)
  claim @counts.cut_off == @cut_off.size
  claim every stall in @cut_off {
    stall.kind != :side_space and checked_spaces(@parking).has(stall)
  }

pub spec fn checked_spaces(parking: Parking?) -> [Space] {
  if parking is some(checked) { checked.spaces } else { [] }
}

// The total that's shown is the number of checked spaces that a car may park in.
pub proof fn total_is_of_checked_stalls(plan: Plan) {
  claim plan.counts.total()
    == checked_spaces(plan.parking).count(space => space.kind != :side_space)
}

pub fn Plan.new(drawn: Drawing) -> Plan {
  claim if result.parking is some(parking) { is_site_of(parking.site, drawn) }
  claim (result.parking is none) == (drawn.boundary() is none)

  // A shortage of accessible stalls is never passed over in silence.
  claim if result.counts.accessible < result.counts.accessible_needed() {
    result.problems.size > 0 and result.problems[0].starts_with("Short of ")
  }

  // Nor are too many compact ones.
  claim if result.counts.compact_warning(drawn.sizes.compact_percent) is some(warning) {
    result.problems.has(warning)
  }

  if drawn.corners.size < 3 { return Plan { problems: ["The lot has no boundary yet."] } }
  site = Site.from_drawing(drawn) else return Plan { problems: ["The boundary runs into itself."] }
  traffic = Traffic(drawn.aisles, site)
  parking = striped(site, traffic)
  cut_off = parking.spaces.filter(space => space.is_stall() and not traffic.serves(space))
  counts = Counts {
    standard: parking.count(:standard),
    compact: parking.count(:compact),
    accessible: parking.count(:accessible),
    cut_off: cut_off.size,
  }

  Plan { parking, counts, problems: problems(site, counts, cut_off), cut_off }
}

fn shortfall(parking: Parking) -> Int {
  accessible_needed(parking.stall_count()) - parking.count(:accessible)
}

// The accessible stalls choose first. How many are needed depends on the total, which they change,
// so this starts from the `plain` lot, which has only standard and compact stalls, and corrects
// the number if the total crosses a threshold.
fn striped(site: Site, traffic: Traffic) -> Parking {
  claim result.site == site

  plain = with_rows_filled(Parking(site))
  var wanted = accessible_needed(plain.stall_count())
  var parking = restriped(plain, traffic, wanted)
  if shortfall(parking) < 0 {
    with_fewer = restriped(plain, traffic, accessible_needed(parking.stall_count()))
    if shortfall(with_fewer) <= 0 and with_fewer.stall_count() > parking.stall_count() {
      return with_fewer
    }
  }

  while shortfall(parking) > 0 and parking.count(:accessible) == wanted {
    wanted += 1
    parking = restriped(plain, traffic, wanted)
  }

  parking
}

fn restriped(plain: Parking, traffic: Traffic, accessible: Int) -> Parking {
  with_rows_filled(accessible_stalls(plain, traffic, accessible))
}

fn reason_for_shortage(site: Site) -> Str {
  if site.door is none {
    "there's no door"
  } else if doorsteps(site, []).is_empty() {
    "a tree or an island blocks the door. Move the door out to clear ground"
  } else {
    "there's no room with a path to the door"
  }
}

fn problems(site: Site, counts: Counts, cut_off: [Space]) -> List<Text> {
  var found = List<Text>()
  missing = counts.accessible_needed() - counts.accessible
  if missing > 0 {
    reason = reason_for_shortage(site)
    found.push("Short of {missing.with_noun("accessible stall", "accessible stalls")}: {reason}.")
  }

  if counts.compact_warning(site.sizes.compact_percent) is some(warning) { found.push(warning) }
  if site.entrances.is_empty() {
    found.push("The lot has no entrance.")
  } else if not cut_off.is_empty() {
    numbers = Set.of(cut_off.map(stall => stall.row.aisle_index + 1)).keys().sorted()
    aisles = numbers.map(number => "aisle {number}").join(", ")
    found.push(
      "No way in or no way out for {cut_off.size.with_noun("stall", "stalls")}, on {aisles}."
    )
  }

  found
}
