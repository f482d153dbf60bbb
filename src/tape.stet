// Lengths as they're read from a tape, and how to find a point on the ground with one.
import ./boundary { Boundary }
import ./geometry { Axis, Point, nearest_int }
import ./standards { foot }

pub fn feet_and_inches(inches: Int) -> Text {
  "{if inches < 0 { "-" } else { "" }}{inches.abs() / foot}'{inches.abs() % foot}\""
}

pub fn corner_name(index: Int) -> Text { "C{index + 1}" }

// From corner `from`, go `along` inches toward corner `toward`, and then `left` inches square to
// the left. `checks` are the straight distances from those two corners.
pub data Pin { from: Size, toward: Size, along: Int, left: Int, checks: (Int, Int) }

// Measures from the nearest edge that the point is square to, if there is one.
pub fn Pin.at(point: Point, lot: Boundary) -> Pin {
  var choices = List<(Bool, Pin)>()
  for at, edge in lot.edges {
    next = (at + 1) % lot.edges.size
    for (from, toward) in [(at, next), (next, at)] {
      (start, end) = (lot.edges[from].from, lot.edges[toward].from)
      (along, left) = Axis.between(start, end).measure(point)
      checks = (nearest_int(start.inches_to(point)), nearest_int(end.inches_to(point)))
      pin = Pin { from, toward, along: nearest_int(along), left: nearest_int(left), checks }
      if pin.along >= 0 { choices.push((pin.along > nearest_int(edge.length()), pin)) }
    }
  }

  best = choices.min_by(((is_past_end, pin)) => (is_past_end, pin.left.abs(), pin.along))
  (best else panic("a point is ahead of one end of any edge")).1
}

expect feet_and_inches(0) == `0'0"` and feet_and_inches(125) == `10'5"`
expect feet_and_inches(-5) == `-0'5"`
