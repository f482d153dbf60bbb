// Where a path bends to get around a corner.
import ./geometry { Axis, Point, nearest_int }

// `onward` starts at the corner, and `turn` is how far left one turns there, in radians. A path
// passes on the right.
pub type Corner { onward: Axis, turn: F64 }

pub fn corners_of(outline: [Point]) -> List<Corner> {
  List.filled_by(outline.size, at => {
    onward = Axis.between(outline[at], outline[(at + 1) % outline.size])
    (along, left) = onward.measure(outline[(at - 1).floor_mod(outline.size)])
    Corner { onward, turn: left.atan2(-along) }
  })
}

// The point that's `inches` to the right of both edges. At a needle's point that would be far away,
// so it's none if it's more than 10 ft past the corner.
pub fn Corner.single_bend(self, inches: Int) -> Point? {
  setback = F64(inches) * (@turn / 2.0).tan()
  if setback.abs() > 120.0 { none } else { @onward.at(-nearest_int(setback), -inches) }
}

// Bends of about 45 degrees or less, which keep a path `inches` from the corner, and not a tenth
// more.
pub fn Corner.close_bends(self, inches: Int) -> List<Point> {
  count = max(nearest_int((@turn.to_degrees() / 46.0).ceil()), 0)
  List.filled_by(count, at => {
    share = @turn / F64(count)
    (radius, angle) = (F64(inches) / (share / 2.0).cos(), (F64(at) + 0.5) * share)
    @onward.at(-nearest_int(radius * angle.sin()), -nearest_int(radius * angle.cos()))
  })
}
