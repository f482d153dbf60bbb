// Drawings for tests, in feet.
import ./drawing { Aisle, Spot }
import ./standards { Angle }

pub fn spot(x: Int, y: Int) -> Spot { Spot { x: x * 12, y: y * 12 } }

pub fn aisle(
  from: (Int, Int),
  to: (Int, Int),
  left: Angle? = :deg90,
  right: Angle? = :deg90,
) -> Aisle {
  Aisle { from: spot(from.0, from.1), to: spot(to.0, to.1), left, right }
}
