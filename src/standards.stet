// The dimensions that stalls and aisles have to meet, in inches.

pub const foot = 12

pub const one_way_width = 12 * foot
pub const two_way_width = 24 * foot

// Nobody parks on this much ground inside an entrance, which is enough to get through any row.
pub const entrance_width = 24 * foot
pub const entrance_depth = 21 * foot

pub const walkway_width = 3 * foot

// A stall is a parallelogram. `depth` is how far it reaches from the aisle, and `lean` is how far
// down the aisle its head is from its mouth. `backing` is the width of aisle that it needs.
pub table Angle | degrees: Int | depth: Int | lean: Int | backing: Int {
  deg30         | 30           | 202        | 349       | 12 * foot
  deg45         | 45           | 230        | 230       | 14 * foot
  deg60         | 60           | 242        | 139       | 18 * foot
  deg75         | 75           | 237        | 63        | 22 * foot
  deg90         | 90           | 216        | 0         | 24 * foot
}

// What lies between two stripes. A side space is the hatched one beside an accessible stall.
pub type Kind = standard | accessible | side_space

// How much of the aisle's edge a space takes up.
pub table frontage(kind: Kind, angle: Angle) -> Int {
  :standard   | :deg30 => 216
  :standard   | :deg45 => 153
  :standard   | :deg60 => 125
  :standard   | :deg75 => 112
  :standard   | :deg90 => 108
  :accessible | :deg30 => 264
  :accessible | :deg45 => 187
  :accessible | :deg60 => 153
  :accessible | :deg75 => 137
  :accessible | :deg90 => 132
  :side_space | :deg30 => 120
  :side_space | :deg45 => 85
  :side_space | :deg60 => 70
  :side_space | :deg75 => 63
  :side_space | :deg90 => 60
}

spec fn squared(n: Int) -> Int { n * n }
spec fn stripe_squared(angle: Angle) -> Int { squared(angle.depth) + squared(angle.lean) }

// The width between two stripes is frontage * depth / stripe.
spec fn is_as_wide_as(kind: Kind, angle: Angle, feet: Int) -> Bool {
  squared(frontage(kind, angle) * angle.depth) >= squared(feet * 12) * stripe_squared(angle)
}

claim every angle: Angle {
  is_as_wide_as(:standard, angle, 9)
    and is_as_wide_as(:accessible, angle, 11)
    and is_as_wide_as(:side_space, angle, 5)
}

// A rectangle as wide as a standard stall and 18 ft long fits in it. The longest that does is
// stripe - frontage * lean / stripe.
claim every angle: Angle {
  stripe_squared(angle) > frontage(:standard, angle) * angle.lean
    and squared(stripe_squared(angle) - frontage(:standard, angle) * angle.lean)
      >= squared(18 * 12) * stripe_squared(angle)
}

// How many of a lot's stalls have to be accessible, by table 208.2 of the 2010 ADA Standards.
pub fn accessible_needed(stalls: Size) -> Int {
  match stalls {
    0..=100 => stalls.ceil_div(25)
    101..=200 => 2 + stalls.ceil_div(50)
    201..=500 => 4 + stalls.ceil_div(100)
    501..=1000 => stalls.ceil_div(50)
    else => 10 + stalls.ceil_div(100)
  }
}
