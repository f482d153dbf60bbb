// The dimensions that are the same in every town, and how a stall's size shapes its row. Lengths
// are in inches.

pub const foot = 12

pub const walkway_width = 3 * foot

// What lies between two stripes. A side space is the hatched one beside an accessible stall.
pub type Kind = standard | compact | accessible | side_space

const billion = 1_000_000_000

// `sine` and `cosine` are in billionths, rounded down.
pub table Angle | degrees: Int | sine: Int   | cosine: Int {
  deg30         | 30           | 500_000_000 | 866_025_403
  deg45         | 45           | 707_106_781 | 707_106_781
  deg60         | 60           | 866_025_403 | 500_000_000
  deg75         | 75           | 965_925_826 | 258_819_045
  deg90         | 90           | billion     | 0
}

// How much of the aisle's edge a space of that width takes up.
pub fn Angle.frontage(self, width: Int) -> Int { (width * billion).ceil_div(@sine) }

// The room that a stall has for a car.
pub data Rectangle { width: Int, length: Int }

// A stall is a parallelogram between two of these. `depth` is how far it reaches from the aisle,
// and `lean` is how far down the aisle its head is from its mouth.
pub data Stripe { depth: Int, lean: Int } where depth > 0 and lean >= 0

// The stripe of a row that's just deep enough to hold the stall's rectangle.
pub fn Angle.stripe(self, stall: Rectangle) -> Stripe {
  require stall.width > 0 and stall.length >= 15 * foot
  claim has_room_for(stall, result, @frontage(stall.width))
  claim is_at_angle(result, self)

  var stripe = @stripe_to((stall.length * @sine + stall.width * @cosine).ceil_div(billion))
  while not stripe.holds(stall, @frontage(stall.width)) { stripe = @stripe_to(stripe.depth + 1) }

  stripe
}

// Rounding the lean down never makes a stall narrower, but may make it a hair shorter.
fn Angle.stripe_to(self, depth: Int) -> Stripe { Stripe { depth, lean: depth * @cosine / @sine } }

// The rectangle needn't be quite parallel to the stripes. It's tried at each sixteenth of the inch
// that rounding may have taken off their lean.
fn Stripe.holds(self, stall: Rectangle, frontage: Int) -> Bool {
  claim if result { has_room_for(stall, self, frontage) }

  for sixteenths in 0..=16 {
    (along, outward) = (@lean * 16 + sixteenths, @depth * 16)
    deep = stall.length * outward + stall.width * along
    wide = stall.width * (along * @lean + outward * @depth) + stall.length * sixteenths * @depth
    limit = @depth * @depth * (along * along + outward * outward)
    if deep * deep <= limit and wide * wide <= frontage * frontage * limit {
      prove fits_pointing(stall, self, frontage, along, outward)
      return true
    }
  }

  false
}

// Its head is less than an inch short of where the angle would put it.
pub spec fn is_at_angle(stripe: Stripe, angle: Angle) -> Bool {
  stripe.lean * angle.sine <= stripe.depth * angle.cosine < (stripe.lean + 1) * angle.sine
    and (stripe.lean == 0) == (angle == :deg90)
}

spec fn squared(n: Int) -> Int { n * n }

// Pointing that way, the rectangle is no deeper than the row, and fits between the stripes.
spec fn fits_pointing(
  stall: Rectangle,
  stripe: Stripe,
  frontage: Int,
  along: Int,
  outward: Int,
) -> Bool {
  scale = squared(along) + squared(outward)
  cosine = along * stripe.lean + outward * stripe.depth
  sine = along * stripe.depth - outward * stripe.lean
  along >= 0
    and outward > 0
    and sine >= 0
    and squared(stall.length * outward + stall.width * along) <= squared(stripe.depth) * scale
    and squared(stall.width * cosine + stall.length * sine)
      <= squared(frontage * stripe.depth) * scale
}

pub spec fn has_room_for(stall: Rectangle, stripe: Stripe, frontage: Int) -> Bool {
  any along: Int {
    any outward: Int { fits_pointing(stall, stripe, frontage, along, outward) }
  }
}

// The width between two stripes is frontage * depth / stripe.
pub spec fn is_as_wide_as(width: Int, stripe: Stripe, frontage: Int) -> Bool {
  squared(frontage * stripe.depth)
    >= squared(width) * (squared(stripe.depth) + squared(stripe.lean))
}

pub proof fn frontage_gives_width(angle: Angle, stripe: Stripe, width: Int) {
  require is_at_angle(stripe, angle), 0 < width <= 11 * foot
  claim is_as_wide_as(width, stripe, angle.frontage(width))

  steeper_is_wider(
    width,
    angle.frontage(width),
    stripe.depth,
    stripe.lean,
    angle.sine,
    angle.cosine,
    billion,
  )
}

// The stripe is no longer than depth / sine, and the frontage is at least width / sine.
proof fn steeper_is_wider(
  width: Int,
  frontage: Int,
  depth: Int,
  lean: Int,
  sine: Int,
  cosine: Int,
  one: Int,
) {
  require sine > 0, squared(sine) + squared(cosine) <= squared(one)
  require 0 <= lean * sine <= depth * cosine, 0 <= width * one <= frontage * sine
  claim squared(frontage * depth) >= squared(width) * (squared(depth) + squared(lean))

  spec stripe = squared(depth) + squared(lean)
  prove squared(lean * sine) <= squared(depth * cosine)
  prove stripe * squared(sine) <= squared(depth) * squared(one)
  prove squared(width) * stripe * squared(sine) <= squared(depth) * squared(width * one)
  prove squared(depth) * squared(width * one) <= squared(frontage * depth) * squared(sine)
}

pub proof fn wider_has_room(stall: Rectangle, stripe: Stripe, frontage: Int, wider: Int) {
  require has_room_for(stall, stripe, frontage), 0 <= frontage <= wider
  claim has_room_for(stall, stripe, wider)

  prove every along: Int {
    every outward: Int {
      if fits_pointing(stall, stripe, frontage, along, outward) {
        fits_pointing(stall, stripe, wider, along, outward)
      }
    }
  }
}

// How many of a lot's stalls have to be accessible, by table 208.2 of the 2010 ADA Standards.
pub fn accessible_needed(stalls: Size) -> Int {
  match stalls {
    0..=100 => stalls.ceil_div(25)
    101..=200 => 2 + stalls.ceil_div(50)
    201..=500 => 4 + stalls.ceil_div(100)
    501..=1000 => stalls.ceil_div(50)
    else => 10 + stalls.ceil_div(100)
  }
}
