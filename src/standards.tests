test "a 9 by 18 ft stall has the rows that it's always had" {
  (angle, depth, lean, frontages): (Angle, Int, Int, List<Int>) = each(
    (:deg30, 202, 349, [216, 264, 120]),
    (:deg45, 230, 230, [153, 187, 85]),
    (:deg60, 242, 139, [125, 153, 70]),
    (:deg75, 237, 63, [112, 137, 63]),
    (:deg90, 216, 0, [108, 132, 60]),
  )
  expect angle.stripe(Rectangle { width: 108, length: 216 }) == Stripe { depth, lean }
  expect [108, 132, 60].map(width => angle.frontage(width)) == frontages
}

// Every size from the smallest compact stall to the largest standard one.
fn all_stalls() -> List<Rectangle> {
  List.filled_by(31 * 61, at => Rectangle { width: 90 + at / 61, length: 180 + at % 61 })
}

fn radians(angle: Angle) -> F64 { F64(angle.degrees).to_radians() }
fn rounded_up(inches: F64) -> Int { (inches - 1e-9).ceil().to_int() else panic("it's finite") }

fn depth_at(stall: Rectangle, turn: F64) -> F64 {
  F64(stall.length) * turn.sin() + F64(stall.width) * turn.cos()
}

fn slope(stripe: Stripe) -> F64 { F64(stripe.depth).atan2(F64(stripe.lean)) }

test "the stripes are within a fifth of a degree of their angle" {
  angle = each(Angle.all)
  stripe = angle.stripe(Rectangle { width: 108, length: 216 })
  expect (slope(stripe) - radians(angle)).to_degrees().abs() < 0.2
}

test "at any size, a stripe ends less than an inch from where its angle would put it" {
  angle = each(Angle.all)
  for stripe in all_stalls().map(stall => angle.stripe(stall)) {
    expect -1e-9 < F64(stripe.depth) / radians(angle).tan() - F64(stripe.lean) < 1.0
  }
}

// Turns the rectangle as little from the stripes as gets it into the row's depth.
fn fits(stall: Rectangle, stripe: Stripe, frontage: Int) -> Bool {
  for step in 0..1000 {
    turn = F64(step) * 5e-6
    if depth_at(stall, slope(stripe) - turn) < F64(stripe.depth) + 1e-9 {
      return depth_at(stall, turn) < F64(frontage) * slope(stripe).sin() + 1e-3
    }
  }

  false
}

test "every stall holds its rectangle" {
  angle = each(Angle.all)
  expect all_stalls().all(stall => fits(stall, angle.stripe(stall), angle.frontage(stall.width)))
}

test "depths and frontages round up to the inch, and few rows need an inch more" {
  (angle, deeper): (Angle, Int) =
    each((:deg30, 27), (:deg45, 0), (:deg60, 11), (:deg75, 0), (:deg90, 0))
  extras = all_stalls()
    .map(stall => angle.stripe(stall).depth - rounded_up(depth_at(stall, radians(angle))))
  expect extras.all(inches => inches is 0 | 1) and extras.sum() == deeper
  for width in 60..=132 {
    expect angle.frontage(width) == rounded_up(F64(width) / radians(angle).sin())
  }
}

test "both ends of each row of the ADA's table" {
  (least, most, needed) = each([
    (0, 0, 0),
    (1, 25, 1),
    (26, 50, 2),
    (51, 75, 3),
    (76, 100, 4),
    (101, 150, 5),
    (151, 200, 6),
    (201, 300, 7),
    (301, 400, 8),
    (401, 500, 9),
    (501, 550, 11),
    (951, 1000, 20),
    (1001, 1100, 21),
  ])
  expect accessible_needed(least) == needed and accessible_needed(most) == needed
}
