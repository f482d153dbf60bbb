// Checks what a shortage of accessible stalls is blamed on, against the survey's measurements of
// the ground at the door.
import random
import ./drawing { Drawing, Island, Spot, Tree }
import ./plan { Plan }
import ./samples { island, long_lot, spot, spot_near }
import ./survey { place }
import ./walks { Ground }

// A few trees and islands crowd the door. Half of the time, a courtyard shuts them all in.
fn crowded_door(seed: u16) -> Drawing {
  var rng = random.new(seed), drawn = long_lot(60, spot(100, 90))
  for _ in 0..rng.below(3) {
    drawn.trees.push(Tree { at: spot_near(edit rng, 100, 90, 5), radius: 12 + rng.below(48) })
  }

  for _ in 0..rng.below(4) {
    from = spot_near(edit rng, 100, 90, 3)
    (east, north) = ([-96, -1, 1, 96][rng.below(4)], [-96, 96][rng.below(2)])
    drawn.islands.push(Island { from, to: Spot { x: from.x + east, y: from.y + north } })
  }

  if rng.below(2) == 0 {
    drawn.islands.extend([island((80, 70), (120, 75)), island((80, 105), (120, 110))])
    drawn.islands.extend([island((80, 75), (85, 105)), island((115, 75), (120, 105))])
  }

  drawn
}

fn says(drawn: Drawing, words: Str) -> Bool {
  Plan(drawn).problems.any(problem => problem.contains(words))
}

fn clear_feet(drawn: Drawing) -> F64 { Ground(drawn, []).widest_near(place(spot(100, 90)), 2.0) }

// A tree's octagon is rounded outward to whole inches. The last half inch of the clear ground isn't
// certain either, since the program's circles have corners.
fn check_blame(drawn: Drawing) {
  trees = drawn.trees.map(tree => Tree { ..tree, radius: tree.radius + 1 })
  if says(drawn, "blocks the door") {
    expect clear_feet(Drawing { ..drawn, trees }) < 3.5 and not says(drawn, "no room")
  } else {
    expect clear_feet(drawn) >= 3.5 - 1.0 / 24
  }
}

test "the warning blames the door just when it has no clear ground that's 3'6\" across" (
  seed: u16,
) {
  check_blame(crowded_door(seed))
}

test "a tree's rounded corners may take the last of a door's clear ground" {
  check_blame(crowded_door(each(535, 3920, 18297)))
}

test "the crowded doors have plenty of each warning, and of none" {
  lots = List.filled_by(40, seed => crowded_door(u16(seed)))
  words = each("blocks the door", "no room")
  expect lots.count(drawn => says(drawn, words)) >= 5
  expect lots.count(drawn => not says(drawn, "Short of")) >= 5
}
