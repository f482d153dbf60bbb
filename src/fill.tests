import ./drawing { Drawing, Tree }
import ./helpers { site_of }
import ./samples { aisle, empty_lot, island, jumble, single_aisle, spot, varied }

fn unstriped(drawn: Drawing) -> Parking { Parking(site_of(drawn)) }

fn count(drawn: Drawing) -> Int { with_rows_filled(unstriped(drawn)).stall_count() }

test "a lot of exactly the right size is filled, and an inch less loses a row" {
  var drawn = single_aisle(90)
  expect count(drawn) == 20
  drawn.corners[2].y -= 1
  drawn.corners[3].y -= 1
  expect count(drawn) == 10
}

test "a slanted row starts where a car can back out, and ends where its head still fits" {
  // From 168 in, at 153 in each, with 230 in of lean before the boundary at 1,200 in.
  expect count(Drawing { ..empty_lot(100, 60), aisles: [aisle((0, 30), (100, 30), :deg45, none)] })
    == 5
}

test "an island costs one stall or two, depending on where it is" {
  expect count(Drawing { ..single_aisle(90), islands: [island((18, 0), (27, 18))] }) == 19
  expect count(Drawing { ..single_aisle(90), islands: [island((19, 0), (28, 18))] }) == 18
}

test "a tree in the aisle takes the stalls that would back into it" {
  expect count(Drawing { ..single_aisle(90), trees: [Tree { at: spot(45, 30) }] }) == 16
}

test "an entrance and a crossing aisle are kept clear" {
  expect count(Drawing { ..single_aisle(90), entrances: [spot(12, 0)] }) == 17
  var crossed = single_aisle(90)
  crossed.aisles.push(aisle((12, 0), (12, 60), none, none))
  expect count(crossed) == 14
}

test "skipping past obstructions finds the same stalls as trying every inch" {
  seed = u16(each(0..25))
  var slow = unstriped(if each(false, true) { varied(jumble(seed), seed) } else { jumble(seed) })
  fast = with_rows_filled(slow)
  for row in fast.site.rows.filter(row => row.kind != :accessible) {
    for start in 0..row.aisle.length() { _ = slow.add_stall(Space(row, row.kind, start)) }
  }

  expect fast.spaces == slow.spaces
}
