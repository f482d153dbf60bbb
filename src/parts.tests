import ./samples { island, jumble, single_aisle, spot }

test "a handle is picked from nearby, and an island before the aisle under it" {
  drawn = Drawing { ..single_aisle(90), islands: [island((10, 10), (30, 40))] }
  expect part_at(drawn, spot(88, 31)) == :aisle(0, :end)
  expect part_at(drawn, spot(70, 20)) == :aisle(0, :whole)
  expect part_at(drawn, spot(15, 35)) == :island(0, :whole)
  expect part_at(drawn, spot(70, 10)) is none
}

test "any part can be moved and moved back, or removed" (seed: u16) {
  drawn = jumble(seed)
  for each in all_parts(drawn) {
    moved = each.moved(copy drawn, 5000, -5000) else panic("there's room")
    expect each.handle(moved).x > each.handle(drawn).x and each.moved(moved, -5000, 5000) == drawn

    var without = copy drawn
    each.remove_from(edit without)
    expect all_parts(without).size < all_parts(drawn).size
  }
}

test "a part can't be collapsed, or pushed off the drawing area" {
  drawn = Drawing { ..single_aisle(90), islands: [island((10, 10), (30, 40))] }
  expect Part.aisle(0, :start).moved(drawn, 90 * 12, 0) is none
  expect Part.island(0, :start).moved(drawn, 20 * 12, 0) is none
  expect Part.aisle(0, :whole).moved(drawn, 911 * 12, 0) is none
}
