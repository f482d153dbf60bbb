import ./drawing { Drawing, Side }
import ./helpers { site_of }
import ./row { rows_beside }
import ./samples { aisle, empty_lot, spot }
import ./standards { Angle }

// The door is in the middle of the aisle.
fn unstriped(angle: Angle) -> Parking {
  drawn = Drawing {
    ..empty_lot(200, 80),
    aisles: [aisle((0, 40), (200, 40), angle, angle)],
    door: spot(100, 40),
  }

  Parking(site_of(drawn))
}

test "an accessible stall is refused on the wrong side of a slanted side space, or apart from it" {
  (angle, side) = (each(Angle.all), each(Side.all))
  var parking = unstriped(angle)
  row = parking.site.rows[Int(side)]
  side_space = Space(row, :side_space, 1200)
  in_aisle = row.backing(side_space.start, side_space.end).center()
  expect parking.add_walkway(Walkway(side_space, [in_aisle, spot(100, 40).point()], []))

  (before, after) = (1200 - row.frontage(:accessible), side_space.end)
  expect not parking.add_stall(Space(row, :accessible, each(before - 1, after + 1)))
  expect parking.add_stall(Space(row, :accessible, before)) == (angle == :deg90 or side == :left)
  expect parking.add_stall(Space(row, :accessible, after)) == (angle == :deg90 or side == :right)
}

test "a stall is refused beside an aisle that isn't in the drawing" {
  var parking = unstriped(:deg90)
  row = rows_beside(0, aisle((0, 41), (200, 41)), :left, parking.site.sizes)[0]
  expect parking.has_room(row, 0, 108) and not parking.add_stall(Space(row, :standard, 0))
}
