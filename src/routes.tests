import random
import ./drawing { Drawing, Island }
import ./fill { with_rows_filled }
import ./helpers { site_of }
import ./parking { Parking }
import ./samples { empty_lot, island, spot, spot_near, thicket, u_lot }

fn route_from(drawn: Drawing, x: Int, y: Int) -> List<Point>? {
  site = try Site.from_drawing(drawn)
  var legs = Legs(site, [])
  best_route(spot(x, y).point(), RouteQuery(site), edit legs)?.points
}

fn bends_from(drawn: Drawing, x: Int, y: Int) -> List<(Int, Int)> {
  route = route_from(drawn, x, y) else panic("there's a way")
  route.map(point => (point.x / 1_000_000, point.y / 1_000_000))
}

fn school() -> Drawing { Drawing { ..empty_lot(100, 100), door: spot(50, 110) } }

test "a path goes straight to the door, and leaves the lot on the way" {
  expect bends_from(school(), 10, 10) == [(600, 1320)]
}

test "a path goes the short way around an island" {
  drawn = Drawing { ..school(), islands: [island((10, 40), (60, 50))] }
  expect bends_from(drawn, 50, 10) == [(741, 459), (741, 621), (600, 1320)]
}

// A path can't go around these islands by leaving the lot.
fn walled(islands: [Island]) -> Drawing {
  walls = [island((-1, 0), (0, 100)), island((100, 0), (101, 100)), island((0, -1), (100, 0))]
  Drawing { ..school(), islands: copy islands + copy walls[..] }
}

test "a path fits through a gap of 4 ft, but not of 2" {
  expect route_from(walled([island((0, 40), (96, 50))]), 50, 10) is not none
  expect route_from(walled([island((0, 40), (98, 50))]), 50, 10) is none
}

test "a path fits between two corners that are 4 ft apart, but not under 3" {
  for (inches, fits) in [(34, true), (25, false)] {
    var drawn = walled([island((0, 30), (50, 40)), island((50, 40), (100, 60))])
    drawn.islands[1].from.x += inches
    drawn.islands[1].from.y += inches
    expect (route_from(drawn, 10, 10) is not none) == fits
  }
}

test "a path cuts across an L-shaped lot, unless it would then leave a second time" {
  var corners =
    [(0, 0), (100, 0), (100, 20), (20, 20), (20, 100), (0, 100)].map(((x, y)) => spot(x, y))
  if each(false, true) { corners.reverse() }
  expect bends_from(Drawing { corners, door: spot(10, 90) }, 90, 10) == [(120, 1080)]
  expect bends_from(Drawing { corners, door: spot(-10, 40) }, 90, 10) == [(219, 219), (-120, 480)]
}

test "a path that has come back into the lot stays in, though going out again would be shorter" {
  islands = [island((103, 60), (105, 370)), island((109, 300), (128, 302))]
  bends = bends_from(Drawing { ..u_lot(spot(127, 290)), islands }, 50, 380)
  expect bends.first() == (1281, 4461) and bends.all(((x, _)) => 105 * 12 < x < 129 * 12)
}

test "a door may be in the wall of an island, but not deep inside one" {
  drawn = Drawing { ..school(), islands: [island((30, 60), (70, 100))] }
  expect bends_from(Drawing { ..drawn, door: spot(50, 60) }, 10, 10).last() == (600, 699)
  expect bends_from(Drawing { ..drawn, door: spot(50, 59) }, 50, 10).last() == (600, 687)
  expect bends_from(Drawing { ..drawn, door: spot(50, 59) }, 10, 10).last() == (582, 699)
  expect route_from(Drawing { ..drawn, door: spot(50, 80) }, 10, 10) is none
}

test "legs that are remembered give the same routes, whichever stalls are left" (seed: u16) {
  site = site_of(thicket(seed))
  (outlines, empty) = (with_rows_filled(Parking(site)).stall_outlines(), RouteQuery(site))
  var rng = random.new(seed), known = Legs(site, outlines), unknown = Legs(site, outlines)
  _ = Routes(empty, edit known)
  for _ in 0..3 {
    query = RouteQuery {
      ..empty,
      placed: outlines.filter(_ => rng.below(10) == 0),
      displaceable: known.stall_numbers(_ => rng.below(3) > 0),
    }

    start = spot_near(edit rng, 60, 60, 40).point()
    expect best_route(start, query, edit known) == best_route(start, query, edit unknown)
  }
}
