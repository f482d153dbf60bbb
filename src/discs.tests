import random
import ./fill { with_rows_filled }
import ./helpers { site_of }
import ./parking { Parking }
import ./samples { spot, spot_near, thicket }
import ./walkway { leg }

test "a leg overlaps every shape whose disc it hits" (seed: u16) {
  site = site_of(thicket(seed))
  shapes = site.obstacles + with_rows_filled(Parking(site)).stall_outlines()
  discs = Discs.inside(shapes)
  var rng = random.new(seed)
  for feet in [1, 10, 110, 700] {
    from = spot_near(edit rng, 100, 100, 100)
    to = [from.point(), spot_near(edit rng, from.x / 12, from.y / 12, feet).point()][each(0, 1)]
    expect discs.hits(from.point(), to)
      <= shapes.count(shape => not leg(from.point(), to).avoids(shape))
  }
}

test "a leg hits a tree's disc if it cuts an inch into its ground, but not if it only touches it" {
  (x, y) = (each(0, 990), each(0, -990))
  discs = Discs.inside([Shape.around(spot(x, y).point(), spot(x, y).point(), 48)])
  for (gap, hits) in [(65, 1), (66, 0)] {
    expect discs.hits(
      Point.from_inches(-12000, y * 12 + gap),
      Point.from_inches(12000, y * 12 + gap),
    ) == hits
  }
}
