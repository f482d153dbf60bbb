import ./drawing { Aisle }
import ./row { rows_beside }
import ./samples { long_lot, spot, varied, with_compact }
import ./standards { Angle }

test "a bay that's in step is as near as it can be to the compact stall before it" (seed: u16) {
  drawn = with_compact(varied(long_lot(60, spot(0, 0)), seed), :right)
  slanted = Aisle { ..drawn.aisles[0], right: each(Angle.all) }
  [compact, deep] = rows_beside(0, slanted, :right, drawn.sizes) else panic("it has two rows")
  before = Space(compact, :compact, 600)
  start = start_in_step(Space(compact, :compact, before.end), deep)
  expect before.outline.avoids(Space(deep, :side_space, start).outline)
  expect not before.outline.avoids(Space(deep, :side_space, start - 1).outline)
}
