// A drawing turned into shapes, and the rules for where a space may go among them.
import ./boundary { Boundary, is_inside, runs_through }
import ./drawing { Drawing, Side }
import ./geometry { Axis, Point }
import ./row { Row, rows_beside }
import ./shape { Shape, are_apart }
import ./sizes { Sizes }

pub data Site {
  boundary: Boundary,
  entrances: List<Axis>,  // each starts on the boundary, and points in
  door: Point?,
  obstacles: List<Shape>,  // trees and islands
  roadways: List<Shape>,   // aisles, and the ground just inside each entrance
  rows: List<Row>,
  sizes: Sizes,
}

// Nothing of the drawing is left out, and every row is beside one of its aisles and has its sizes.
pub spec fn is_site_of(site: Site, drawn: Drawing) -> Bool {
  runs_through(site.boundary, drawn.corners.map(corner => corner.point()))
    and site.door == drawn.door.map(door => door.point())
    and (every tree in drawn.trees { site.obstacles.has(tree.shape()) })
    and (every island in drawn.islands { site.obstacles.has(island.shape()) })
    and (every aisle in drawn.aisles { site.roadways.has(aisle.shape(drawn.sizes)) })
    and (every entrance in drawn.entrances {
      site.roadways.has(throat(site.boundary.inward_near(entrance.point()), drawn.sizes))
    })
    and site.sizes == drawn.sizes
    and every row in site.rows {
      drawn.aisles.get(row.aisle_index) == row.aisle and row.sizes == drawn.sizes
    }
}

// Returns none if the drawing has no usable boundary.
pub fn Site.from_drawing(drawn: Drawing) -> Site? {
  claim if result is some(site) { is_site_of(site, drawn) }

  boundary = try drawn.boundary()
  entrances = drawn.entrances.map(entrance => boundary.inward_near(entrance.point()))
  var rows = List<Row>()
  for index, aisle in drawn.aisles {
    rows.append(Side.all.flat_map(side => rows_beside(index, aisle, side, drawn.sizes)))
  }

  Site {
    boundary,
    entrances,
    door: drawn.door.map(door => door.point()),
    obstacles: drawn.obstacles(),
    roadways: drawn.aisles.map(aisle => aisle.shape(drawn.sizes))
      + entrances.map(inward => throat(inward, drawn.sizes)),
    rows,
    sizes: drawn.sizes,
  }
}

// One row for each side that has stalls: the one that its standard or compact stalls go in.
pub fn Site.main_rows(self) -> List<Row> { @rows.filter(row => not row.is_only_for_accessible()) }

// The ground that's kept clear inside an entrance.
pub fn throat(inward: Axis, sizes: Sizes) -> Shape {
  Shape.strip(inward, 0, sizes.entrance_depth(), sizes.entrance_width() / 2)
}

// The shape is wholly inside the lot, and off every tree and island.
pub spec fn is_paved(shape: Shape, site: Site) -> Bool {
  is_inside(shape, site.boundary)
    and every obstacle in site.obstacles { are_apart(shape, obstacle) }
}

pub fn Site.has_pavement_under(self, shape: Shape) -> Bool {
  claim if result { is_paved(shape, self) }

  shape.avoids_all(@obstacles) and @boundary.holds(shape)
}

// This stretch of a row is paved and out of the way of traffic, and has open aisle behind it.
pub spec fn is_usable(row: Row, start: Int, end: Int, site: Site) -> Bool {
  is_paved(row.outline(start, end), site)
    and (every roadway in site.roadways { are_apart(row.outline(start, end), roadway) })
    and row.first_station() <= start
    and end <= row.aisle.length()
    and is_paved(row.backing(start, end), site)
    and if row.beyond_backing(start, end) is some(rest) { is_paved(rest, site) }
}

pub fn Site.allows(self, row: Row, start: Int, end: Int) -> Bool {
  claim if result { is_usable(row, start, end, self) }

  if start < row.first_station() or end > row.aisle.length() { return false }
  outline = row.outline(start, end)
  outline.avoids_all(@roadways)
    and @has_pavement_under(outline)
    and @has_pavement_under(row.backing(start, end))
    and (row.beyond_backing(start, end).map(rest => @has_pavement_under(rest)) else true)
}
