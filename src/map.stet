// The picture of the lot.
import math { pi }
import extra/tui { Color, Frame }
import ./canvas { Canvas }
import ./drawing { Aisle, Drawing, Spot }
import ./editor { Editor }
import ./geometry { Point, nearest_int }
import ./parts
import ./plan { Plan }
import ./shape { Shape }
import ./standards { foot }
import ./tape

const asphalt: Color = :numbered(234)
const roadway: Color = :numbered(238)
const grass: Color = :numbered(22)
const accessible_blue: Color = :numbered(26)
const hatching: Color = :numbered(17)
const cut_off_red: Color = :numbered(52)
const stripe: Color = :numbered(255)
const compact_stripe: Color = :numbered(215)
const curb: Color = :numbered(180)
const leaves: Color = :numbered(77)
const marking: Color = :numbered(220)
const footpath: Color = :numbered(51)
const pencil: Color = :numbered(213)

// At 0 everything is in view. Each level above that is twice as close, and follows the cursor.
pub type Zoom = Int where 0 <= it <= 6

pub fn draw(edit frame: Frame, editor: Editor, zoom: Zoom) {
  var canvas = aimed_canvas(frame.columns, frame.rows, editor, zoom)
  draw_ground(edit canvas, editor.draft(), editor.history.plan.value)
  draw_spaces(edit canvas, editor.history.plan.value)
  canvas.lines(sketch(editor).map(spot => spot.point()), pencil)
  draw_labels(edit canvas, editor.draft())
  canvas.highlight(editor.cursor.point(), pencil)
  canvas.copy_to(edit frame)
}

fn aimed_canvas(columns: Size, rows: Size, editor: Editor, zoom: Zoom) -> Canvas {
  extent =
    Shape(spots_to_show(editor).map(spot => spot.point()) + path_points(editor.history.plan.value))
  (low, high) = (extent.low, extent.high)
  southeast = Point { x: high.x, y: low.y }

  // The margins leave room for labels.
  across = low.inches_to(southeast) / F64(max(columns * 2 - 8, 1))
  down = high.inches_to(southeast) / F64(max(rows * 4 - 4, 1))
  center = if zoom == 0 { Shape([low, high]).center() } else { editor.cursor.point() }
  Canvas(columns, rows, center, max(max(across, down) / F64(1 << zoom), 0.5), asphalt)
}

fn spots_to_show(editor: Editor) -> List<Spot> {
  drawn = editor.draft()
  var spots = parts.all_parts(drawn).map(each => each.handle(drawn))
  spots.push(editor.cursor)
  spots.append(sketch(editor))

  // Until there's a lot, show enough ground for a small one.
  if editor.history.committed.draft.corners.size < 3 {
    spots.extend([Spot { x: 0, y: 0 }, Spot { x: 200 * foot, y: 120 * foot }])
  }

  spots
}

// A path may swing wide of all that's drawn, to get around a tree.
fn path_points(plan: Plan) -> List<Point> {
  parking = plan.parking else return []
  parking.walkways.flat_map(path => path.points)
}

// The line of a boundary that's being drawn.
fn sketch(editor: Editor) -> List<Spot> {
  if editor.task is some(:boundary(corners)) { corners + [editor.cursor] } else { [] }
}

fn draw_ground(edit canvas: Canvas, drawn: Drawing, plan: Plan) {
  roadways = if plan.parking is some(parking) {
    parking.site.roadways
  } else {
    drawn.aisles.map(aisle => aisle.shape(drawn.sizes))
  }

  for shape in roadways { canvas.fill(shape, roadway) }
  for index, aisle in drawn.aisles { draw_traffic(edit canvas, aisle, index) }
  canvas.outline(drawn.corners.map(corner => corner.point()), curb)
  for shape in drawn.obstacles() {
    canvas.fill(shape, grass)
    canvas.outline(shape.corners, leaves)
  }
}

// Arrows go each way from the aisle's name. On a two-way aisle, every other one points back.
fn draw_traffic(edit canvas: Canvas, aisle: Aisle, index: Int) {
  (axis, middle) = (aisle.axis(), aisle.length() / 2)
  eighths = nearest_int(F64(axis.step.y).atan2(F64(axis.step.x)) / (pi / 4.0))
  spacing = nearest_int(canvas.inches_per_dot * 10.0)
  count = max(middle / spacing, 1)
  for n in -count..=count {
    is_back = not aisle.is_one_way() and (n % 2 == 0) == (n > 0)
    arrow =
      ["→", "↗", "↑", "↖", "←", "↙", "↓", "↘"][(eighths + if is_back { 4 } else { 0 }).floor_mod(8)]
    canvas.label(axis.at(middle + n * spacing, 0), arrow, marking)
  }

  canvas.label(axis.at(middle, 0), "A{index + 1}", marking)
}

fn draw_spaces(edit canvas: Canvas, plan: Plan) {
  parking = plan.parking else return
  for space in parking.spaces {
    (row, start, end) = (space.row, space.start, space.end)
    color = if space.kind == :compact { compact_stripe } else { stripe }
    canvas.lines([row.mouth(start), row.head(start), row.head(end), row.mouth(end)], color)
    if space.kind == :compact { canvas.label(space.outline.center(), "c", color) }
  }

  for path in parking.walkways { canvas.lines(path.points, footpath) }
  for space in parking.spaces {
    match space.kind {
      :standard | :compact => {}
      :accessible => {
        canvas.fill(space.outline, accessible_blue)
        canvas.label(space.outline.center(), "&", stripe)
      }
      :side_space => canvas.fill(space.outline, hatching, '/')
    }
  }

  // Until there's an entrance, every stall is cut off, which isn't worth showing.
  if parking.site.entrances.is_empty() { return }
  for stall in plan.cut_off {
    if stall.kind != :accessible { canvas.fill(stall.outline, cut_off_red) }
    canvas.label(stall.outline.center(), "!", marking)
  }
}

fn draw_labels(edit canvas: Canvas, drawn: Drawing) {
  for index, corner in drawn.corners { canvas.label(corner.point(), tape.corner_name(index), curb) }
  for tree in drawn.trees { canvas.label(tree.at.point(), "♣", leaves) }
  for entrance in drawn.entrances { canvas.label(entrance.point(), "E", marking) }
  if drawn.door is some(door) { canvas.label(door.point(), "D", footpath) }
}
