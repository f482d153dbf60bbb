// Draws ground on terminal cells. Lines are braille dots, two across and four down in each cell,
// which makes the dots about square.
import extra/tui { Color, Frame, Style }
import ./geometry { Point, nearest_int, units_per_inch }
import ./shape { Shape }

const first_braille = 0x2800
const braille_bits: [[u8; 2]; 4] = [[0x01, 0x08], [0x02, 0x10], [0x04, 0x20], [0x40, 0x80]]

// A letter hides the dots.
data Cell { dots: u8 = 0, letter: Char? = none, style: Style }

pub type Canvas {
  columns: Size,
  rows: Size,
  center: Point,
  pub readonly inches_per_dot: F64,
  cells: List<Cell>,
}

pub fn Canvas.new(
  columns: Size,
  rows: Size,
  center: Point,
  inches_per_dot: F64,
  background: Color,
) -> Canvas {
  cells = List.filled(columns * rows, Cell { style: Style { background } })
  Canvas { columns, rows, center, inches_per_dot, cells }
}

fn Canvas.units_per_dot(self) -> F64 { @inches_per_dot * F64(units_per_inch) }

// Dots are counted from the top left.
fn Canvas.dot_at(self, point: Point) -> (Int, Int) {
  (
    @columns + nearest_int(F64(point.x - @center.x) / @units_per_dot()),
    @rows * 2 - nearest_int(F64(point.y - @center.y) / @units_per_dot()),
  )
}

fn Canvas.cell_at(self, point: Point) -> (Int, Int) {
  (x, y) = @dot_at(point)
  (x.floor_div(2), y.floor_div(4))
}

fn Canvas.middle_of(self, column: Int, row: Int) -> Point {
  Point {
    x: @center.x + nearest_int((F64(column * 2 - @columns) + 0.5) * @units_per_dot()),
    y: @center.y - nearest_int((F64(row * 4 - @rows * 2) + 1.5) * @units_per_dot()),
  }
}

fn Canvas.index_of(self, column: Int, row: Int) -> Int? {
  if 0 <= column < @columns and 0 <= row < @rows { row * @columns + column } else { none }
}

// Colors the cells whose middles are in the shape. `texture` marks those that are still blank, for
// terminals with no color.
pub fn Canvas.fill(edit self, shape: Shape, background: Color, texture: Char? = none) {
  ((left, bottom), (right, top)) = (@cell_at(shape.low), @cell_at(shape.high))
  for row in max(top, 0)..min(bottom + 1, @rows) {
    for column in max(left, 0)..min(right + 1, @columns) {
      if not shape.covers(@middle_of(column, row)) { continue }
      edit cell = @cells[row * @columns + column]
      cell.style.background = background
      if cell.dots == 0 and texture is not none {
        (cell.letter, cell.style.color) = (texture, :white)
      }
    }
  }
}

pub fn Canvas.line(edit self, from: Point, to: Point, color: Color) {
  ((x0, y0), (x1, y1)) = (@dot_at(from), @dot_at(to))
  steps = max(max((x1 - x0).abs(), (y1 - y0).abs()), 1)
  for step in 0..=steps {
    // This rounds the same way from either end, so that a stripe that two stalls share is one line.
    x = (2 * (x0 * (steps - step) + x1 * step) + steps).floor_div(2 * steps)
    y = (2 * (y0 * (steps - step) + y1 * step) + steps).floor_div(2 * steps)
    at = @index_of(x.floor_div(2), y.floor_div(4)) else continue
    @cells[at].dots |= braille_bits[y.floor_mod(4)][x.floor_mod(2)]
    @cells[at].style.color = color
  }
}

pub fn Canvas.lines(edit self, points: [Point], color: Color) {
  for at in 1..points.size { @line(points[at - 1], points[at], color) }
}

pub fn Canvas.outline(edit self, corners: [Point], color: Color) {
  for at, corner in corners { @line(corner, corners[(at + 1) % corners.size], color) }
}

pub fn Canvas.label(edit self, point: Point, text: Str, color: Color) {
  (column, row) = @cell_at(point)
  for offset, letter in text.char_list() {
    at = @index_of(column + offset, row) else continue
    (@cells[at].letter, @cells[at].style.color, @cells[at].style.bold) = (letter, color, true)
  }
}

pub fn Canvas.highlight(edit self, point: Point, color: Color) {
  (column, row) = @cell_at(point)
  at = @index_of(column, row) else return
  style = Style { color, background: :black, bold: true, reverse: true }
  @cells[at] = Cell { letter: @cells[at].letter else '+', style }
}

pub fn Canvas.copy_to(self, edit frame: Frame) {
  for at, cell in @cells {
    braille = Char.of(first_braille + u32(cell.dots)) else panic("braille has all 256 patterns")
    glyph = cell.letter else (if cell.dots == 0 { ' ' } else { braille })
    frame.put(at % @columns, at / @columns, "{glyph}", cell.style)
  }
}
