// The tape measurements for the painting crew, as plain text.
import io
import unicode
import ./boundary { Boundary }
import ./geometry { Point, nearest_int }
import ./parking { Parking }
import ./plan { Counts, Plan }
import ./row { Row, Space }
import ./sizes { Setting }
import ./standards { Angle, Kind }
import ./tape { Pin, corner_name, feet_and_inches }

const first_words = "STRIPING SHEET:"

const max_line_size = 80

const instructions = """
  HOW TO LAY IT OUT
  1. To set a pin, hook the tape on the corner under From, and run it toward
     the corner under To, as far as Along. Turn square to measure the Offset.
     The two checks are straight pulls to the pin from those two corners.
  2. Set a row's four pins. Chalk the aisle line between the two aisle pins,
     and the head line between the two head pins.
  3. Hook a tape on the first pin of each line. Make the same marks along
     both, and paint a stripe centered between each pair of marks.
  """

const compact_instructions = """
  4. A row with two depths is in parts, each with its own pins and marks.
     Where two parts meet, paint the longer stripe.
  5. Stencil the word "compact" in each stall that's labeled with it.
  """

table paint(kind: Kind) -> Str {
  :standard   => "stall"
  :compact    => "COMPACT stall"
  :accessible => "ACCESSIBLE stall"
  :side_space => "side space: hatch it"
}

pub fn crew_sheet(title: Str, plan: Plan) -> Text {
  var sections: List<Text> = [summary(title, plan)]
  if plan.parking is some(parking) {
    sections.push(size_table(parking))
    sections.push(
      if plan.counts.compact > 0 { "{instructions}\n{compact_instructions}" } else { instructions }
    )
    sections.push(corner_table(parking.site.boundary))
    for row in parking.site.main_rows() { sections.append(side_sections(row, parking)) }
    for index, path in parking.walkways {
      sections.push(path_section(index, path.points, parking.site.boundary))
    }
  }

  sections.map(section => "{section.trim_end()}\n").join("\n")
}

// Replaces an earlier sheet, but fails with `exists` for any other file, such as the project
// itself.
pub fn save(path: Path, text: Str) {
  io.update(path, wait: 1s, found => {
    if found is some(bytes) and not bytes.is_empty() and not bytes.starts_with(first_words) {
      fail io.error(path, :exists)
    }

    copy text.bytes
  })
}

fn summary(title: Str, plan: Plan) -> Text {
  claim result.starts_with("{title_lines(title)}\n{count_line(plan.counts)}\n")

  var text = "{title_lines(title)}\n{count_line(plan.counts)}\n"
  for problem in plan.problems { text.add("{wrapped("WARNING: {problem}")}\n") }
  text
}

fn title_lines(title: Str) -> Text { wrapped("{first_words} {title}") }

// Breaks a long line at spaces where it can, and indents what's carried over. This counts bytes, so
// a line fits however wide its characters are.
fn wrapped(line: Str) -> Text {
  var text = "", rest = line.trim_end(), room = max_line_size
  while rest.size > room {
    (words, after) = rest.first_bytes(room + 1).cut_last(' ')
    piece = if after is none { rest.first_bytes(room) } else { words }
    text.add("{piece}\n  ")
    (rest, room) = (rest[piece.size..].trim_start(), max_line_size - 2)
  }

  text + rest
}

fn count_line(counts: Counts) -> Text {
  spec standard = counts.standard
  spec compact = counts.compact
  spec accessible = counts.accessible
  claim result
    == if compact == 0 {
      "{counts.total().with_noun("stall", "stalls")}: {standard} standard and {accessible} accessible"
    } else {
      "{counts.total().with_noun("stall", "stalls")}: {standard} standard, {compact} compact and {accessible} accessible"
    }

  var line = "{counts.total().with_noun("stall", "stalls")}: {counts.standard} standard"
  if counts.compact > 0 { line.add(", {counts.compact} compact") }
  "{line} and {counts.accessible} accessible"
}

fn size_table(parking: Parking) -> Text {
  lines: List<List<Text>> = Setting.all
    .filter(setting => is_used(setting, parking))
    .map(setting => [
      setting.title.replace("°", " degrees"),
      setting.shown(parking.site.sizes.get(setting)),
    ])
  "SIZES\n{unicode.format_table(lines, [:left, :right])}"
}

// An entrance goes by the standard stall and the two-way aisle, so every lot uses those.
fn is_used(setting: Setting, parking: Parking) -> Bool {
  match setting {
    :standard_width | :standard_length | :two_way => true
    :compact_width | :compact_length | :compact_percent => parking.count(:compact) > 0
    :behind_90 => has_angle(parking, :deg90)
    :behind_75 => has_angle(parking, :deg75)
    :behind_60 => has_angle(parking, :deg60)
    :behind_45 => has_angle(parking, :deg45)
    :behind_30 => has_angle(parking, :deg30)
    :one_way => parking.site.rows.any(row => row.aisle.is_one_way())
  }
}

fn has_angle(parking: Parking, angle: Angle) -> Bool {
  parking.site.rows.any(row => row.angle == angle)
}

fn corner_table(lot: Boundary) -> Text {
  var lines: List<List<Text>> = [["Corner", "East of C1", "North of C1", "To the next"]]
  origin = lot.edges[0].from
  for index, edge in lot.edges {
    lines.push([
      corner_name(index),
      feet_and_inches((edge.from.x - origin.x) / geometry.units_per_inch),
      feet_and_inches((edge.from.y - origin.y) / geometry.units_per_inch),
      feet_and_inches(nearest_int(edge.length())),
    ])
  }

  "CORNERS OF THE LOT\n{unicode.format_table(lines, [:left, :right, :right, :right])}"
}

// All the spaces on the row's side of its aisle, with those of a compact side's second row. A new
// part starts wherever their depth changes.
fn side_sections(row: Row, parking: Parking) -> List<Text> {
  spaces = parking.spaces
    .filter(space => space.row.is_on(row.aisle_index, row.side))
    .sorted_by(space => space.start)
  parts = spaces.chunks_by(space => space.row.stripe)
  name = "AISLE {row.aisle_index + 1}, {row.side.name.upper_ascii()} SIDE"
  List.filled_by(parts.size, at => {
    title = if parts.size == 1 { name } else { "{name}, PART {at + 1} OF {parts.size}" }
    row_section(title, parts[at], parking.site.boundary)
  })
}

// The spaces are in order, and all have the same stripe.
fn row_section(title: Str, spaces: [Space], lot: Boundary) -> Text {
  (row, first, last) = (spaces[0].row, spaces[0].start, spaces[spaces.size - 1].end)
  pins: List<(Text, Point)> = [
    ("first aisle pin", row.mouth(first)),
    ("last aisle pin", row.mouth(last)),
    ("first head pin", row.head(first)),
    ("last head pin", row.head(last)),
  ]

  stalls = spaces.count(space => space.is_stall()).with_noun("stall", "stalls")
  traffic = if row.aisle.is_one_way() {
    "one-way, from the first pins toward the last"
  } else {
    "two-way"
  }

  """
    {title}: {stalls} at {row.angle.degrees} degrees
    The aisle is {feet_and_inches(row.aisle_width())} wide and {traffic}.
    The row is {feet_and_inches(row.stripe.depth)} deep.
    {pin_table(pins, lot)}
    {mark_table(spaces, first)}
    """
}

fn mark_table(spaces: [Space], zero: Int) -> Text {
  var lines: List<List<Text>> = [["Mark", "Next mark", "Between them"]], reached = zero
  for space in spaces {
    (start, end) = (feet_and_inches(space.start - zero), feet_and_inches(space.end - zero))
    if reached < space.start {
      lines.push([feet_and_inches(reached - zero), start, "no parking"])
    }

    lines.push([start, end, paint(space.kind)])
    reached = space.end
  }

  unicode.format_table(lines, [:right, :right])
}

fn path_section(index: Int, take points: List<Point>, lot: Boundary) -> Text {
  points.dedup()
  var pins = List<(Text, Point)>()
  for at, point in points {
    pins.push(
      (
        if at == 0 { "side space" } else if at == points.size - 1 { "door" } else { "bend {at}" },
        point,
      )
    )
  }

  width = feet_and_inches(standards.walkway_width)
  "PATH {index + 1} TO THE DOOR: {width} wide, centered on these pins\n{pin_table(pins, lot)}"
}

fn pin_table(points: [(Text, Point)], lot: Boundary) -> Text {
  var lines: List<List<Text>> = [
    ["Pin", "From", "To", "Along", "Offset", "", "Check From", "Check To"],
  ]
  for (name, point) in points {
    pin = Pin.at(point, lot)
    lines.push([
      name,
      corner_name(pin.from),
      corner_name(pin.toward),
      feet_and_inches(pin.along),
      feet_and_inches(pin.left.abs()),
      if pin.left > 0 { "left" } else if pin.left < 0 { "right" } else { "-" },
      feet_and_inches(pin.checks.0),
      feet_and_inches(pin.checks.1),
    ])
  }

  unicode.format_table(lines, [:left, :left, :left, :right, :right, :left, :right, :right])
}
