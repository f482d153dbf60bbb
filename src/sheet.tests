import ./drawing { Drawing }
import ./helpers { ink, parking_of }
import ./mazes { maze }
import ./project { Name }
import ./samples {
  aisle, behind_strip, beside_school, island, jumble, long_lot, single_aisle, spot, varied,
  with_compact,
}
import ./sizes { Sizes }
import ./survey { is_one_way, rule_for, width_of }

test "a row's pins and marks" {
  drawn = Drawing { ..single_aisle(45), islands: [island((9, 42), (20, 60))], door: spot(34, 65) }
  sheet = crew_sheet("Front lot", Plan(drawn))
  expect sheet.starts_with("""
    STRIPING SHEET: Front lot
    8 stalls: 7 standard and 1 accessible
    WARNING: The lot has no entrance.
    """)
  expect sheet.cut_text("AISLE 1, LEFT SIDE: ").1?.cut_text("\n\nAISLE").0 == """
    3 stalls at 90 degrees
    The aisle is 24'0" wide and two-way.
    The row is 18'0" deep.
    Pin              From  To  Along  Offset     Check From  Check To
    first aisle pin  C4    C1  18'0"    0'0"  -       18'0"     42'0"
    last aisle pin   C3    C2  18'0"    0'0"  -       18'0"     42'0"
    first head pin   C4    C3   0'0"    0'0"  -        0'0"     45'0"
    last head pin    C3    C2   0'0"    0'0"  -        0'0"     60'0"

     Mark  Next mark  Between them
     0'0"       9'0"  stall
     9'0"      20'0"  no parking
    20'0"      31'0"  ACCESSIBLE stall
    31'0"      36'0"  side space: hatch it
    36'0"      45'0"  stall
    """
}

test "a bend outside the lot has a pin" {
  sheet = crew_sheet("", Plan(behind_strip(150, 154, spot(100, 75))))
  expect sheet.cut_text("3'0\" wide, centered on these pins\n").1?.trim_end() == """
    Pin         From  To   Along  Offset         Check From  Check To
    side space  C3    C4   48'3"   19'0"  left       51'10"   152'11"
    bend 1      C3    C4   48'3"    1'9"  left        48'3"    151'9"
    bend 2      C3    C4   48'3"    1'9"  right       48'3"    151'9"
    door        C3    C4  100'0"    5'0"  right      100'1"    100'1"
    """
}

fn fits_page(sheet: Str) -> Bool {
  sheet.lines().all(line => line.char_count() <= 80 and unicode.display_width(line) <= 80)
}

test "a long warning is carried over to another line" {
  expect crew_sheet("Oak", Plan(beside_school(spot(100, 90)))).lines()[2..4] == [
    "WARNING: Short of 2 accessible stalls: a tree or an island blocks the door. Move",
    "  the door out to clear ground.",
  ]
}

test "no line is over 80 characters, and none of a name or a warning is lost" (
  seed: u16,
  word: Name,
  repeats: u8,
) {
  (name, plan) = (word.repeat(repeats / 4 + 1), Plan(varied(jumble(seed), seed)))
  sheet = crew_sheet(name, plan)
  expect fits_page(sheet) and sheet.starts_with("STRIPING SHEET:")
  expect ink(sheet).contains(ink(name))
  expect plan.problems.all(problem => ink(sheet).contains(ink(problem)))
}

test "the lines fit with many aisles cut off, and pins that are as far as can be from the corners" {
  var drawn = Drawing {
    corners: [spot(-1000, -1000), spot(1000, -1000), spot(1000, 1000), spot(-1000, 1000)],
    entrances: [spot(0, 1000)],
    door: spot(999, 999),
  }

  for at in 0..20 {
    drawn.aisles.push(aisle((0, at * 70 - 700), (20, at * 70 - 700)))
  }

  sheet = crew_sheet("学校".repeat(50), Plan(drawn))
  expect fits_page(sheet) and sheet.contains("aisle 20.")
}

// The rest plays the crew, who have only the sheet and the lot's corners. Lengths are in inches.
data Chalk { x: F64, y: F64 }
Chalk is vector

fn distance(a: Chalk, b: Chalk) -> F64 { (a.x - b.x).hypot(a.y - b.y) }
fn heading(from: Chalk, to: Chalk) -> Chalk { (to - from) / distance(from, to) }

fn Chalk.is_at(self, point: Point) -> Bool {
  distance(self, Chalk { x: F64(point.x), y: F64(point.y) } / 1e6) < 1.0
}

fn reading(word: Str) -> F64 {
  (feet, inches) = word.trim_suffix(`"`).cut('\'')
  (feet.to_float() else panic("no feet")) * 12 + (inches?.to_float() else panic("no inches"))
}

fn corner(drawn: Drawing, name: Str) -> Chalk {
  at = drawn.corners[(name[1..].to_int() else panic("no corner")) - 1]
  Chalk { x: F64(at.x), y: F64(at.y) }
}

fn set_pin(drawn: Drawing, line: Str) -> Chalk? {
  words = line.words().list()
  [from, to, along, offset, side, from_check, to_check] = words.last_items(7) else return none
  if not to_check.ends_with(`"`) { return none }
  (start, end) = (corner(drawn, from), corner(drawn, to))
  ahead = heading(start, end)
  left = Chalk { x: -ahead.y, y: ahead.x }
  pin = start
    + ahead * reading(along)
    + (if side == "left" { left } else { -left }) * reading(offset)
  expect (distance(start, pin) - reading(from_check)).abs() < 1.25
  expect (distance(end, pin) - reading(to_check)).abs() < 1.25
  pin
}

data Painted { kind: Kind, corners: List<Chalk> }

fn paint_space(pins: [Chalk], line: Str) -> Painted? {
  [start, end, what, ..] = line.words().list() else return none
  kind: Kind = match what {
    "stall" => :standard
    "COMPACT" => :compact
    "ACCESSIBLE" => :accessible
    "side" => :side_space
    else => return none
  }

  var corners = List<Chalk>()
  for first in [0, 2] {
    for mark in [start, end] {
      corners.push(pins[first] + heading(pins[first], pins[first + 1]) * reading(mark))
    }
  }

  Painted { kind, corners }
}

// The spaces, and the pins of each path.
fn follow_sheet(drawn: Drawing) -> (List<Painted>, List<List<Chalk>>) {
  var painted = List<Painted>(), paths = List<List<Chalk>>()
  for section in crew_sheet("", Plan(drawn)).split_text("\n\nAISLE") {
    for at, part in section.split_text("\n\nPATH").list() {
      pins = part.lines().filter_map(line => set_pin(drawn, line))
      painted.append(part.lines().filter_map(line => paint_space(pins, line)))
      if at > 0 { paths.push(pins) }
    }
  }

  (painted, paths)
}

// The inches between its marks, and how deep it is, beside an aisle that runs east or west.
fn Painted.size(self) -> (F64, F64) {
  (distance(@corners[0], @corners[1]), (@corners[2].y - @corners[0].y).abs())
}

test "in a row with two depths, the crew paints each space to its own" {
  (painted, _) = follow_sheet(with_compact(long_lot(60), :right))
  north_row = painted.filter(each => each.corners[0].y > 360.0)
  (kind, count, size) = each(
    (Kind.compact, 21, (96.0, 192.0)),
    (Kind.accessible, 2, (132.0, 216.0)),
    (Kind.side_space, 1, (60.0, 216.0)),
  )
  expect north_row.size == 24
    and north_row.count(each => each.kind == kind and each.size() == size) == count
}

test "a row with two depths is in parts, and none of it is marked as no parking" {
  sheet = crew_sheet("", Plan(with_compact(long_lot(60), :right)))
  expect sheet.lines().filter(line => line.starts_with("AISLE")) == [
    "AISLE 1, LEFT SIDE: 22 stalls at 90 degrees",
    "AISLE 1, RIGHT SIDE, PART 1 OF 3: 11 stalls at 90 degrees",
    "AISLE 1, RIGHT SIDE, PART 2 OF 3: 2 stalls at 90 degrees",
    "AISLE 1, RIGHT SIDE, PART 3 OF 3: 10 stalls at 90 degrees",
  ]
  expect sheet.count("COMPACT stall") == 21 and not sheet.contains("no parking")
}

fn slanted_strip() -> Drawing {
  var drawn = with_compact(long_lot(60, sizes: Sizes { standard_width: 102 }), :right)
  (drawn.aisles[0].left, drawn.aisles[0].right) = (:deg60, :deg45)
  drawn
}

test "slanted stalls have the frontage and the depth of their own size" {
  (kind, size, depth) =
    each((Kind.standard, (118.0, 239.0), `19'11"`), (Kind.compact, (136.0, 204.0), `17'0"`))
  stalls = follow_sheet(slanted_strip()).0.filter(each => each.kind == kind)
  expect not stalls.is_empty() and stalls.all(stall => stall.size() == size)
  expect crew_sheet("", Plan(slanted_strip()))
    .contains(each("The row is {depth} deep.", `The aisle is 18'0" wide and one-way`))
}

fn sizes_on_sheet(drawn: Drawing) -> Text {
  (crew_sheet("", Plan(drawn)).cut_text("SIZES\n").1 else "").cut_text("\n\n").0
}

test "the sheet states the sizes that are used" {
  expect sizes_on_sheet(slanted_strip()) == """
    Standard stall's width            8'6"
    Standard stall's length          18'0"
    Compact stall's width             8'0"
    Compact stall's length           16'0"
    Aisle behind 60 degrees          18'0"
    Aisle behind 45 degrees          14'0"
    Narrowest two-way aisle          24'0"
    Narrowest one-way aisle          12'0"
    Most stalls that may be compact    25%
    """
  narrow = long_lot(58, aisle_at: 29, sizes: Sizes { behind_90: 264, two_way: 264 })
  expect crew_sheet("", Plan(narrow)).contains(`The aisle is 22'0" wide and two-way.`)
  expect sizes_on_sheet(narrow) == """
    Standard stall's width    9'0"
    Standard stall's length  18'0"
    Aisle behind 90 degrees  22'0"
    Narrowest two-way aisle  22'0"
    """
}

test "following the sheet puts every space and path within an inch of the plan" (seed: u16) {
  drawn = match each(0..4) {
    0 => maze(seed)
    1 => jumble(seed)
    2 => maze(seed, is_varied: true)
    else => varied(jumble(seed), seed)
  }

  plan = Plan(drawn)
  parking = parking_of(plan)
  (painted, paths) = follow_sheet(drawn)
  expect painted.size == parking.spaces.size and paths.size == parking.walkways.size
  expect painted.count(each => each.kind != :side_space) == plan.counts.total()
  for space in parking.spaces {
    expect painted.any(
      each => each.kind == space.kind
        and space.outline.corners.all(point => each.corners.any(chalk => chalk.is_at(point)))
    )
  }

  for at, path in parking.walkways {
    expect path.points.all(point => paths[at].any(chalk => chalk.is_at(point)))
  }
}

test "each row's heading gives its aisle's width, and the way that traffic goes past its pins" (
  seed: u16,
) {
  var drawn = if each(false, true) { varied(jumble(seed), seed) } else { jumble(seed) }
  is_marked = each(false, true)
  for edit aisle in drawn.aisles { aisle.is_always_one_way = is_marked }
  for section in crew_sheet("", Plan(drawn)).split_text("\n\nAISLE ").list()[1..] {
    [heading_line, about, _, _, first, last, head, ..] =
      section.lines() else panic("it's too short")
    aisle = drawn.aisles[(heading_line.cut(',').0.to_int() else panic("it has no number")) - 1]
    pins = [first, last, head].map(line => set_pin(drawn, line) else panic("it's a pin"))
    (along, outward) = (pins[1] - pins[0], pins[2] - pins[0])
    expect along.x * F64(aisle.to.x - aisle.from.x) + along.y * F64(aisle.to.y - aisle.from.y) > 0.0

    is_left = along.x * outward.y > along.y * outward.x
    (degrees, _) = rule_for(
      (if is_left { aisle.left } else { aisle.right }) else panic("no stalls"),
      drawn.sizes,
    )
    expect heading_line.contains(if is_left { "LEFT SIDE" } else { "RIGHT SIDE" })
    expect heading_line.ends_with("at {degrees} degrees")
    traffic = if is_one_way(aisle) {
      "one-way, from the first pins toward the last"
    } else {
      "two-way"
    }

    width = width_of(aisle, drawn.sizes)
    expect about == "The aisle is {width.floor()}'{width % 1.0 * 12}\" wide and {traffic}."
  }
}

test "the corners are given from the first one, with the length of each side" {
  drawn = Drawing { corners: [spot(10, 20), spot(40, -20), spot(40, 60), spot(-20, 60)] }
  expect crew_sheet("", Plan(drawn)).cut_text("CORNERS OF THE LOT\n").1?.trim_end() == """
    Corner  East of C1  North of C1  To the next
    C1            0'0"         0'0"        50'0"
    C2           30'0"       -40'0"        80'0"
    C3           30'0"        40'0"        60'0"
    C4          -30'0"        40'0"        50'0"
    """
}
