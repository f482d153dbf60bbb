import json
import random
import system { FakeDisk }
import unicode
import ./drawing { Aisle, Drawing, Side, Tree }
import ./helpers { ink, parking_of }
import ./plan { Plan }
import ./project { Name }
import ./samples {
  aisle, beside_school, empty_lot, first_lot, island, jumble, long_lot, maple_school, single_aisle,
  spot, varied, with_compact,
}
import ./screens {
  down, draft_after, has_line, onto_aisle, onto_long_lot, render, school, screen_after, screen_ink,
  squeezed, up, warning_ink,
}
import ./sizes { Sizes }

with Fs, Disk, FileInfo, FileControl = FakeDisk.new()

test "the screen shows the lot, its counts and its problems" {
  expect screen_after(school(), "")
    .contains(each(" 39 stalls", "2 accessible, needs 2", "A1", "C4", "&"))
  expect screen_after(single_aisle(90), "").contains("Short of 1 accessible")
}

test "the map, the comparison and the sheet all give the number of stalls that are painted" (
  seed: u16,
) {
  drawn = if each(false, true) { varied(jumble(seed), seed) } else { jumble(seed) }
  var app = App(Project { draft: drawn })
  spaces = parking_of(app.editor.history.plan.value).spaces
  standard = spaces.count(space => space.kind == :standard)
  accessible = spaces.count(space => space.kind == :accessible)
  compact = spaces.count(space => space.kind == :compact)
  total = standard + compact + accessible

  on_map = render(edit app, "sMine\r")
  expect on_map.contains(" {total} stall") and on_map.contains("{standard} standard")
  expect on_map.contains("{accessible} accessible, needs")
  expect compact == 0 or on_map.contains("{compact} compact")
  expect render(edit app, "c").words().list().join(" ").contains("│Mine {total} {accessible} ")
  others = if compact > 0 { ", {compact} compact" } else { "" }
  expect render(edit app, "cp").contains(
    "{total.with_noun("stall", "stalls")}: {standard} standard{others} and {accessible} accessible"
  )
}

test "the cursor moves by the step, or by ten with Shift, as far as the drawing area goes" {
  expect screen_after(school(), "L\x1b[C2\x1b[1;2A1j")
    .contains(`East 55'0"  North 9'11"  Step 0'1"`)
  expect screen_after(school(), "H".repeat(21)).contains("past the edge")
}

test "zooming in leaves the far corners out" {
  expect not screen_after(school(), "++").contains("C3")
  expect screen_after(school(), "++---") == screen_after(school(), "")
}

test "a whole lot is drawn from the keyboard" {
  boundary = "b" + "LLLLhhhh\r" + "Kkk\r" + "HHHHllll\r" + "Jjj\r"
  expect draft_after(Drawing {}, "{boundary}kkkkkkle" + "haLLLLhhhh\r" + "HHHllllKjjd") == school()
}

test "a lot that's drawn behind a planting strip gets its accessible stalls" {
  screen =
    screen_after(Drawing {}, "bLLLLKkkkkbjjjjjjjjeaHHHH\rekkkkkkiLLllllkk\rljjiLlllllkk\rHHkkkd")
  expect screen.contains("2 accessible, needs 2") and not screen.contains("Short of")
}

test "two corners make a rectangle, and v adds another" {
  expect draft_after(Drawing {}, "bLLKb") == empty_lot(100, 50)
  expect draft_after(empty_lot(100, 50), "Ljv").corners[..3]
    == [spot(0, 0), spot(50, -5), spot(100, 0)]
}

test "a boundary that crosses itself can't be finished until a corner is taken back" {
  expect screen_after(Drawing {}, "bL\rHK\rLb").contains("without running into itself")
  expect draft_after(Drawing {}, "bL\rHK\rLb\x7fb").corners
    == [spot(0, 0), spot(50, 0), spot(50, 50)]
}

test "a corner that's moved across the boundary leaves no stalls, until that's undone" {
  var app = App(Project.new())
  expect render(edit app, first_lot).contains(" 43 stalls")
  expect render(edit app, "HHJjjjjjjv").contains("There's a corner here already.")
  expect render(edit app, "mLLLLLkkkkkk\r").contains(" 0 stalls")
  expect app.editor.draft().corners[0] == spot(250, 30)
  expect warning_ink(edit app, "").contains(ink("The boundary runs into itself."))
  expect render(edit app, "u").contains(" 43 stalls")
}

test "stalls fill in while an aisle is being drawn, and Esc takes it away" {
  expect screen_after(empty_lot(100, 60), "kkkkkkaL").contains(" 10 stalls")
  expect screen_after(empty_lot(100, 60), "kkkkkkaLL").contains(" 22 stalls")
  expect draft_after(empty_lot(100, 60), "kkkkkkaLL\x1b") == empty_lot(100, 60)
}

test "an aisle or an island needs a size" {
  expect screen_after(school(), "a\r").contains("other end")
  expect screen_after(school(), "il\r").contains("opposite corner first")
}

test "each thing that's drawn is one step to undo" {
  expect draft_after(school(), "tillkk\ruu") == school()
  expect draft_after(school(), "tillkk\ruuU") == draft_after(school(), "t")
}

test "the count follows an island as it moves, and says what the move has cost" {
  drawn = Drawing { ..single_aisle(90), islands: [island((18, 0), (27, 18))] }
  expect screen_after(drawn, "llllkkm2l").contains(" 18 stalls (-1)")
  expect screen_after(drawn, "llllkkmJ").contains(" 20 stalls (+1)")
  expect draft_after(drawn, "llllkkmll\r").islands == [island((28, 0), (37, 18))]
  expect draft_after(drawn, each("llllkkmll\x1b", "llllkkmll\ru")) == drawn
}

test "each side has its own angle, and an angle makes the aisle one-way" {
  screen = screen_after(single_aisle(180), "{onto_aisle}[[]]]")
  expect screen.contains(each("Left 60°: 15", "Right 45°: 11", `One-way, 18'0" wide`))
  expect not screen.contains("←")
  expect screen_after(single_aisle(180), "{onto_aisle}[o").contains("always one-way")
  expect draft_after(single_aisle(180), "{onto_aisle}o").aisles[0].is_one_way()
}

test "a one-way aisle's arrows all point the way that it was drawn" {
  (east, north, ahead, back) = each(
    (60, 0, "→", "←"),
    (60, 60, "↗", "↙"),
    (0, 60, "↑", "↓"),
    (-60, 60, "↖", "↘"),
    (-60, 0, "←", "→"),
    (-60, -60, "↙", "↗"),
    (0, -60, "↓", "↑"),
    (60, -60, "↘", "↖"),
  )
  two_way = aisle((80 - east, 80 - north), (80 + east, 80 + north))
  one_way = each(Aisle { ..two_way, is_always_one_way: true }, Aisle { ..two_way, right: :deg45 })
  screen = screen_after(Drawing { ..empty_lot(160, 160), aisles: [one_way] }, "")
  expect screen.contains(ahead) and not screen.contains(back)
  expect screen_after(Drawing { ..empty_lot(160, 160), aisles: [two_way] }, "").contains(back)
}

test "a side's count leaves out its side space" {
  expect screen_after(school(), onto_aisle).contains(each("Left 90°: 19", "Right 90°: 20"))
}

test "an aisle stays selected when it narrows away from the cursor" {
  expect draft_after(single_aisle(180), "{onto_aisle}[[[[]]]]]][[") == single_aisle(180)
}

test "reversing an aisle leaves each angle on the same ground" {
  expect draft_after(single_aisle(90), "{onto_aisle}[r").aisles
    == [aisle((90, 30), (0, 30), :deg90, :deg75)]
}

test "\{ and } switch a side between standard and compact, at any angle" {
  (key, side, words) = each(("\{", Side.left, "on the left"), ("}", Side.right, "on the right"))
  expect draft_after(long_lot(60), "{onto_long_lot}{key}") == with_compact(long_lot(60), side)
  expect draft_after(long_lot(60), "{onto_long_lot}{key}{each(key, "u")}") == long_lot(60)
  expect screen_after(long_lot(60), "{onto_long_lot}{key}[[]]").contains("Compact {words}")
  expect screen_after(long_lot(60), key).contains("Put the cursor on an aisle first.")
}

test "the sidebar and the sheet count compact stalls, if there are any" {
  var app = App(Project { draft: long_lot(58, aisle_at: 28) })
  expect not has_line(render(edit app, onto_long_lot), "0 compact")
  expect render(edit app, "\{").contains(each(" 46 stalls (+25)", "19 standard", "25 compact"))
  expect render(edit app, "p").contains("46 stalls: 19 standard, 25 compact and 2 accessible")
}

test "a compact side stays with its ground when its aisle is reversed" {
  parking = parking_of(Plan(draft_after(long_lot(58, aisle_at: 28), "{onto_long_lot}\{r")))
  compact = parking.spaces.filter(space => space.kind == :compact)
  expect compact.size == 25 and compact.all(stall => stall.outline.low.y == 0)
}

test "the map marks each compact stall, and no other" {
  (drawn, count) = each(
    (with_compact(long_lot(58, aisle_at: 28), :left), 25),
    (with_compact(long_lot(60), :right), 21),
    (long_lot(60), 0),
  )
  map_lines = screen_after(drawn, "").lines()[..21].map(line => unicode.first_graphemes(line, 57))
  expect map_lines.sum(line => line.count("c")) == count
}

test "Tab tells apart things that are at the same spot" {
  expect draft_after(school(), "{onto_aisle}\tx") == Drawing { ..school(), aisles: [] }
  expect draft_after(school(), "{onto_aisle}\t\t\t\tx") == Drawing { ..school(), entrances: [] }
  expect draft_after(school(), "\x1b[Zx") == Drawing { ..school(), entrances: [] }
}

test "a tree's clear ground grows and shrinks by the foot" {
  expect draft_after(school(), "llt>><").trees[0].radius == 60
  expect draft_after(school(), "llt<<<<<").trees[0].radius == 12
}

test "a tree keeps at least a foot clear, and asking for less isn't a step for undo" {
  var app = App(Project.new())
  expect render(edit app, "t").contains(`Keeps 4'0" clear`)
  expect render(edit app, "<<<").contains(`Keeps 1'0" clear`)
  expect render(edit app, "<").contains("A tree can't be that size.")
  expect render(edit app, "u").contains(`Keeps 2'0" clear`)
}

fn maple_app() -> App {
  App(json.try_decode<Project>(maple_school) else panic("it's a project"))
}

// Sets the standard width to 8'6", and copies Mixed.
const resize_mixed = "zhhhhhhzcz"

// The name and the count of each layout in the comparison, from the top.
fn listed(app: App) -> List<Text> {
  :comparing(layouts) = app.screen else panic("the comparison isn't open")
  layouts.entries.map(entry => "{entry.name} {entry.counts.total()}")
}

// The chosen layout's name is just below the table.
fn chosen_on(screen: Text) -> Text {
  lines = squeezed(screen)
  lines[
    (lines.find_where(line => line.starts_with("╰") or line.starts_with("└"))
        else panic("no table"))
      + 1
  ]
}

test "z saves a copy with the drawing's sizes, which takes its place and is chosen" {
  var app = maple_app()
  expect render(edit app, "zhhhhhhz").contains(" 58 stalls")
  drawn = copy app.editor.draft()

  screen = render(edit app, "cz")
  expect screen.contains("Saved Mixed resized: 62 stalls, where Mixed has 58.")
  expect squeezed(screen)[2..4] == [
    `│Mixed resized 62 3 3 0 45/90 0 8'6" by 18'0" │`,
    `│Mixed 58 3 3 0 45/90 0 9'0" by 18'0" │`,
  ]
  expect chosen_on(screen) == "Mixed resized"
  expect screen.contains("The drawing on the map has 58 stalls.") and app.editor.draft() == drawn
  expect drawn.aisles.any(each => each.right == :deg60)
}

test "every layout can be copied, and the drawing goes by the copy that it's the same as" {
  var app = maple_app()
  expect chosen_on(render(edit app, "{resize_mixed}{down}{down}z")) == "Sixty resized"
  expect chosen_on(render(edit app, "{down}{down}z")) == "Square resized"
  expect listed(app) == [
    "Mixed resized 62", "Mixed 58", "Sixty resized 58", "Square resized 57", "Sixty 55",
    "Square 54",
  ]
  expect render(edit app, "\x1b").lines()[0].ends_with(" Sixty resized")
}

test "nothing in a copy is moved to suit its sizes" {
  var app = maple_app()
  screen = render(edit app, "zj{"l".repeat(12)}zc{down}{down}z")
  expect screen.contains("Saved Square resized: 19 stalls, where Square has 54.")
  expect listed(app).last() == "Square resized 19" and chosen_on(screen) == "Square resized"

  expect render(edit app, "\ry").contains(" 19 stalls")
  aisles = app.editor.draft().aisles
  expect aisles.size == 3 and aisles == app.editor.project().layouts["Square"].aisles
}

test "there's no copy of a layout that has the drawing's sizes, or of none" {
  var app = maple_app()
  expect render(edit app, "cz").contains("Mixed already has these sizes.")
  expect listed(app).size == 3 and app.editor.project() == maple_app().editor.project()
  expect screen_after(Drawing {}, "cz") == screen_after(Drawing {}, "c")
}

test "a copy has its own share of compact stalls, and the aisle that the drawing has lost" {
  var app = App(Project.new())
  lot = "bLLLLK2kkkkkkkkbJJJeaHHHHHHHHHHHHHHHHHHHH\re3LLKdJ\{"
  _ = render(edit app, "{lot}sTight\r")
  expect app.editor.draft() == with_compact(long_lot(58, aisle_at: 28), :left)

  screen = render(edit app, "z{"j".repeat(11)}{"l".repeat(30)}zxcz")
  expect screen.contains("Saved Tight resized: 46 stalls, where Tight has 46.")
  expect has_line(screen, "│Tight resized 46 2 2 0 90 25 ") and not screen.contains("Too many")
  expect render(edit app, up).contains("Too many compact stalls: 25 of 46, and 25% allows 11.")
  expect app.editor.draft().aisles.is_empty()
}

test "a copy asks before it replaces a different layout, and that's a step for undo" {
  var app = maple_app()
  _ = render(edit app, "{resize_mixed}czhzc{down}")
  before = copy app.editor.project()
  expect render(edit app, "z").contains(each("Replace a saved layout?", "│ Mixed resized "))
  expect chosen_on(render(edit app, "xz\r{down}{each("n", "\x1b")}")) == "Mixed"
  expect app.editor.project() == before

  screen = render(edit app, "zy")
  expect screen.contains("Saved Mixed resized: ") and chosen_on(screen) == "Mixed resized"
  expect listed(app).size == 4 and has_line(screen, `8'5" by 18'0"`)
  expect not has_line(screen, `8'6" by 18'0"`) and app.editor.draft() == before.draft

  expect render(edit app, "cu").contains("Lose a saved layout?")
  _ = render(edit app, "y")
  expect app.editor.project() == before
}

test "the same copy is made again without a question" {
  var app = maple_app()
  first = render(edit app, resize_mixed)
  expect render(edit app, "{down}z") == first
}

test "a copy that differs from the drawing leaves the drawing its name" {
  var app = App(Project { draft: single_aisle(18) })
  expect render(edit app, "sOak\rtzhzsFinal\rsElm\rc{down}\rcz").contains("Saved Oak resized")
  expect render(edit app, "c").lines()[0].ends_with(" Final")
}

// Keys in the sizes from the map, a step at a time. A standard stall may have to wait for a compact
// one to shrink, so it goes down the list twice.
fn enter_by_hand(edit app: App, wanted: Sizes) {
  for _ in 0..2 {
    var keys = "z"
    for setting in sizes.Setting.all {
      change = (wanted.get(setting) - app.editor.draft().sizes.get(setting)) / setting.step
      keys.add("{(if change < 0 { "h" } else { "l" }).repeat(change.abs())}j")
    }

    _ = render(edit app, "{keys}z")
  }
}

// Small, since it's laid out again at every step of every size.
fn cluttered_lot() -> Drawing {
  Drawing {
    ..empty_lot(60, 70),
    entrances: [spot(0, 35)],
    door: spot(50, 80),
    trees: [Tree { at: spot(58, 2) }],
    islands: [island((0, 65), (5, 70))],
    aisles: [aisle((0, 35), (60, 35), :deg90, :deg60)],
  }
}

test "a copy is what opening the layout and entering the sizes by hand gives" {
  seed = each(0..4)
  var work = Project { draft: varied(school(), u16(seed)) }
  work.save_layout("Oak", varied(cluttered_lot(), u16(seed + 100)))
  var by_key = App(work), by_hand = App(work)
  _ = render(edit by_key, "cz\ry")
  _ = render(edit by_hand, "c\ry")
  enter_by_hand(edit by_hand, work.draft.sizes)

  expect by_key.editor.project().draft_name() == "Oak resized"
  expect by_key.editor.draft() == by_hand.editor.draft()
  expect by_key.editor.history.plan == by_hand.editor.history.plan
  expect by_hand.editor.history.plan.counts.accessible > 0
}

test "any one of the twelve sizes is enough for a copy" {
  row = each(0..12)
  expect screen_after(single_aisle(18), "sOak\rz{"j".repeat(row)}lzcz")
    .contains("Saved Oak resized")
}

test "a copy is opened, printed, deleted and copied like any other layout" {
  var app = maple_app()
  expect render(edit app, "{resize_mixed}\ryp").contains("STRIPING SHEET: Mixed resized")
  expect render(edit app, "qzhzcz").contains("Saved Mixed resized resized: ")
  expect render(edit app, "x").contains("Deleted Mixed resized resized.") and listed(app).size == 4
  expect chosen_on(render(edit app, "cuc{down}")) == "Mixed resized resized"
}

test "copies make no difference to what undo and redo do to the drawing" (seed: u16) {
  var rng = random.new(seed), plain = App(Project { draft: single_aisle(18) })
  for at in 0..20 { plain.editor.save_layout("Trial {at}") }
  var copying = copy plain, saved = copy plain.editor.project().layouts
  for at in 0..20 {
    if rng.below(3) == 0 {
      _ = render(edit copying, "c")
      row = listed(copying).find("Trial {at} 4") else panic("it was saved")
      _ = render(edit copying, "{down.repeat(row)}zc")
      town = plain.editor.draft().sizes
      if town != Sizes {} {
        saved["Trial {at} resized"] = Drawing { ..single_aisle(18), sizes: town }
      }
    }

    keys = ["lt", "zlz", "u", "U"][rng.below(4)]
    _ = (render(edit plain, keys), render(edit copying, keys))
    expect copying.screen is :map and copying.editor.draft() == plain.editor.draft()
    expect copying.editor.project().layouts == saved
  }
}

test "a copy at the end of a long list is in view, and so is all of its message" {
  name = "Maple Elementary front lot, option 1"
  var work = Project { draft: Drawing { sizes: Sizes { standard_length: 240 } } }
  work.save_layout(name, long_lot(60))
  for at in 0..30 { work.save_layout("Trial {at}", single_aisle(18)) }
  var app = App(work)
  screen = render(edit app, "cz")
  expect screen_ink(screen).contains(ink("Saved {name} resized: 0 stalls, where {name} has 43."))
  expect has_line(screen, `0 0 0 0 90 0 9'0" by 20'0"`)
}

test "the comparison's hints and the help give the key for a copy" {
  expect screen_after(school(), "c")
    .contains(each("z copy to the drawing's sizes", "Esc back to the map"))
  expect screen_after(school(), "?").contains("c then z  copy the chosen layout")
}

test "p shows the crew's sheet, and w writes it or says why not" {
  expect screen_after(school(), "p").contains("39 stalls: 37 standard and 2 accessible")
  expect screen_after(school(), "sFront\rpw").contains("The sheet is in sheet.txt.")
  expect Fs.files["sheet.txt"].starts_with("STRIPING SHEET: Front\n")
  Fs.free_bytes = 0
  expect screen_after(school(), "pw").contains("The sheet wasn't written")
}

test "a layout that's saved again under a second name is printed under that one" {
  expect screen_after(school(), "sOption 2\rsFinal\rp").contains("STRIPING SHEET: Final")
}

test "the sheet's warnings and the key to quit can be read on a small terminal" {
  expect screen_after(
    Drawing { ..single_aisle(90), door: spot(900, 900), trees: [Tree { at: spot(900, 900) }] },
    "p",
  ).contains("door.")
  expect screen_after(school(), "").contains("q quit")
}

test "80 columns show all of a layout's name and of its sheet" (seed: u16, repeats: u8) {
  name = "{"Maple School ".repeat(repeats / 16)}{seed}"
  var app = App(Project { draft: jumble(seed) })
  app.editor.save_layout(name)
  app.editor.messages.clear_for_key()
  expect screen_ink(render(edit app, "c")).contains(ink(name))
  expect screen_ink(render(edit app, "cp", (80, 500)))
    .contains(ink(crew_sheet(name, app.editor.history.plan.value)))
}

test "each screen that gives the drawing's count gives its problems too" (seed: u16) {
  drawn = if each(false, true) { varied(jumble(seed), seed) } else { jumble(seed) }
  var app = App(Project { draft: drawn })
  shown = warning_ink(edit app, each("", "c", "p", "z"))
  expect app.editor.history.plan.problems.all(problem => shown.contains(ink(problem)))
}

test "80 columns show all of the warning about a blocked door, and the one after it" {
  var drawn = beside_school(spot(100, 90))
  drawn.entrances = [spot(100, 0)]
  drawn.trees = [Tree { at: spot(100, 10), radius: 5 * 12 }]
  var app = App(Project { draft: drawn })
  shown = warning_ink(edit app, each("", onto_aisle, "c", "sOak\rc", "p"))
  expect shown.contains(
    ink("a tree or an island blocks the door. Move the door out to clear ground.")
  )
  expect shown.contains(ink("No way in or no way out")) and shown.contains(ink("on aisle 1."))
}

test "every screen with a count warns of too many compact stalls, until the share allows them" {
  var app = App(Project { draft: long_lot(58, aisle_at: 28) })
  shown = warning_ink(edit app, "{onto_long_lot}\{{each("", "c", "p", "z")}")
  expect shown.contains(ink("Too many compact stalls: 25 of 46, and 25% allows 11."))
  app.screen = :map
  expect warning_ink(edit app, "z{"j".repeat(11)}{"l".repeat(29)}").contains(ink("54% allows 24."))
  expect not render(edit app, "l").contains("Too many")
}

test "80 columns show three warnings at once, beside a compact aisle" {
  var drawn = with_compact(beside_school(spot(100, 90)), :left)
  drawn.entrances = [spot(100, 0)]
  drawn.trees = [Tree { at: spot(100, 10), radius: 5 * 12 }]
  var app = App(Project { draft: drawn })
  shown = warning_ink(edit app, each("", onto_aisle, "c", "sOak\rc", "p", "z"))
  problems = app.editor.history.plan.problems
  expect problems.size == 3 and problems.all(problem => shown.contains(ink(problem)))
}

test "80 columns show every hint" {
  var app = App(Project { draft: school() })
  screen = render(edit app, each("", "b", "a", "i", "m"))
  expect hints(app.editor.task).split(',').all(hint => screen.contains(hint))
}

test "all of the help fits on a small terminal" {
  screen = screen_after(school(), "?")
  expect help_lines.all(line => screen.contains(line))
}

const every_key = "hjklHJKLhjklHJKL123+-baivetdmx[]\{}ro<>uUzzscpwyn?\t\t\r\r\r\x1b\x7f"

test "no keys crash it on any screen, and undo leads back to the start" (
  seed: u16,
  columns: u8,
  rows: u8,
) {
  var rng = random.new(seed), app = App(Project { draft: school() })
  var first_saved = Map<Name, Drawing>()
  for _ in 0..40 {
    key = Char(every_key[rng.below(every_key.size)])
    _ = render(edit app, "{key}", (columns / 4, rows / 16))
    for name, layout in app.editor.project().layouts { _ = first_saved.get_or_insert(name, layout) }
  }

  app.editor.cancel_task()
  while app.editor.history.undo() {}
  expect app.editor.draft() == school() and app.editor.project().layouts == first_saved
}
