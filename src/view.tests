import random
import system { FakeDisk }
import unicode
import ./drawing { Aisle, Drawing, Side, Tree }
import ./helpers { ink, parking_of }
import ./plan { Plan }
import ./project { Name }
import ./samples {
  aisle, empty_lot, first_lot, island, jumble, long_lot, single_aisle, spot, with_compact,
}
import ./screens {
  draft_after, onto_aisle, onto_long_lot, render, school, screen_after, screen_ink, warning_ink,
}

with Fs, Disk, FileInfo, FileControl = FakeDisk.new()

test "the cursor moves by the step, or by ten with Shift, as far as the drawing area goes" {
  expect screen_after(school(), "L\x1b[C2\x1b[1;2A1j")
    .contains(`East 55'0"  North 9'11"  Step 0'1"`)
  expect screen_after(school(), "H".repeat(21)).contains("past the edge")
}

test "zooming in leaves the far corners out" {
  expect not screen_after(school(), "++").contains("C3")
  expect screen_after(school(), "++---") == screen_after(school(), "")
}

test "a whole lot is drawn from the keyboard" {
  boundary = "b" + "LLLLhhhh\r" + "Kkk\r" + "HHHHllll\r" + "Jjj\r"
  expect draft_after(Drawing {}, "{boundary}kkkkkkle" + "haLLLLhhhh\r" + "HHHllllKjjd") == school()
}

test "a lot that's drawn behind a planting strip gets its accessible stalls" {
  screen =
    screen_after(Drawing {}, "bLLLLKkkkkbjjjjjjjjeaHHHH\rekkkkkkiLLllllkk\rljjiLlllllkk\rHHkkkd")
  expect screen.contains("2 accessible, needs 2") and not screen.contains("Short of")
}

test "two corners make a rectangle, and v adds another" {
  expect draft_after(Drawing {}, "bLLKb") == empty_lot(100, 50)
  expect draft_after(empty_lot(100, 50), "Ljv").corners[..3]
    == [spot(0, 0), spot(50, -5), spot(100, 0)]
}

test "a boundary that crosses itself can't be finished until a corner is taken back" {
  expect screen_after(Drawing {}, "bL\rHK\rLb").contains("without running into itself")
  expect draft_after(Drawing {}, "bL\rHK\rLb\x7fb").corners
    == [spot(0, 0), spot(50, 0), spot(50, 50)]
}

test "a corner that's moved across the boundary leaves no stalls, until that's undone" {
  var app = App(Project.new())
  expect render(edit app, first_lot).contains(" 43 stalls")
  expect render(edit app, "HHJjjjjjjv").contains("There's a corner here already.")
  expect render(edit app, "mLLLLLkkkkkk\r").contains(" 0 stalls")
  expect app.editor.draft().corners[0] == spot(250, 30)
  expect warning_ink(edit app, "").contains(ink("The boundary runs into itself."))
  expect render(edit app, "u").contains(" 43 stalls")
}

test "stalls fill in while an aisle is being drawn, and Esc takes it away" {
  expect screen_after(empty_lot(100, 60), "kkkkkkaL").contains(" 10 stalls")
  expect screen_after(empty_lot(100, 60), "kkkkkkaLL").contains(" 22 stalls")
  expect draft_after(empty_lot(100, 60), "kkkkkkaLL\x1b") == empty_lot(100, 60)
}

test "an aisle or an island needs a size" {
  expect screen_after(school(), "a\r").contains("other end")
  expect screen_after(school(), "il\r").contains("opposite corner first")
}

test "each thing that's drawn is one step to undo" {
  expect draft_after(school(), "tillkk\ruu") == school()
  expect draft_after(school(), "tillkk\ruuU") == draft_after(school(), "t")
}

test "the count follows an island as it moves, and says what the move has cost" {
  drawn = Drawing { ..single_aisle(90), islands: [island((18, 0), (27, 18))] }
  expect screen_after(drawn, "llllkkm2l").contains(" 18 stalls (-1)")
  expect screen_after(drawn, "llllkkmJ").contains(" 20 stalls (+1)")
  expect draft_after(drawn, "llllkkmll\r").islands == [island((28, 0), (37, 18))]
  expect draft_after(drawn, each("llllkkmll\x1b", "llllkkmll\ru")) == drawn
}

test "each side has its own angle, and an angle makes the aisle one-way" {
  screen = screen_after(single_aisle(180), "{onto_aisle}[[]]]")
  expect screen.contains(each("Left 60°: 15", "Right 45°: 11", `One-way, 18'0" wide`))
  expect not screen.contains("←")
  expect screen_after(single_aisle(180), "{onto_aisle}[o").contains("always one-way")
  expect draft_after(single_aisle(180), "{onto_aisle}o").aisles[0].is_one_way()
}

test "a one-way aisle's arrows all point the way that it was drawn" {
  (east, north, ahead, back) = each(
    (60, 0, "→", "←"),
    (60, 60, "↗", "↙"),
    (0, 60, "↑", "↓"),
    (-60, 60, "↖", "↘"),
    (-60, 0, "←", "→"),
    (-60, -60, "↙", "↗"),
    (0, -60, "↓", "↑"),
    (60, -60, "↘", "↖"),
  )
  two_way = aisle((80 - east, 80 - north), (80 + east, 80 + north))
  one_way = each(Aisle { ..two_way, is_always_one_way: true }, Aisle { ..two_way, right: :deg45 })
  screen = screen_after(Drawing { ..empty_lot(160, 160), aisles: [one_way] }, "")
  expect screen.contains(ahead) and not screen.contains(back)
  expect screen_after(Drawing { ..empty_lot(160, 160), aisles: [two_way] }, "").contains(back)
}

test "a side's count leaves out its side space" {
  expect screen_after(school(), onto_aisle).contains(each("Left 90°: 19", "Right 90°: 20"))
}

test "an aisle stays selected when it narrows away from the cursor" {
  expect draft_after(single_aisle(180), "{onto_aisle}[[[[]]]]]][[") == single_aisle(180)
}

test "reversing an aisle leaves each angle on the same ground" {
  expect draft_after(single_aisle(90), "{onto_aisle}[r").aisles
    == [aisle((90, 30), (0, 30), :deg90, :deg75)]
}

test "\{ and } switch a side between standard and compact, at any angle" {
  (key, side, words) = each(("\{", Side.left, "on the left"), ("}", Side.right, "on the right"))
  expect draft_after(long_lot(60), "{onto_long_lot}{key}") == with_compact(long_lot(60), side)
  expect draft_after(long_lot(60), "{onto_long_lot}{key}{each(key, "u")}") == long_lot(60)
  expect screen_after(long_lot(60), "{onto_long_lot}{key}[[]]").contains("Compact {words}")
  expect screen_after(long_lot(60), key).contains("Put the cursor on an aisle first.")
}

test "a compact side stays with its ground when its aisle is reversed" {
  parking = parking_of(Plan(draft_after(long_lot(58, aisle_at: 28), "{onto_long_lot}\{r")))
  compact = parking.spaces.filter(space => space.kind == :compact)
  expect compact.size == 25 and compact.all(stall => stall.outline.low.y == 0)
}

test "the map marks each compact stall, and no other" {
  (drawn, count) = each(
    (with_compact(long_lot(58, aisle_at: 28), :left), 25),
    (with_compact(long_lot(60), :right), 21),
    (long_lot(60), 0),
  )
  map_lines = screen_after(drawn, "").lines()[..21].map(line => unicode.first_graphemes(line, 57))
  expect map_lines.sum(line => line.count("c")) == count
}

test "Tab tells apart things that are at the same spot" {
  expect draft_after(school(), "{onto_aisle}\tx") == Drawing { ..school(), aisles: [] }
  expect draft_after(school(), "{onto_aisle}\t\t\t\tx") == Drawing { ..school(), entrances: [] }
  expect draft_after(school(), "\x1b[Zx") == Drawing { ..school(), entrances: [] }
}

test "a tree's clear ground grows and shrinks by the foot" {
  expect draft_after(school(), "llt>><").trees[0].radius == 60
  expect draft_after(school(), "llt<<<<<").trees[0].radius == 12
}

test "a tree keeps at least a foot clear, and asking for less isn't a step for undo" {
  var app = App(Project.new())
  expect render(edit app, "t").contains(`Keeps 4'0" clear`)
  expect render(edit app, "<<<").contains(`Keeps 1'0" clear`)
  expect render(edit app, "<").contains("A tree can't be that size.")
  expect render(edit app, "u").contains(`Keeps 2'0" clear`)
}

test "p shows the crew's sheet, and w writes it or says why not" {
  expect screen_after(school(), "p").contains("39 stalls: 37 standard and 2 accessible")
  expect screen_after(school(), "sFront\rpw").contains("The sheet is in sheet.txt.")
  expect Fs.files["sheet.txt"].starts_with("STRIPING SHEET: Front\n")
  Fs.free_bytes = 0
  expect screen_after(school(), "pw").contains("The sheet wasn't written")
}

test "a layout that's saved again under a second name is printed under that one" {
  expect screen_after(school(), "sOption 2\rsFinal\rp").contains("STRIPING SHEET: Final")
}

test "the sheet's warnings and the key to quit can be read on a small terminal" {
  expect screen_after(
    Drawing { ..single_aisle(90), door: spot(900, 900), trees: [Tree { at: spot(900, 900) }] },
    "p",
  ).contains("door.")
  expect screen_after(school(), "").contains("q quit")
}

test "80 columns show all of a layout's name and of its sheet" (seed: u16, repeats: u8) {
  name = "{"Maple School ".repeat(repeats / 16)}{seed}"
  var app = App(Project { draft: jumble(seed) })
  app.editor.save_layout(name)
  app.editor.messages.clear_for_key()
  expect screen_ink(render(edit app, "c")).contains(ink(name))
  expect screen_ink(render(edit app, "cp", (80, 500)))
    .contains(ink(crew_sheet(name, app.editor.history.plan.value)))
}

test "80 columns show every hint" {
  var app = App(Project { draft: school() })
  screen = render(edit app, each("", "b", "a", "i", "m"))
  expect hints(app.editor.task).split(',').all(hint => screen.contains(hint))
}

test "all of the help fits on a small terminal" {
  screen = screen_after(school(), "?")
  expect help_lines.all(line => screen.contains(line))
}

const every_key = "hjklHJKLhjklHJKL123+-baivetdmx[]\{}ro<>uUzzscpwyn?\t\t\r\r\r\x1b\x7f"

test "no keys crash it on any screen, and undo leads back to the start" (
  seed: u16,
  columns: u8,
  rows: u8,
) {
  var rng = random.new(seed), app = App(Project { draft: school() })
  var first_saved = Map<Name, Drawing>()
  for _ in 0..40 {
    key = Char(every_key[rng.below(every_key.size)])
    _ = render(edit app, "{key}", (columns / 4, rows / 16))
    for name, layout in app.editor.project().layouts { _ = first_saved.get_or_insert(name, layout) }
  }

  app.editor.cancel_task()
  while app.editor.history.undo() {}
  expect app.editor.draft() == school() and app.editor.project().layouts == first_saved
}
