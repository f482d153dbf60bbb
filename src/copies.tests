// Copying a saved layout to the drawing's sizes, from the keyboard.
import json
import random
import ./drawing { Drawing, Tree }
import ./helpers { ink }
import ./project { Project }
import ./samples {
  aisle, empty_lot, island, long_lot, maple_school, single_aisle, spot, varied, with_compact,
}
import ./screens { down, has_line, render, school, screen_after, screen_ink, squeezed, up }
import ./sizes { Sizes }
import ./view { App }

fn maple_app() -> App {
  App(json.try_decode<Project>(maple_school) else panic("it's a project"))
}

// Sets the standard width to 8'6", and copies Mixed.
const resize_mixed = "zhhhhhhzcz"

// The name and the count of each layout in the comparison, from the top.
fn listed(app: App) -> List<Text> {
  :comparing(layouts) = app.screen else panic("the comparison isn't open")
  layouts.entries.map(entry => "{entry.name} {entry.counts.total()}")
}

// The chosen layout's name is just below the table.
fn chosen_on(screen: Text) -> Text {
  lines = squeezed(screen)
  lines[
    (lines.find_where(line => line.starts_with("╰") or line.starts_with("└"))
        else panic("no table"))
      + 1
  ]
}

// Keys in the sizes from the map, a step at a time. A standard stall may have to wait for a compact
// one to shrink, so it goes down the list twice.
fn enter_by_hand(edit app: App, wanted: Sizes) {
  for _ in 0..2 {
    var keys = "z"
    for setting in sizes.Setting.all {
      change = (wanted.get(setting) - app.editor.draft().sizes.get(setting)) / setting.step
      keys.add("{(if change < 0 { "h" } else { "l" }).repeat(change.abs())}j")
    }

    _ = render(edit app, "{keys}z")
  }
}

// Small, since it's laid out again at every step of every size.
fn cluttered_lot() -> Drawing {
  Drawing {
    ..empty_lot(60, 70),
    entrances: [spot(0, 35)],
    door: spot(50, 80),
    trees: [Tree { at: spot(58, 2) }],
    islands: [island((0, 65), (5, 70))],
    aisles: [aisle((0, 35), (60, 35), :deg90, :deg60)],
  }
}

test "z saves a copy with the drawing's sizes, which takes its place and is chosen" {
  var app = maple_app()
  expect render(edit app, "zhhhhhhz").contains(" 58 stalls")
  drawn = copy app.editor.draft()

  screen = render(edit app, "cz")
  expect screen.contains("Saved Mixed resized: 62 stalls, where Mixed has 58.")
  expect squeezed(screen)[2..4] == [
    `│Mixed resized 62 3 3 0 45/90 0 8'6" by 18'0" │`,
    `│Mixed 58 3 3 0 45/90 0 9'0" by 18'0" │`,
  ]
  expect chosen_on(screen) == "Mixed resized"
  expect screen.contains("The drawing on the map has 58 stalls.") and app.editor.draft() == drawn
  expect drawn.aisles.any(each => each.right == :deg60)
}

test "every layout can be copied, and the drawing goes by the copy that it's the same as" {
  var app = maple_app()
  expect chosen_on(render(edit app, "{resize_mixed}{down}{down}z")) == "Sixty resized"
  expect chosen_on(render(edit app, "{down}{down}z")) == "Square resized"
  expect listed(app) == [
    "Mixed resized 62", "Mixed 58", "Sixty resized 58", "Square resized 57", "Sixty 55",
    "Square 54",
  ]
  expect render(edit app, "\x1b").lines()[0].ends_with(" Sixty resized")
}

test "nothing in a copy is moved to suit its sizes" {
  var app = maple_app()
  screen = render(edit app, "zj{"l".repeat(12)}zc{down}{down}z")
  expect screen.contains("Saved Square resized: 19 stalls, where Square has 54.")
  expect listed(app).last() == "Square resized 19" and chosen_on(screen) == "Square resized"

  expect render(edit app, "\ry").contains(" 19 stalls")
  aisles = app.editor.draft().aisles
  expect aisles.size == 3 and aisles == app.editor.project().layouts["Square"].aisles
}

test "there's no copy of a layout that has the drawing's sizes, or of none" {
  var app = maple_app()
  expect render(edit app, "cz").contains("Mixed already has these sizes.")
  expect listed(app).size == 3 and app.editor.project() == maple_app().editor.project()
  expect screen_after(Drawing {}, "cz") == screen_after(Drawing {}, "c")
}

test "a copy has its own share of compact stalls, and the aisle that the drawing has lost" {
  var app = App(Project.new())
  lot = "bLLLLK2kkkkkkkkbJJJeaHHHHHHHHHHHHHHHHHHHH\re3LLKdJ\{"
  _ = render(edit app, "{lot}sTight\r")
  expect app.editor.draft() == with_compact(long_lot(58, aisle_at: 28), :left)

  screen = render(edit app, "z{"j".repeat(11)}{"l".repeat(30)}zxcz")
  expect screen.contains("Saved Tight resized: 46 stalls, where Tight has 46.")
  expect has_line(screen, "│Tight resized 46 2 2 0 90 25 ") and not screen.contains("Too many")
  expect render(edit app, up).contains("Too many compact stalls: 25 of 46, and 25% allows 11.")
  expect app.editor.draft().aisles.is_empty()
}

test "a copy asks before it replaces a different layout, and that's a step for undo" {
  var app = maple_app()
  _ = render(edit app, "{resize_mixed}czhzc{down}")
  before = copy app.editor.project()
  expect render(edit app, "z").contains(each("Replace a saved layout?", "│ Mixed resized "))
  expect chosen_on(render(edit app, "xz\r{down}{each("n", "\x1b")}")) == "Mixed"
  expect app.editor.project() == before

  screen = render(edit app, "zy")
  expect screen.contains("Saved Mixed resized: ") and chosen_on(screen) == "Mixed resized"
  expect listed(app).size == 4 and has_line(screen, `8'5" by 18'0"`)
  expect not has_line(screen, `8'6" by 18'0"`) and app.editor.draft() == before.draft

  expect render(edit app, "cu").contains("Lose a saved layout?")
  _ = render(edit app, "y")
  expect app.editor.project() == before
}

test "the same copy is made again without a question" {
  var app = maple_app()
  first = render(edit app, resize_mixed)
  expect render(edit app, "{down}z") == first
}

test "a copy that differs from the drawing leaves the drawing its name" {
  var app = App(Project { draft: single_aisle(18) })
  expect render(edit app, "sOak\rtzhzsFinal\rsElm\rc{down}\rcz").contains("Saved Oak resized")
  expect render(edit app, "c").lines()[0].ends_with(" Final")
}

test "a copy is what opening the layout and entering the sizes by hand gives" {
  seed = each(0..4)
  var work = Project { draft: varied(school(), u16(seed)) }
  work.save_layout("Oak", varied(cluttered_lot(), u16(seed + 100)))
  var by_key = App(work), by_hand = App(work)
  _ = render(edit by_key, "cz\ry")
  _ = render(edit by_hand, "c\ry")
  enter_by_hand(edit by_hand, work.draft.sizes)

  expect by_key.editor.project().draft_name() == "Oak resized"
  expect by_key.editor.draft() == by_hand.editor.draft()
  expect by_key.editor.history.plan == by_hand.editor.history.plan
  expect by_hand.editor.history.plan.counts.accessible > 0
}

test "any one of the twelve sizes is enough for a copy" {
  row = each(0..12)
  expect screen_after(single_aisle(18), "sOak\rz{"j".repeat(row)}lzcz")
    .contains("Saved Oak resized")
}

test "a copy is opened, printed, deleted and copied like any other layout" {
  var app = maple_app()
  expect render(edit app, "{resize_mixed}\ryp").contains("STRIPING SHEET: Mixed resized")
  expect render(edit app, "qzhzcz").contains("Saved Mixed resized resized: ")
  expect render(edit app, "x").contains("Deleted Mixed resized resized.") and listed(app).size == 4
  expect chosen_on(render(edit app, "cuc{down}")) == "Mixed resized resized"
}

test "copies make no difference to what undo and redo do to the drawing" (seed: u16) {
  var rng = random.new(seed), plain = App(Project { draft: single_aisle(18) })
  for at in 0..20 { plain.editor.save_layout("Trial {at}") }
  var copying = copy plain, saved = copy plain.editor.project().layouts
  for at in 0..20 {
    if rng.below(3) == 0 {
      _ = render(edit copying, "c")
      row = listed(copying).find("Trial {at} 4") else panic("it was saved")
      _ = render(edit copying, "{down.repeat(row)}zc")
      town = plain.editor.draft().sizes
      if town != Sizes {} {
        saved["Trial {at} resized"] = Drawing { ..single_aisle(18), sizes: town }
      }
    }

    keys = ["lt", "zlz", "u", "U"][rng.below(4)]
    _ = (render(edit plain, keys), render(edit copying, keys))
    expect copying.screen is :map and copying.editor.draft() == plain.editor.draft()
    expect copying.editor.project().layouts == saved
  }
}

test "a copy at the end of a long list is in view, and so is all of its message" {
  name = "Maple Elementary front lot, option 1"
  var work = Project { draft: Drawing { sizes: Sizes { standard_length: 240 } } }
  work.save_layout(name, long_lot(60))
  for at in 0..30 { work.save_layout("Trial {at}", single_aisle(18)) }
  var app = App(work)
  screen = render(edit app, "cz")
  expect screen_ink(screen).contains(ink("Saved {name} resized: 0 stalls, where {name} has 43."))
  expect has_line(screen, `0 0 0 0 90 0 9'0" by 20'0"`)
}

test "the comparison's hints and the help give the key for a copy" {
  expect screen_after(school(), "c")
    .contains(each("z copy to the drawing's sizes", "Esc back to the map"))
  expect screen_after(school(), "?").contains("c then z  copy the chosen layout")
}
