// Every screen gives the same counts, and the warnings that go with them.
import ./drawing { Tree }
import ./helpers { ink, parking_of }
import ./project { Project }
import ./samples { beside_school, jumble, long_lot, single_aisle, spot, varied, with_compact }
import ./screens { has_line, onto_aisle, onto_long_lot, render, school, screen_after, warning_ink }
import ./view { App }

test "the screen shows the lot, its counts and its problems" {
  expect screen_after(school(), "")
    .contains(each(" 39 stalls", "2 accessible, needs 2", "A1", "C4", "&"))
  expect screen_after(single_aisle(90), "").contains("Short of 1 accessible")
}

test "the map, the comparison and the sheet all give the number of stalls that are painted" (
  seed: u16,
) {
  drawn = if each(false, true) { varied(jumble(seed), seed) } else { jumble(seed) }
  var app = App(Project { draft: drawn })
  spaces = parking_of(app.editor.history.plan.value).spaces
  standard = spaces.count(space => space.kind == :standard)
  accessible = spaces.count(space => space.kind == :accessible)
  compact = spaces.count(space => space.kind == :compact)
  total = standard + compact + accessible

  on_map = render(edit app, "sMine\r")
  expect on_map.contains(" {total} stall") and on_map.contains("{standard} standard")
  expect on_map.contains("{accessible} accessible, needs")
  expect compact == 0 or on_map.contains("{compact} compact")
  expect render(edit app, "c").words().list().join(" ").contains("│Mine {total} {accessible} ")
  others = if compact > 0 { ", {compact} compact" } else { "" }
  expect render(edit app, "cp").contains(
    "{total.with_noun("stall", "stalls")}: {standard} standard{others} and {accessible} accessible"
  )
}

test "the sidebar and the sheet count compact stalls, if there are any" {
  var app = App(Project { draft: long_lot(58, aisle_at: 28) })
  expect not has_line(render(edit app, onto_long_lot), "0 compact")
  expect render(edit app, "\{").contains(each(" 46 stalls (+25)", "19 standard", "25 compact"))
  expect render(edit app, "p").contains("46 stalls: 19 standard, 25 compact and 2 accessible")
}

test "each screen that gives the drawing's count gives its problems too" (seed: u16) {
  drawn = if each(false, true) { varied(jumble(seed), seed) } else { jumble(seed) }
  var app = App(Project { draft: drawn })
  shown = warning_ink(edit app, each("", "c", "p", "z"))
  expect app.editor.history.plan.problems.all(problem => shown.contains(ink(problem)))
}

test "80 columns show all of the warning about a blocked door, and the one after it" {
  var drawn = beside_school(spot(100, 90))
  drawn.entrances = [spot(100, 0)]
  drawn.trees = [Tree { at: spot(100, 10), radius: 5 * 12 }]
  var app = App(Project { draft: drawn })
  shown = warning_ink(edit app, each("", onto_aisle, "c", "sOak\rc", "p"))
  expect shown.contains(
    ink("a tree or an island blocks the door. Move the door out to clear ground.")
  )
  expect shown.contains(ink("No way in or no way out")) and shown.contains(ink("on aisle 1."))
}

test "every screen with a count warns of too many compact stalls, until the share allows them" {
  var app = App(Project { draft: long_lot(58, aisle_at: 28) })
  shown = warning_ink(edit app, "{onto_long_lot}\{{each("", "c", "p", "z")}")
  expect shown.contains(ink("Too many compact stalls: 25 of 46, and 25% allows 11."))
  app.screen = :map
  expect warning_ink(edit app, "z{"j".repeat(11)}{"l".repeat(29)}").contains(ink("54% allows 24."))
  expect not render(edit app, "l").contains("Too many")
}

test "80 columns show three warnings at once, beside a compact aisle" {
  var drawn = with_compact(beside_school(spot(100, 90)), :left)
  drawn.entrances = [spot(100, 0)]
  drawn.trees = [Tree { at: spot(100, 10), radius: 5 * 12 }]
  var app = App(Project { draft: drawn })
  shown = warning_ink(edit app, each("", onto_aisle, "c", "sOak\rc", "p", "z"))
  problems = app.editor.history.plan.problems
  expect problems.size == 3 and problems.all(problem => shown.contains(ink(problem)))
}
