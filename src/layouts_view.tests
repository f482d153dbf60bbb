import ./project { Project }
import ./samples { aisle, long_lot }
import ./screens {
  draft_after, has_line, onto_aisle, onto_long_lot, render, school, screen_after, squeezed,
}
import ./sizes { Sizes }
import ./view { App }

const two_layouts = "{onto_aisle}[[sSixty\r[[[[sSquare\r[["

test "saved layouts are listed by their counts" {
  expect squeezed(screen_after(school(), "{two_layouts}c"))[1..4] == [
    "│Layout Stalls Accessible Needed Cut off Angles Compact Standard size │",
    `│Square 39 2 2 0 90 0 9'0" by 18'0" │`,
    // The slanted row is too deep to fit, and the aisle has no exit.
    `│Sixty 19 1 1 17 60/90 0 9'0" by 18'0" │`,
  ]
}

test "the comparison warns of a saved layout's compact stalls, by that layout's own share" {
  var app = App(Project { draft: long_lot(58, aisle_at: 28) })
  screen = render(edit app, "{onto_long_lot}\{sTight\ruz{"j".repeat(11)}{"l".repeat(30)}zc")
  expect has_line(screen, `│Tight 46 2 2 0 90 25 9'0" by 18'0"`)
  expect screen.contains("Too many compact stalls: 25 of 46, and 25% allows 11.")
}

test "80 columns show all of the widest figures in the comparison" {
  var drawn = long_lot(60, sizes: Sizes { standard_width: 120, standard_length: 240 })
  drawn.aisles.extend([
    aisle((0, 90), (9, 90), :deg30, :deg45),
    aisle((0, 150), (9, 150), :deg60, :deg75),
  ])
  expect has_line(
    screen_after(drawn, "sWidest\rc"),
    `│Widest 0 0 0 0 30/45/60/75/90 0 10'0" by 20'0"`,
  )
}

test "the comparison says so if cars can't reach the stalls of the drawing on the map" {
  expect screen_after(school(), "sSquare\r{onto_aisle}kktc").contains("No way in or no way out")
}

test "two layouts whose long names start alike can be told apart" {
  keys = "sMaple Elementary front lot, option 1\rtsMaple Elementary front lot, option 2\rc"
  expect screen_after(school(), keys).contains("option 1")
  expect screen_after(school(), "{keys}\x1b[B").contains("option 2")
}

test "a saved layout comes back as it was, whatever was drawn since" {
  expect draft_after(school(), "{two_layouts}c\r") == school()
  expect draft_after(school(), "{two_layouts}tc\ry") == school()
}

test "opening a layout asks before it replaces a drawing that isn't saved" {
  expect screen_after(school(), "{two_layouts}tc\r").contains("It isn't saved")
  expect draft_after(school(), "{two_layouts}tc\rnc").trees.size == 1
}

test "saving warns of a name that's taken, and needs one that isn't blank" {
  expect screen_after(school(), "{two_layouts}s Square ").contains("replaces the layout")
  expect screen_after(school(), "s \r").contains("Save this layout as")
}

test "deleting a layout leaves the others, and the drawing" {
  var app = App(Project { draft: school() })
  _ = render(edit app, "{two_layouts}sSquare 2\rcx")
  expect app.editor.project().layouts.keys() == ["Sixty", "Square 2"]
  expect app.editor.draft() == draft_after(school(), two_layouts)
}

test "deleting a layout can be undone" {
  expect screen_after(school(), "{two_layouts}cxxx").contains("None yet")
  expect screen_after(school(), "{two_layouts}cxcuc").contains("Square")
}
