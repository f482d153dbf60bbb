import ./drawing { Drawing }
import ./samples { single_aisle, spot }

fn render(edit app: App, keys: Str, size: (Int, Int) = (80, 24)) -> Text {
  var session = ui.Session.new(size)
  session.send_keys(keys, uses_alt: false)
  session.render((edit provider) => with ui.View = edit provider { show(edit app) }).text()
}

fn screen_after(drawn: Drawing, keys: Str) -> Text {
  var app = App(Project { draft: drawn })
  render(edit app, keys)
}

fn school() -> Drawing {
  Drawing { ..single_aisle(180), entrances: [spot(0, 30)], door: spot(50, 70) }
}

test "the screen shows the lot, its counts and its problems" {
  expect screen_after(school(), "")
    .contains(each(" 39 stalls", "2 accessible, needs 2", "A1", "C4", "&"))
  expect screen_after(single_aisle(90), "").contains("Short of 1 accessible")
}

test "the cursor moves by the step, or by ten with Shift, as far as the drawing area goes" {
  expect screen_after(school(), "L\x1b[C2\x1b[1;2A1j")
    .contains(`East 55'0"  North 9'11"  Step 0'1"`)
  expect screen_after(school(), "H".repeat(21)).contains("past the edge")
}

test "zooming in leaves the far corners out" {
  expect not screen_after(school(), "++").contains("C3")
  expect screen_after(school(), "++---") == screen_after(school(), "")
}
