// Helpers for the tests that type keys and read the screen, with no terminal and no file.
import unicode
import extra/term_ui as ui
import ./drawing { Drawing }
import ./helpers { ink }
import ./messages { pretend_to_save }
import ./project { Project }
import ./samples { single_aisle, spot }
import ./view { App }

// 39 stalls along one aisle, with an entrance and a door.
pub fn school() -> Drawing {
  Drawing { ..single_aisle(180), entrances: [spot(0, 30)], door: spot(50, 70) }
}

// These keys move the cursor from its start onto the aisle of `school` or of a `long_lot`.
pub const onto_aisle = "Lkkkk"
pub const onto_long_lot = "Lkkkkk"

pub const up = "\x1b[A"
pub const down = "\x1b[B"

// Types the keys, and returns the screen that they lead to.
pub fn render(edit app: App, keys: Str, size: (Int, Int) = (80, 24)) -> Text {
  var session = ui.Session.new(size)
  session.send_keys(keys, uses_alt: false)
  frame = session.render((edit provider) => with ui.View = edit provider {
    view.show(edit app, "sheet.txt")
    pretend_to_save(edit app.editor.messages)
  })

  frame.text()
}

pub fn screen_after(drawn: Drawing, keys: Str) -> Text {
  var app = App(Project { draft: drawn })
  render(edit app, keys)
}

pub fn draft_after(drawn: Drawing, keys: Str) -> Drawing {
  var app = App(Project { draft: drawn })
  _ = render(edit app, keys)
  app.editor.draft()
}

// The lines of a screen, with single spaces between their words.
pub fn squeezed(screen: Text) -> List<Text> {
  screen.lines().map(line => line.words().list().join(" "))
}

pub fn has_line(screen: Text, words: Str) -> Bool {
  squeezed(screen).any(line => line.contains(words))
}

// Like `ink`, but it leaves out the borders too.
pub fn screen_ink(screen: Str) -> Text { ink(screen.replace("│", " ").replace("┃", " ")) }

// The ink of the map's sidebar, or of the screen that the key leads to.
pub fn warning_ink(edit app: App, key: Str) -> Text {
  lines = render(edit app, key).lines()
  screen_ink(
    lines
      .map(line => if app.screen is :map | :sizing(_) {
        line[unicode.first_graphemes(line, 58).size..]
      } else {
        line
      })
      .join(" ")
  )
}
