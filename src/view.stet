// The main screen, and what each key does there.
import extra/term_ui as ui
import extra/tui { Key, Style }
import ./editor { Editor }
import ./map { Zoom }
import ./project { Project }
import ./standards { foot }
import ./tape { feet_and_inches }

const heading = Style { bold: true }
const warning = Style { color: :yellow }

pub data App { editor: Editor, zoom: Zoom = 0 }

pub fn App.new(take opened: Project) -> App { App { editor: Editor(opened) } }

table Direction | arrow: Key | letter: Char | capital: Char | east: Int | north: Int {
  to_west       | :left      | 'h'          | 'H'           | -1        | 0
  to_south      | :down      | 'j'          | 'J'           | 0         | -1
  to_north      | :up        | 'k'          | 'K'           | 0         | 1
  to_east       | :right     | 'l'          | 'L'           | 1         | 0
}

const steps: List<(Char, Int)> = [('1', 1), ('2', foot), ('3', 5 * foot)]
const steps_per_leap = 10

pub fn show(edit app: App) {
  // A notice lasts until the next key.
  ui.intercept_keys(_ => {
    app.editor.notice.clear()
    false
  })

  ui.row(height: :fill, gap: 1, () => {
    ui.canvas((edit frame) => map.draw(edit frame, app.editor, app.zoom))
    ui.column(width: :fixed(22), gap: 1, () => sidebar(app.editor))
  })

  status_line(app.editor)

  cursor_keys(edit app.editor)
  if is_typed('+') or is_typed('=') { app.zoom = Zoom.of(app.zoom + 1) else app.zoom }
  if is_typed('-') { app.zoom = Zoom.of(app.zoom - 1) else app.zoom }
  if is_typed('q') { ui.quit() }
}

fn is_typed(char: Char) -> Bool { ui.is_pressed(:char(char)) }

fn cursor_keys(edit editor: Editor) {
  for way in Direction.all {
    if ui.is_pressed(way.arrow) or is_typed(way.letter) { editor.move_cursor(way.east, way.north) }
    if ui.is_pressed(way.arrow, mods: :shift) or is_typed(way.capital) {
      editor.move_cursor(way.east * steps_per_leap, way.north * steps_per_leap)
    }
  }

  for (digit, inches) in steps {
    if is_typed(digit) { editor.step = inches }
  }
}

fn sidebar(editor: Editor) {
  counts = editor.history.plan.counts
  ui.column(() => {
    ui.label(editor.project().draft_title())
    ui.label(" {counts.total().with_noun("stall", "stalls")}", style: Style {
      bold: true,
      reverse: true,
    })

    ui.label("{counts.standard} standard")
    ui.text("{counts.accessible} accessible, needs {counts.accessible_needed()}")
  })

  ui.column(() => {
    for problem in editor.history.plan.problems { ui.text(problem, style: warning) }
  })
}

fn status_line(editor: Editor) {
  if not editor.notice.is_empty() { return ui.text(editor.notice, style: warning) }
  (x, y) = (feet_and_inches(editor.cursor.x), feet_and_inches(editor.cursor.y))
  ui.label("East {x}  North {y}  Step {feet_and_inches(editor.step)}", style: heading)
}
