// The main screen, and what each key does there.
import extra/term_ui as ui
import extra/tui { Key, Style }
import ./comparison
import ./editor { Editor, Task }
import ./geometry
import ./history { Step }
import ./layouts_view { Comparison, LossDialog, SaveDialog }
import ./map { Zoom }
import ./project { Project }
import ./sheet { crew_sheet }
import ./sidebar
import ./sizes_view { SizesScreen }
import ./standards { foot }
import ./tape { feet_and_inches }
import ./widgets { heading, hint_lines, is_typed, warning }

pub type Screen =
  | map
  | saving(SaveDialog)
  | losing(LossDialog)
  | comparing(Comparison)
  | sizing(SizesScreen)
  | sheet(Frozen<List<Text>>)
  | help

pub data App { editor: Editor, screen: Screen = :map, zoom: Zoom = 0 }

pub fn App.new(take opened: Project) -> App { App { editor: Editor(opened) } }

table Direction | arrow: Key | letter: Char | capital: Char | east: Int | north: Int {
  to_west       | :left      | 'h'          | 'H'           | -1        | 0
  to_south      | :down      | 'j'          | 'J'           | 0         | -1
  to_north      | :up        | 'k'          | 'K'           | 0         | 1
  to_east       | :right     | 'l'          | 'L'           | 1         | 0
}

const help_text: Str = embed "help.txt"
const help_lines: List<Text> = help_text.lines().map(line => "{line}")

const steps: List<(Char, Int)> = [('1', 1), ('2', foot), ('3', 5 * foot)]
const steps_per_leap = 10

pub fn show(edit app: App, sheet_path: Path) {
  ui.intercept_keys(_ => {
    app.editor.messages.clear_for_key()
    false
  })

  if app.editor.messages.save_failure is some(reason) {
    ui.text("NOT SAVED: {reason}", style: Style { color: :red, bold: true })
  }

  if app.screen is :map | :saving(_) | :losing(_) { map_screen(app) }
  if app.screen is :map { return map_keys(edit app) }

  is_done = match edit app.screen {
    :map => false
    :saving(dialog) => dialog.show(edit app.editor)
    :losing(dialog) => dialog.show(edit app.editor)
    :comparing(layouts) => layouts.show(edit app.editor)
    :sizing(list) => list.show(edit app.editor)
    :sheet(lines) => sheet_screen(edit app.editor, lines.value, sheet_path)
    :help => widgets.page("Keys", help_lines, "Up/Down scroll")
  }

  if is_done { app.screen = :map }
  if app.screen is :sizing(_) { undo_keys(edit app) }
}

fn map_screen(app: App) {
  ui.row(height: :fill, gap: 1, () => {
    ui.canvas((edit frame) => map.draw(edit frame, app.editor, app.zoom))
    sidebar.show(app.editor)
  })

  status_line(app.editor)
  hint_lines(hints(app.editor.task))
}

fn map_keys(edit app: App) {
  cursor_keys(edit app.editor)
  if is_typed('+') or is_typed('=') { app.zoom = Zoom.of(app.zoom + 1) else app.zoom }
  if is_typed('-') { app.zoom = Zoom.of(app.zoom - 1) else app.zoom }
  if app.editor.task is not none { return task_keys(edit app.editor) }

  drawing_keys(edit app.editor)
  changing_keys(edit app.editor)
  undo_keys(edit app)
  if is_typed('z') { app.screen = :sizing(SizesScreen {}) }
  if is_typed('s') { app.screen = :saving(SaveDialog {}) }
  if is_typed('c') {
    app.screen = :comparing(Comparison { entries: comparison.compare(app.editor.project()) })
  }

  if is_typed('p') {
    text = crew_sheet(app.editor.project().draft_title(), app.editor.history.plan.value)
    app.screen = :sheet(Frozen.of(text.lines().map(line => "{line}")))
  }

  if is_typed('?') { app.screen = :help }
  if is_typed('q') { ui.quit() }
}

fn undo_keys(edit app: App) {
  if is_typed('u') { retrace_or_ask(edit app, :undo) }
  if is_typed('U') { retrace_or_ask(edit app, :redo) }
}

fn retrace_or_ask(edit app: App, step: Step) {
  name = app.editor.history.layout_lost_by(step) else return app.editor.retrace(step)
  app.screen = :losing(LossDialog { step, name })
}

fn sheet_screen(edit editor: Editor, lines: [Text], path: Path) -> Bool {
  is_closed =
    widgets.page("Tape measurements", lines, "Up/Down scroll,w write it to a file for printing")
  if not is_typed('w') { return is_closed }
  editor.say("The sheet is in {path.display()}.")
  sheet.save(path, "{lines.join("\n")}\n") catch e { editor.say("The sheet wasn't written: {e}") }
  true
}

table hints(task: Task?) -> Str {
  none               => "b boundary,e entrance,d door,t tree,i island,a aisle,[] angles,\{} compact,m move,x remove,u undo,z sizes,s save,c compare,p print,? help,q quit"
  some(:boundary(_)) => "Arrows go to the next corner,Enter fix it,b finish here,Backspace take one back,Esc cancel"
  some(:aisle(_))    => "Arrows go the way that cars will,Enter finish,Esc cancel"
  some(:island(_))   => "Arrows go to the opposite corner,Enter finish,Esc cancel"
  some(:move(_, _))  => "Arrows move it,1/2/3 step size,Enter put it down,Esc put it back"
}

// The key that starts a task finishes it too.
table key_of(task: Task) -> Char {
  :boundary(_) => 'b'
  :aisle(_)    => 'a'
  :island(_)   => 'i'
  :move(_, _)  => 'm'
}

fn task_keys(edit editor: Editor) {
  if editor.task is some(task) and is_typed(key_of(task)) { editor.finish_task() }
  if ui.is_pressed(:enter) or is_typed(' ') { editor.confirm() }
  if ui.is_pressed(:backspace) { editor.take_back_corner() }
  if ui.is_pressed(:escape) or is_typed('q') { editor.cancel_task() }
}

fn drawing_keys(edit editor: Editor) {
  if is_typed('b') { editor.start_boundary() }
  if is_typed('a') { editor.start_aisle() }
  if is_typed('i') { editor.start_island() }
  if is_typed('v') { editor.add_corner() }
  if is_typed('e') { editor.add_entrance() }
  if is_typed('t') { editor.add_tree() }
  if is_typed('d') { editor.set_door() }
}

fn changing_keys(edit editor: Editor) {
  if ui.is_pressed(:tab) { editor.select_next(1) }
  if ui.is_pressed(:tab, mods: :shift) { editor.select_next(-1) }
  if is_typed('m') { editor.start_move() }
  if is_typed('x') or ui.is_pressed(:delete) { editor.remove() }
  if is_typed('[') { editor.cycle_angle(:left) }
  if is_typed(']') { editor.cycle_angle(:right) }
  if is_typed('{') { editor.toggle_compact(:left) }
  if is_typed('}') { editor.toggle_compact(:right) }
  if is_typed('r') { editor.reverse_aisle() }
  if is_typed('o') { editor.toggle_one_way() }
  if is_typed('<') { editor.grow_tree(-1) }
  if is_typed('>') { editor.grow_tree(1) }
}

fn cursor_keys(edit editor: Editor) {
  for way in Direction.all {
    if ui.is_pressed(way.arrow) or is_typed(way.letter) { editor.move_cursor(way.east, way.north) }
    if ui.is_pressed(way.arrow, mods: :shift) or is_typed(way.capital) {
      editor.move_cursor(way.east * steps_per_leap, way.north * steps_per_leap)
    }
  }

  for (digit, inches) in steps {
    if is_typed(digit) { editor.step = inches }
  }
}

fn status_line(editor: Editor) {
  notice = editor.messages.notice
  if not notice.is_empty() { return ui.text(notice, style: warning) }
  (x, y) = (feet_and_inches(editor.cursor.x), feet_and_inches(editor.cursor.y))
  var status = "East {x}  North {y}  Step {feet_and_inches(editor.step)}"
  if editor.task is some(task) {
    inches = geometry.nearest_int(task.anchor().point().inches_to(editor.cursor.point()))
    status.add("  Distance {feet_and_inches(inches)}")
  }

  ui.label(status, style: heading)
}
