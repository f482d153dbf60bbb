// The screens about saved layouts. Each `show` returns true when it's done.
import unicode
import extra/term_ui as ui
import extra/tui { Style }
import ./comparison { Column, Entry }
import ./editor { Editor }
import ./history { Step }
import ./project { Name }
import ./widgets { heading, hint_lines, is_typed, warning }

pub data SaveDialog { typed: Text = "" }

pub fn SaveDialog.show(edit self, edit editor: Editor) -> Bool {
  var is_done = false
  ui.dialog("save", "Save this layout as", () => {
    is_submitted = ui.text_input("name", edit @typed, placeholder: "a name")
    name = Name.of(copy unicode.trim(@typed))
    if name is some(taken) and editor.project().layouts.has(taken) {
      ui.label("Enter replaces the layout with that name.", style: warning)
    } else {
      ui.label("Enter saves, and Esc cancels.")
    }

    if is_submitted and name is some(chosen) {
      editor.save_layout(chosen)
      is_done = true
    }

    if ui.is_pressed(:escape) { is_done = true }
  })

  is_done
}

// Asks before an undo or a redo that would lose a saved layout.
pub data LossDialog { step: Step, name: Name }

pub fn LossDialog.show(self, edit editor: Editor) -> Bool {
  var is_confirmed = false, is_declined = false
  ui.dialog("loss", "Lose a saved layout?", () => {
    ui.text("This {@step.name} would take away what's saved as:\n{@name}")
    hint_lines("y {@step.name} anyway,n keep it")
    is_confirmed = is_typed('y')
    is_declined = is_typed('n') or ui.is_pressed(:escape)
  })

  if is_confirmed { editor.retrace(@step) }
  is_confirmed or is_declined
}

pub data Comparison { entries: List<Entry>, selected: Size = 0, is_confirming: Bool = false }

pub fn Comparison.show(edit self, edit editor: Editor) -> Bool {
  ui.panel("Saved layouts", height: :fill, () => {
    if @entries.is_empty() {
      ui.text("None yet. Press s on the map to save one.")
    } else {
      @show_table()
    }
  })

  // The table may have cut its name short.
  if @entries.get(@selected) is some(chosen) {
    ui.text(chosen.name, style: heading)
    if chosen.compact_warning() is some(problem) { ui.text(problem, style: warning) }
  }

  ui.label(
    "The drawing on the map has {editor.history.plan.counts.total().with_noun("stall", "stalls")}."
  )
  for problem in editor.history.plan.problems { ui.text(problem, style: warning) }
  ui.label(editor.notice, style: warning)
  hint_lines("Up/Down choose,Enter open,x delete,Esc back to the map")
  if ui.is_pressed(:escape) or is_typed('c') or is_typed('q') { return true }

  name = (@entries.get(@selected) else return false).name
  if is_typed('x') {
    editor.delete_layout(name)
    _ = @entries.remove(@selected)
  }

  if ui.is_pressed(:enter) {
    @is_confirming = editor.project().draft_name() is none
    if not @is_confirming {
      editor.open_layout(name)
      return true
    }
  }

  @is_confirming and @confirm_opening(edit editor, name)
}

fn Comparison.show_table(edit self) {
  columns = Column.all.map(column => ui.TableColumn {
    title: column.title,
    width: if column is :layout { :fill } else { :fixed(@width_of(column)) },
    align: if column.is_number { :right } else { :left },
  })

  @selected = ui.table_list("layouts", columns, @entries.size, @selected, (row, column) => {
    counts = @entries[row].counts
    is_flawed = counts.cut_off > 0
      or counts.accessible < counts.accessible_needed()
      or @entries[row].compact_warning() is not none
    style = if is_flawed { warning } else { Style {} }
    ui.label(@entries[row].cell(Column.all[column]), style: style, align: columns[column].align)
  })
}

// The names get all the room that the other columns can spare.
fn Comparison.width_of(self, column: Column) -> Size {
  max(column.title.size, @entries.map(entry => entry.cell(column).size).max() else 0)
}

fn Comparison.confirm_opening(edit self, edit editor: Editor, name: Name) -> Bool {
  var is_opened = false
  ui.dialog("open", "Replace the drawing on the map?", () => {
    ui.text("It isn't saved as a layout.")
    hint_lines("y replace it,n keep it")
    is_opened = is_typed('y')
    if is_typed('n') or ui.is_pressed(:escape) { @is_confirming = false }
  })

  if is_opened { editor.open_layout(name) }
  is_opened
}
