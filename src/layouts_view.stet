// The screens about saved layouts. Each `show` returns true when it's done.
import unicode
import extra/term_ui as ui
import extra/tui { Style }
import ./comparison { Column, Entry }
import ./editor { Editor }
import ./history { Step }
import ./project { Name, resized_name }
import ./widgets { ask, heading, hint_lines, is_typed, warning }

pub data SaveDialog { typed: Text = "" }

pub fn SaveDialog.show(edit self, edit editor: Editor) -> Bool {
  var is_done = false
  ui.dialog("save", "Save this layout as", () => {
    is_submitted = ui.text_input("name", edit @typed, placeholder: "a name")
    name = Name.of(copy unicode.trim(@typed))
    if name is some(taken) and editor.project().layouts.has(taken) {
      ui.label("Enter replaces the layout with that name.", style: warning)
    } else {
      ui.label("Enter saves, and Esc cancels.")
    }

    if is_submitted and name is some(chosen) {
      editor.save_layout(chosen)
      is_done = true
    }

    if ui.is_pressed(:escape) { is_done = true }
  })

  is_done
}

// Asks before an undo or a redo that would lose a saved layout.
pub data LossDialog { step: Step, name: Name }

pub fn LossDialog.show(self, edit editor: Editor) -> Bool {
  reason = "This {@step.name} would take away what's saved as:\n{@name}"
  answer = ask("Lose a saved layout?", reason, "{@step.name} anyway")
  if answer is some(:yes) { editor.retrace(@step) }
  answer is not none
}

// What the planner has asked for with the chosen layout, and has yet to confirm.
pub type Request = open(Name) | replace_copy(Name)

pub data Comparison { entries: List<Entry>, selected: Size = 0, pending: Request? = none }

pub fn Comparison.show(edit self, edit editor: Editor) -> Bool {
  @paint(editor)
  @handle_keys(edit editor) or @ask_about_request(edit editor)
}

// The table handles Up and Down itself, so this may change which layout is chosen.
fn Comparison.paint(edit self, editor: Editor) {
  ui.panel("Saved layouts", height: :fill, () => {
    if @entries.is_empty() {
      ui.text("None yet. Press s on the map to save one.")
    } else {
      @show_table()
    }
  })

  // The table may have cut its name short.
  if @entries.get(@selected) is some(chosen) {
    ui.text(chosen.name, style: heading)
    if chosen.compact_warning() is some(problem) { ui.text(problem, style: warning) }
  }

  ui.label(
    "The drawing on the map has {editor.history.plan.counts.total().with_noun("stall", "stalls")}."
  )
  for problem in editor.history.plan.problems { ui.text(problem, style: warning) }
  ui.text(editor.messages.notice, style: warning)
  hint_lines("Up/Down choose,Enter open,x delete,z copy to the drawing's sizes,Esc back to the map")
}

fn Comparison.show_table(edit self) {
  columns = Column.all.map(column => ui.TableColumn {
    title: column.title,
    width: if column is :layout { :fill } else { :fixed(@width_of(column)) },
    align: if column.is_number { :right } else { :left },
  })

  @selected = ui.table_list("layouts", columns, @entries.size, @selected, (row, column) => {
    counts = @entries[row].counts
    is_flawed = counts.cut_off > 0
      or counts.accessible < counts.accessible_needed()
      or @entries[row].compact_warning() is not none
    style = if is_flawed { warning } else { Style {} }
    ui.label(@entries[row].cell(Column.all[column]), style: style, align: columns[column].align)
  })
}

// The names get all the room that the other columns can spare.
fn Comparison.width_of(self, column: Column) -> Size {
  max(column.title.size, @entries.map(entry => entry.cell(column).size).max() else 0)
}

// Returns true if the key closes the comparison.
fn Comparison.handle_keys(edit self, edit editor: Editor) -> Bool {
  if ui.is_pressed(:escape) or is_typed('c') or is_typed('q') { return true }

  name = (@entries.get(@selected) else return false).name
  if is_typed('x') {
    editor.delete_layout(name)
    _ = @entries.remove(@selected)
  }

  if is_typed('z') { @copy_or_ask(edit editor, name) }
  if ui.is_pressed(:enter) {
    if editor.project().draft_name() is not none {
      editor.open_layout(name)
      return true
    }

    @pending = :open(name)
  }

  false
}

fn Comparison.copy_or_ask(edit self, edit editor: Editor, name: Name) {
  // The key alone never changes the drawing, or a layout that was saved.
  spec before = (old editor).project()
  claim editor.draft() == before.draft
  claim every other: Name {
    if before.layouts.has(other) {
      editor.project().layouts.get(other) == before.layouts.get(other)
    }
  }

  resized = editor.project().resized(name)
  if editor.project().layouts.get(name) == resized {
    editor.say("{name} already has these sizes.")
  } else if editor.project().layouts.get(resized_name(name)) is some(taken) and taken != resized {
    @pending = :replace_copy(name)
  } else {
    @save_copy(edit editor, name)
  }
}

fn Comparison.save_copy(edit self, edit editor: Editor, name: Name) {
  original_total = @entries[@selected].counts.total()

  // allow(slow-guard): it compares two versions once for a key, which is far less than counting.
  editor.save_resized_copy(name)
  @entries = comparison.compare(editor.project(), @entries)

  copy_name = resized_name(name)
  @selected = @entries.find_where(entry => entry.name == copy_name) else panic("it was saved")
  stalls = @entries[@selected].counts.total().with_noun("stall", "stalls")
  editor.messages.say_once_saved(
    "Saved {copy_name}: {stalls}, where {name} has {original_total.with_commas()}."
  )
}

// Returns true if the answer closes the comparison.
fn Comparison.ask_about_request(edit self, edit editor: Editor) -> Bool {
  request = @pending else return false
  (question, reason): (Str, Text) = match request {
    :open(_) => ("Replace the drawing on the map?", "It isn't saved as a layout.")
    :replace_copy(name) =>
      ("Replace a saved layout?", "A different layout is already saved as:\n{resized_name(name)}")
  }

  answer = ask(question, reason, "replace it") else return false
  @pending = none
  if answer is :no { return false }
  match request {
    :open(name) => editor.open_layout(name)
    :replace_copy(name) => @save_copy(edit editor, name)
  }

  request is :open(_)
}
