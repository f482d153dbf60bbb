// The screen of sizes.
import extra/term_ui as ui
import ./editor { Editor }
import ./sidebar
import ./sizes { Setting }
import ./widgets { hint_lines, is_typed, warning }

const columns: List<ui.TableColumn> = [
  ui.TableColumn { title: "Size", width: :fixed(31) },
  ui.TableColumn { title: "Now", width: :fixed(6), align: :right },
  ui.TableColumn { title: "Range", width: :fill },
]

pub data SizesScreen { selected: Size = 0 }

// Returns true when it's closed.
pub fn SizesScreen.show(edit self, edit editor: Editor) -> Bool {
  ui.row(height: :fill, gap: 1, () => {
    ui.panel("Sizes", width: :fill, height: :fill, () => @show_table(editor))
    ui.column(width: :fixed(22), gap: 1, () => {
      ui.column(() => sidebar.counts(editor))
      ui.column(() => sidebar.problems(editor))
    })
  })

  ui.label(editor.messages.notice, style: warning)
  hint_lines("Up/Down choose,Left/Right less or more,u undo,U redo,Esc back to the map")
  if is_typed('k') and @selected > 0 { @selected -= 1 }
  if is_typed('j') and @selected < Setting.all.size - 1 { @selected += 1 }

  setting = Setting.all[@selected]
  if ui.is_pressed(:left) or is_typed('h') or is_typed('-') { editor.change_size(setting, -1) }
  if ui.is_pressed(:right) or is_typed('l') or is_typed('+') or is_typed('=') {
    editor.change_size(setting, 1)
  }

  ui.is_pressed(:escape) or is_typed('z') or is_typed('q')
}

fn SizesScreen.show_table(edit self, editor: Editor) {
  chosen = editor.draft().sizes
  @selected = ui.table_list("sizes", columns, Setting.all.size, @selected, (row, column) => {
    setting = Setting.all[row]
    cells: List<Text> = [setting.title, setting.shown(chosen.get(setting)), chosen.range(setting)]
    ui.label(cells[column], align: columns[column].align)
  })
}
