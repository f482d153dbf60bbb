// What the screens have in common.
import extra/term_ui as ui
import extra/tui { Run, Style }

pub const heading = Style { bold: true }
pub const warning = Style { color: :yellow }

pub fn is_typed(char: Char) -> Bool { ui.is_pressed(:char(char)) }

// Shows hints such as "u undo,q quit". They're always two rows tall, so that the map doesn't jump
// when they change.
pub fn hint_lines(text: Str) {
  ui.canvas(height: :fixed(2), (edit frame) => {
    var column = 0, row = 0
    for hint in text.split(',') {
      if column + hint.size > frame.columns { (column, row) = (0, row + 1) }
      frame.put(column, row, hint, Style {})
      frame.put(column, row, hint.cut(' ').0, Style { color: :cyan, bold: true })
      column += hint.size + 2
    }
  })
}

// A page of text that scrolls. Returns true when it's closed.
pub fn page(title: Str, lines: [Text], hints: Str) -> Bool {
  ui.panel(title, height: :fill, () => ui.scroll_list("page", lines.size, at => ui.text(lines[at])))
  hint_lines("{hints},Esc back to the map")
  ui.is_pressed(:escape) or is_typed('q')
}

pub type Answer = yes | no

// A dialog that asks a question. `action` is what y does. Returns none until it's answered.
pub fn ask(question: Str, reason: Str, action: Str) -> Answer? {
  var answer: Answer? = none
  ui.dialog("ask", question, () => {
    ui.text(reason)
    hint_lines("y {action},n keep it")
    if is_typed('y') { answer = :yes }
    if is_typed('n') or ui.is_pressed(:escape) { answer = :no }
  })

  answer
}
