// The counts, the selected part and the plan's problems, beside the map.
import extra/term_ui as ui
import extra/tui { Style }
import ./drawing { Side }
import ./editor { Editor }
import ./parts { Part }
import ./tape { feet_and_inches }
import ./widgets { heading, warning }

pub fn show(editor: Editor) {
  // On a small terminal, three warnings need the rows between the sections.
  gap = if editor.history.plan.problems.size > 2 { 0 } else { 1 }
  ui.column(width: :fixed(22), gap: gap, () => sections(editor))
}

fn sections(editor: Editor) {
  ui.column(() => counts(editor))
  if editor.selected() is some(selected) {
    ui.column(() => {
      ui.label(selected.title(), style: heading)
      for line in details(editor, selected) { ui.label(line) }
    })
  }

  ui.column(() => problems(editor))
}

pub fn problems(editor: Editor) {
  for problem in editor.history.plan.problems { ui.text(problem, style: warning) }
}

pub fn counts(editor: Editor) {
  spec shown = editor.history.plan.counts
  claim any ui.label(text, _, _, _, _) returned _ {
    text.starts_with(" {shown.total().with_noun("stall", "stalls")}")
  }

  claim any ui.label(text, _, _, _, _) returned _ { text == "{shown.standard} standard" }
  claim if shown.compact > 0 {
    any ui.label(text, _, _, _, _) returned _ { text == "{shown.compact} compact" }
  }

  claim any ui.text(text) returned _ { text.starts_with("{shown.accessible} accessible") }

  counted = editor.history.plan.counts
  gain = counted.total() - editor.history.earlier_total
  change = if gain > 0 { " (+{gain})" } else if gain < 0 { " ({gain})" } else { "" }
  ui.label(editor.project().draft_title())
  ui.label(" {counted.total().with_noun("stall", "stalls")}{change}", style: Style {
    ..heading,
    reverse: true,
  })

  ui.label("{counted.standard} standard")
  if counted.compact > 0 { ui.label("{counted.compact} compact") }
  ui.text("{counted.accessible} accessible, needs {counted.accessible_needed()}")
}

fn details(editor: Editor, selected: Part) -> List<Text> {
  drawn = editor.draft()
  match selected {
    :aisle(at, _) => {
      aisle = drawn.aisles[at]
      var lines: List<Text> = [
        "{if aisle.is_one_way() { "One" } else { "Two" }}-way, {feet_and_inches(aisle.width(drawn.sizes))} wide",
        "[ Left {side_summary(editor, at, :left)}",
        "] Right {side_summary(editor, at, :right)}",
      ]
      if compact_sides(aisle.is_left_compact, aisle.is_right_compact) is some(sides) {
        lines.push("Compact on {sides}")
      }

      lines
    }
    :island(at, _) => {
      (from, to) = (drawn.islands[at].from, drawn.islands[at].to)
      ["{feet_and_inches((to.x - from.x).abs())} by {feet_and_inches((to.y - from.y).abs())}"]
    }
    :tree(at) => ["Keeps {feet_and_inches(drawn.trees[at].radius)} clear", "< less  > more"]
    :door | :entrance(_) | :corner(_) => []
  }
}

table compact_sides(left: Bool, right: Bool) -> Str? {
  true  | true  => "both sides"
  true  | false => "the left"
  false | true  => "the right"
  false | false => none
}

fn side_summary(editor: Editor, aisle_index: Size, side: Side) -> Text {
  angle = editor.draft().aisles[aisle_index].angle(side) else return "has no stalls"
  parking = editor.history.plan.parking else return "{angle.degrees}°"
  count = parking.spaces.count(space => space.is_stall() and space.row.is_on(aisle_index, side))
  "{angle.degrees}°: {count}"
}
