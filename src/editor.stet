// What the planner can do to a project. This knows nothing of keys or the screen.
import ./drawing { Drawing, Spot }
import ./history { History }
import ./project { Project }
import ./standards { foot }

pub data Editor { history: History, cursor: Spot, step: Int = 5 * foot, notice: Text = "" }

pub fn Editor.new(take opened: Project) -> Editor {
  Editor { cursor: opened.draft.corners.first() else Spot { x: 0, y: 0 }, history: History(opened) }
}

pub fn Editor.project(self) -> read Project { @history.current.value }
pub fn Editor.draft(self) -> read Drawing { @history.current.draft }

pub fn Editor.move_cursor(edit self, steps_east: Int, steps_north: Int) {
  @cursor = @cursor.moved(steps_east * @step, steps_north * @step) else {
    @notice = "That's past the edge of the drawing area."
    return
  }
}
