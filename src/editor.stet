// What the planner can do to a project. This knows nothing of keys or the screen.
import ./drawing { Aisle, Drawing, Island, Radius, Side, Spot, Tree }
import ./history { History, Step }
import ./messages { Messages }
import ./parts { Part }
import ./project { Name, Project, resized_name }
import ./sizes { Setting }
import ./standards { Angle, foot }

// What the cursor is in the middle of. Each holds the spots that are fixed so far.
pub type Task = boundary(List<Spot>) | aisle(Spot) | island(Spot) | move(Part, Spot)

pub data Editor {
  history: History,
  cursor: Spot,
  step: Int = 5 * foot,
  task: Task? = none,
  preferred: Part? = none,  // which part is meant, where several have their handles at the cursor
  messages: Messages = Messages(),
}

pub fn Editor.new(take opened: Project) -> Editor {
  Editor { cursor: opened.draft.corners.first() else Spot { x: 0, y: 0 }, history: History(opened) }
}

pub fn Editor.project(self) -> read Project { @history.current.value }
pub fn Editor.draft(self) -> read Drawing { @history.current.draft }

pub fn Editor.move_cursor(edit self, steps_east: Int, steps_north: Int) {
  @cursor = @cursor.moved(steps_east * @step, steps_north * @step)
    else return @say("That's past the edge of the drawing area.")
  @preview_task()
}

fn Editor.preview(edit self, take draft: Drawing) {
  @history.preview(Project { ..@project(), draft })
}

// Makes a change that can be undone in one step.
fn Editor.change_project(edit self, alter: fn(edit Project)) {
  var next = copy @project()
  alter(edit next)
  @history.preview(next)
  @history.commit()
}

fn Editor.change(edit self, alter: fn(edit Drawing)) {
  @change_project((edit work) => alter(edit work.draft))
}

pub fn Editor.start_boundary(edit self) { @task = :boundary([@cursor]) }
pub fn Editor.start_aisle(edit self) { @task = :aisle(@cursor) }
pub fn Editor.start_island(edit self) { @task = :island(@cursor) }

// The drawing as it would be if the task ended at the cursor, or none if it can't end there.
fn Task.outcome(self, take drawn: Drawing, cursor: Spot) -> Drawing? {
  match self {
    :boundary(corners) => {
      drawn.corners = closed(corners, cursor)
      if drawn.boundary() is none { return none }
    }
    :aisle(from) => {
      if from == cursor { return none }
      drawn.aisles.push(Aisle { from, to: cursor, left: :deg90, right: :deg90 })
    }
    :island(from) => drawn.islands.push(try Island.between(from, cursor))
    :move(held, from) => return held.moved(drawn, cursor.x - from.x, cursor.y - from.y)
  }

  drawn
}

// The last spot that was fixed.
pub fn Task.anchor(self) -> Spot {
  match self {
    :boundary(corners) => corners[corners.size - 1]
    :aisle(from) | :island(from) | :move(_, from) => from
  }
}

table refusal(task: Task) -> Str {
  :boundary(_) => "A boundary has to enclose some ground without running into itself."
  :aisle(_)    => "Move to the aisle's other end first."
  :island(_)   => "Move to the island's opposite corner first."
  :move(_, _)  => "It would have no size there, or be outside the drawing area."
}

// The corners of a boundary whose last one is `last`. Just two are opposite corners of a rectangle.
fn closed(fixed: [Spot], last: Spot) -> List<Spot> {
  var corners = copy fixed
  if corners.first() != last and corners.last() != last { corners.push(last) }
  [a, b] = corners else return corners
  [a, Spot { x: b.x, y: a.y }, b, Spot { x: a.x, y: b.y }]
}

fn Editor.task_outcome(self) -> Drawing? { (try @task).outcome(@history.committed.draft, @cursor) }

fn Editor.preview_task(edit self) {
  if @task_outcome() is some(drawn) { @preview(drawn) } else { @history.revert() }
}

pub fn Editor.finish_task(edit self) {
  task = @task else return
  @preview(@task_outcome() else return @say(refusal(task)))
  @history.commit()
  @task = none
  if task is :aisle(_) { @preferred = :aisle(@draft().aisles.size - 1, :end) }
}

// Fixes a corner of a boundary, unless it's back at its first. Any other task is then finished.
pub fn Editor.confirm(edit self) {
  if edit @task is some(:boundary(corners)) and (corners.size == 1 or corners[0] != @cursor) {
    if corners.last() != @cursor { corners.push(@cursor) }
  } else {
    @finish_task()
  }
}

pub fn Editor.take_back_corner(edit self) {
  if edit @task is some(:boundary(corners)) and corners.size > 1 { _ = corners.pop() }
  @preview_task()
}

pub fn Editor.cancel_task(edit self) {
  @task = none
  @history.revert()
}

pub fn Editor.add_tree(edit self) {
  tree = Tree { at: @cursor }
  @change((edit drawn) => drawn.trees.push_unique(tree))
}

pub fn Editor.set_door(edit self) {
  door = @cursor
  @change((edit drawn) => drawn.door = door)
}

pub fn Editor.add_entrance(edit self) {
  lot = @draft().boundary() else return @say("Draw the boundary first.")
  entrance = Spot.nearest_to(lot.inward_near(@cursor.point()).origin)
  @change((edit drawn) => drawn.entrances.push_unique(entrance))
}

// Bends the nearest edge of the boundary so that it passes through the cursor.
pub fn Editor.add_corner(edit self) {
  lot = @draft().boundary() else return @say("Draw the boundary first.")
  corner = @cursor
  if @draft().corners.has(corner) { return @say("There's a corner here already.") }
  @change((edit drawn) => drawn.corners.insert(lot.nearest_edge(corner.point()) + 1, corner))
}

pub fn Editor.selected(self) -> Part? {
  if @task is some(task) {
    return if task is :move(held, _) { held } else { none }
  }

  if @preferred is some(choice)
      and parts.all_parts(@draft()).has(choice)
      and choice.handle(@draft()) == @cursor {
    return choice
  }

  parts.part_at(@draft(), @cursor)
}

// Jumps to the next part, or with an offset of -1, the one before.
pub fn Editor.select_next(edit self, offset: Int) {
  all = parts.all_parts(@draft())
  if all.is_empty() { return @say("Nothing is drawn yet.") }
  selected = @selected()
  at = all.find_where(each => each == selected).map(found => found + offset) else 0
  @jump_to(all[at.floor_mod(all.size)])
}

fn Editor.jump_to(edit self, target: Part) {
  (@preferred, @cursor) = (target, target.handle(@draft()))
}

pub fn Editor.start_move(edit self) {
  held = @selected() else return @say("There's nothing here to move.")
  (@task, @preferred) = (:move(held, @cursor), held)
}

pub fn Editor.remove(edit self) {
  unwanted = @selected() else return @say("There's nothing here to remove.")
  @change((edit drawn) => unwanted.remove_from(edit drawn))
}

pub fn Editor.grow_tree(edit self, feet: Int) {
  some(:tree(at)) = @selected() else return @say("Put the cursor on a tree first.")
  radius = Radius.of(@draft().trees[at].radius + feet * foot)
    else return @say("A tree can't be that size.")
  @change((edit drawn) => drawn.trees[at].radius = radius)
}

// The selected aisle, or else the one that's under whatever is selected.
pub fn Editor.selected_aisle(self) -> Size? {
  if @selected() is some(:aisle(at, _)) { return at }
  @draft().aisles.find_last_where(aisle => aisle.shape(@draft().sizes).covers(@cursor.point()))
}

fn Editor.change_aisle(edit self, changed: fn(Aisle) -> Aisle) {
  at = @selected_aisle() else return @say("Put the cursor on an aisle first.")
  @change((edit drawn) => drawn.aisles[at] = changed(drawn.aisles[at]))

  // If it has narrowed or turned away from under the cursor, follow it, ready for the next key.
  if @selected_aisle() != at { @jump_to(:aisle(at, :whole)) }
}

table next_angle(angle: Angle?) -> Angle? {
  some(:deg90) => :deg75
  some(:deg75) => :deg60
  some(:deg60) => :deg45
  some(:deg45) => :deg30
  some(:deg30) => none
  none         => :deg90
}

pub fn Editor.cycle_angle(edit self, side: Side) {
  @change_aisle(aisle => match side {
    :left => Aisle { ..aisle, left: next_angle(aisle.left) }
    :right => Aisle { ..aisle, right: next_angle(aisle.right) }
  })
}

pub fn Editor.toggle_compact(edit self, side: Side) {
  @change_aisle(aisle => match side {
    :left => Aisle { ..aisle, is_left_compact: not aisle.is_left_compact }
    :right => Aisle { ..aisle, is_right_compact: not aisle.is_right_compact }
  })
}

// Left and right swap too, so that each row stays on the same ground.
pub fn Editor.reverse_aisle(edit self) {
  @change_aisle(aisle => Aisle {
    ..aisle,
    from: aisle.to,
    to: aisle.from,
    left: aisle.right,
    right: aisle.left,
    is_left_compact: aisle.is_right_compact,
    is_right_compact: aisle.is_left_compact,
  })
}

pub fn Editor.toggle_one_way(edit self) {
  if @selected_aisle() is some(at) and @draft().aisles[at].has_slanted_stalls() {
    return @say("An aisle with angled stalls is always one-way.")
  }

  @change_aisle(aisle => Aisle { ..aisle, is_always_one_way: not aisle.is_always_one_way })
}

pub fn Editor.change_size(edit self, setting: Setting, steps: Int) {
  var sizes = @draft().sizes
  sizes.set(setting, sizes.get(setting) + steps * setting.step) catch refusal {
    return @say(match refusal {
      :out_of_range => "{setting.title} has to be from {sizes.range(setting)}."
      :compact_is_wider => "A compact stall can't be wider than a standard one."
      :compact_is_longer => "A compact stall can't be longer than a standard one."
    })
  }

  @change((edit drawn) => drawn.sizes = sizes)
}

fn Editor.store_layout(edit self, name: Name, layout: Drawing) {
  // Only a save over another layout is a step for undo.
  claim if (old self).project().layouts.has(name) {
    History.commit called
  } else {
    History.add_layout called and History.commit never called
  }

  if @project().layouts.has(name) {
    @change_project((edit work) => work.save_layout(name, layout))
  } else {
    @history.add_layout(name, layout)
  }
}

pub fn Editor.save_layout(edit self, name: Name) {
  claim @project().layouts.get(name) == (old self).draft()

  @store_layout(name, @draft())
  @messages.say_once_saved("Saved as {name}. Press c to compare layouts.")
}

pub fn Editor.save_resized_copy(edit self, name: Name) {
  require @history.current == @history.committed  // Nothing is being drawn or moved.
  spec before = (old self).project()

  // The copy is the layout in all but its sizes, which are the drawing's.
  claim before.layouts.get(name) is some(original)
    and @project().layouts.get(resized_name(name))
      == Drawing { ..original, sizes: before.draft.sizes }

  // The drawing on the map, the original and every other layout are left alone.
  claim @draft() == before.draft
  claim @project().layouts.get(name) == before.layouts.get(name)
  claim every other: Name {
    if other != resized_name(name) { @project().layouts.get(other) == before.layouts.get(other) }
  }

  @store_layout(resized_name(name), @project().resized(name))
}

pub fn Editor.open_layout(edit self, name: Name) {
  @change_project((edit work) => work.open_layout(name))
}

pub fn Editor.delete_layout(edit self, name: Name) {
  @change_project((edit work) => work.delete_layout(name))
  @say("Deleted {name}. On the map, u brings it back.")
}

pub fn Editor.say(edit self, notice: Str) { @messages.say(notice) }

pub fn Editor.retrace(edit self, step: Step) {
  has_moved = match step {
    :undo => @history.undo()
    :redo => @history.redo()
  }

  if not has_moved { @say("There's nothing to {step.name}.") }
}
