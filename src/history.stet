// The open project, with its plan, and the versions that undo and redo go to.
import ./drawing { Drawing }
import ./plan { Plan }
import ./project { Name, Project }

pub type Step = undo | redo

// These are frozen because the interface copies its state at every key.
pub type History {
  pub readonly current: Frozen<Project>,
  pub readonly plan: Frozen<Plan>,
  pub readonly committed: Frozen<Project>,  // differs from `current` during a preview
  pub readonly earlier_total: Size,         // the stall count before the latest change or preview
  past: List<Frozen<Project>> = [],
  future: List<Frozen<Project>> = [],
}
  // The stalls and the count are never out of date.
  claim @plan.value == Plan(@current.draft)

pub fn History.new(take opened: Project) -> History {
  current = Frozen.of(opened)
  plan = Frozen.of(Plan(current.draft))
  History { current, plan, committed: current, earlier_total: plan.counts.total() }
}

// Shows a version, which `commit` then keeps as one step, or `revert` drops.
pub fn History.preview(edit self, take next: Project) {
  if @current == @committed { @earlier_total = @plan.counts.total() }
  @show(Frozen.of(next))
}

pub fn History.revert(edit self) {
  @show(@committed)
  @earlier_total = @plan.counts.total()
}

pub fn History.commit(edit self) {
  // The version that's replaced is kept for undo.
  claim @committed == @current and @current == old @current
  claim @past == if @current == old @committed { old @past } else { old @past + [old @committed] }

  if @current == @committed { return }
  @past.push(replace(edit @committed, @current))
  @future.clear()
}

// Oldest first. Undo and redo move along these, and lose none.
spec fn History.versions(self) -> [Frozen<Project>] { @past + [@committed] + @future.reversed() }

pub fn History.undo(edit self) -> Bool {
  claim result == ((old @past).size > 0)
  claim @versions() == (old self).versions()
  claim if result {
    @past.size == (old @past).size - 1 and @current == @committed
  }

  earlier = @past.pop() else return false
  @future.push(replace(edit @committed, earlier))
  @revert()
  true
}

pub fn History.redo(edit self) -> Bool {
  claim result == ((old @future).size > 0)
  claim @versions() == (old self).versions()
  claim if result {
    @past.size == (old @past).size + 1 and @current == @committed
  }

  later = @future.pop() else return false
  @past.push(replace(edit @committed, later))
  @revert()
  true
}

// Saves a layout under a name that's free. That isn't a step, so every version gets the layout.
pub fn History.add_layout(edit self, name: Name, layout: Drawing) {
  require not @committed.layouts.has(name)
  claim @current == @committed and @committed.draft == (old @committed).draft
  claim @committed.layouts.get(name) == layout
  claim if layout == @committed.draft { @committed.value.draft_name() == name }

  // Undo and redo go to the same drawings, and the same layouts but for this one.
  claim has_gained(@committed.value, (old @committed).value, name, layout)
  claim have_gained(@past, old @past, name, layout)
  claim have_gained(@future, old @future, name, layout)

  @past = @past.map(version => with_layout(version.value, name, layout))
  @future = @future.map(version => with_layout(version.value, name, layout))
  @committed.edit_value((edit work) => work.save_layout(name, layout))
  @revert()
}

fn with_layout(take version: Project, name: Name, layout: Drawing) -> Frozen<Project> {
  version.adopt_layout(name, layout)
  Frozen.of(version)
}

// A version from before a deletion keeps the layout that it had by that name.
spec fn has_gained(after: Project, before: Project, name: Name, layout: Drawing) -> Bool {
  after.draft == before.draft
    and after.layouts.get(name) == (before.layouts.get(name) else layout)
    and every other: Name {
      if other != name { after.layouts.get(other) == before.layouts.get(other) }
    }
}

spec fn have_gained(
  after: [Frozen<Project>],
  before: [Frozen<Project>],
  name: Name,
  layout: Drawing,
) -> Bool {
  after.size == before.size
    and every at, version in after { has_gained(version.value, before[at].value, name, layout) }
}

// The saved layout that the step would remove or change.
pub fn History.layout_lost_by(self, step: Step) -> Name? {
  next = match step {
    :undo => try @past.last()
    :redo => try @future.last()
  }

  @committed.value.layout_lost_in(next.value)
}

fn History.show(edit self, take next: Frozen<Project>) {
  if next.draft != @current.draft { @plan = Frozen.of(Plan(next.draft)) }
  @current = next
}
