// What a file holds: the drawing that's being worked on, and the layouts that were saved from it.
import json { Json }
import ./drawing { Drawing }

pub type Name = Text where is_name(it), "a name can't be blank or have control characters"

fn is_name(text: Str) -> Bool {
  not text.is_blank()
    and not text.char_list().any(char => char.is_unsafe_to_print() or char is '\n' | '\t')
}

pub data Project {
  draft: Drawing,
  layouts: Map<Name, Drawing> = Map(),
  latest: Name? = none,  // the layout that the draft was last saved as or opened from
}

pub Project is Json { is_saved = true }

pub fn Project.new() -> Project { Project { draft: Drawing {} } }

pub fn Project.save_layout(edit self, name: Name, layout: Drawing) {
  claim @layouts.get(name) == layout and @draft == old @draft
  claim if layout == @draft { @draft_name() == name } else { @latest == old @latest }
  claim every other: Name {
    if other != name { @layouts.get(other) == (old @layouts).get(other) }
  }

  @layouts[name] = layout
  if layout == @draft { @latest = name }
}

// Takes in a layout that was saved from another version, unless this one has its own by that name.
pub fn Project.adopt_layout(edit self, name: Name, layout: Drawing) {
  claim @draft == old @draft
  claim @layouts.get(name) == ((old @layouts).get(name) else layout)
  claim every other: Name {
    if other != name { @layouts.get(other) == (old @layouts).get(other) }
  }

  if not @layouts.has(name) { @save_layout(name, layout) }
}

pub fn Project.open_layout(edit self, name: Name) {
  claim @draft == @layouts.get(name) and @layouts == old @layouts
  claim @draft_name() == name

  @draft = @layouts.get(name) else panic("it was listed")
  @latest = name
}

pub fn Project.delete_layout(edit self, name: Name) {
  claim @layouts.get(name) is none and @draft == old @draft
  claim every other: Name {
    if other != name { @layouts.get(other) == (old @layouts).get(other) }
  }

  @layouts.retain((other, _) => other != name)
}

pub fn resized_name(name: Name) -> Name { "{name} resized" }

// A saved layout, as it would be with the draft's sizes.
pub fn Project.resized(self, name: Name) -> Drawing {
  Drawing { ..@layouts.get(name) else panic("it was listed"), sizes: @draft.sizes }
}

// A saved layout that `other` lacks, or has another drawing for.
pub fn Project.layout_lost_in(self, other: Project) -> Name? {
  claim if result is none {
    every name: Name {
      if @layouts.has(name) { other.layouts.get(name) == @layouts.get(name) }
    }
  }

  for name, layout in @layouts {
    if other.layouts.get(name) != layout { return name }
  }

  none
}

// The name of a saved layout that's the same as the draft. If several are, the latest is meant, or
// else the newest.
pub fn Project.draft_name(self) -> Name? {
  claim if result is some(name) { @layouts.get(name) == @draft }
  claim if @latest is some(name) and @layouts.get(name) == @draft { result == name }

  if @latest is some(name) and @layouts.get(name) == @draft { return name }
  var newest: Name? = none
  for name, layout in @layouts {
    if layout == @draft { newest = name }
  }

  newest
}

pub fn Project.draft_title(self) -> Text {
  if @draft_name() is some(name) { name } else { "Draft" }
}
