// Sets the saved layouts side by side.
import unicode
import ./drawing { Drawing, Side }
import ./plan { Counts, Plan }
import ./project { Name, Project }
import ./standards { Angle }
import ./tape { feet_and_inches }

pub type Entry { pub readonly name: Name, pub readonly counts: Counts, drawn: Drawing }
  claim @counts == Plan(@drawn).counts

pub table Column | title: Str      | is_number: Bool {
  layout         | "Layout"        | false
  stalls         | "Stalls"        | true
  accessible     | "Accessible"    | true
  needed         | "Needed"        | true
  cut_off        | "Cut off"       | true
  angles         | "Angles"        | false
  compact        | "Compact"       | true
  stall_size     | "Standard size" | false
}

// The layout with the most stalls comes first. A large lot takes seconds to count, so the `earlier`
// entries are used again for the layouts that haven't changed.
pub fn compare(work: Project, earlier: [Entry] = []) -> List<Entry> {
  claim result.size == work.layouts.size
  claim every entry in result {
    work.layouts.get(entry.name) is some(drawn)
      and entry.counts == Plan(drawn).counts
      and entry.drawn == drawn
  }

  work.layouts
    .map((name, drawn) => entry_for(name, drawn, earlier))
    .sorted_by(entry => -entry.counts.total())
}

fn entry_for(name: Name, drawn: Drawing, earlier: [Entry]) -> Entry {
  claim result.name == name and result.counts == Plan(drawn).counts and result.drawn == drawn

  known = earlier.first_where(entry => entry.drawn == drawn)
  Entry { name, counts: known?.counts else Plan(drawn).counts, drawn }
}

fn angles_in(drawn: Drawing) -> Text {
  used = Angle.all.filter(
    angle => drawn.aisles.any(aisle => Side.all.any(side => aisle.angle(side) == angle))
  )
  used.map(angle => "{angle.degrees}").join("/")
}

pub fn Entry.cell(self, column: Column) -> Text {
  claim if column == :stalls {
    result == signed_decimal(@counts.standard + @counts.compact + @counts.accessible)
  }

  claim if column == :accessible { result == signed_decimal(@counts.accessible) }
  claim if column == :compact { result == signed_decimal(@counts.compact) }

  match column {
    :layout => @name
    :stalls => "{@counts.total()}"
    :accessible => "{@counts.accessible}"
    :needed => "{@counts.accessible_needed()}"
    :cut_off => "{@counts.cut_off}"
    :angles => angles_in(@drawn)
    :compact => "{@counts.compact}"
    :stall_size => "{feet_and_inches(@drawn.sizes.standard_width)} by {feet_and_inches(@drawn.sizes.standard_length)}"
  }
}

pub fn Entry.compact_warning(self) -> Text? {
  @counts.compact_warning(@drawn.sizes.compact_percent)
}

pub fn as_text(entries: [Entry]) -> Text {
  var lines: List<List<Text>> = [Column.all.map(column => "{column.title}")]
  for entry in entries { lines.push(Column.all.map(column => entry.cell(column))) }
  alignments = Column.all.map(column => if column.is_number { unicode.Align.right } else { :left })
  var text = unicode.format_table(lines, alignments)
  for entry in entries {
    if entry.compact_warning() is some(warning) { text.add("{entry.name}: {warning}\n") }
  }

  text
}
