// Sets the saved layouts side by side.
import unicode
import ./drawing { Drawing, Side }
import ./plan { Counts, Plan }
import ./project { Name, Project }
import ./standards { Angle }

pub data Entry { name: Name, counts: Counts, angles: Text }

pub table Column | title: Str   | is_number: Bool {
  layout         | "Layout"     | false
  stalls         | "Stalls"     | true
  accessible     | "Accessible" | true
  needed         | "Needed"     | true
  cut_off        | "Cut off"    | true
  angles         | "Angles"     | false
}

// The layout with the most stalls comes first.
pub fn compare(work: Project) -> List<Entry> {
  claim result.size == work.layouts.size
  claim every entry in result {
    work.layouts.get(entry.name) is some(drawn) and entry.counts == Plan(drawn).counts
  }

  work.layouts
    .map((name, drawn) => Entry { name, counts: Plan(drawn).counts, angles: angles_in(drawn) })
    .sorted_by(entry => -entry.counts.total())
}

fn angles_in(drawn: Drawing) -> Text {
  used = Angle.all.filter(
    angle => drawn.aisles.any(aisle => Side.all.any(side => aisle.angle(side) == angle))
  )
  used.map(angle => "{angle.degrees}").join("/")
}

pub fn Entry.cell(self, column: Column) -> Text {
  claim if column == :stalls {
    result == signed_decimal(@counts.standard + @counts.compact + @counts.accessible)
  }

  claim if column == :accessible { result == signed_decimal(@counts.accessible) }

  match column {
    :layout => @name
    :stalls => "{@counts.total()}"
    :accessible => "{@counts.accessible}"
    :needed => "{@counts.accessible_needed()}"
    :cut_off => "{@counts.cut_off}"
    :angles => @angles
  }
}

pub fn as_text(entries: [Entry]) -> Text {
  var lines: List<List<Text>> = [Column.all.map(column => "{column.title}")]
  for entry in entries { lines.push(Column.all.map(column => entry.cell(column))) }
  alignments = Column.all.map(column => if column.is_number { unicode.Align.right } else { :left })
  unicode.format_table(lines, alignments)
}
