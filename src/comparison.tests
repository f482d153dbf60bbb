import random
import ./samples { single_aisle }

fn totals(entries: [Entry]) -> List<Text> {
  entries.map(entry => "{entry.name} {entry.cell(:stalls)}")
}

test "layouts with the same count stay in the order that they were first saved" {
  var work = Project.new()
  for (name, feet) in [("Oak", 18), ("Elm", 27), ("Ash", 27)] {
    work.save_layout(name, single_aisle(feet))
  }

  earlier = compare(work)
  expect totals(earlier) == ["Elm 6", "Ash 6", "Oak 4"]
  work.save_layout("Oak", single_aisle(28))
  expect totals(compare(work, earlier)) == ["Oak 6", "Elm 6", "Ash 6"]
}

test "earlier entries make no difference to a comparison" (seed: u16) {
  var rng = random.new(seed), work = Project.new(), entries = List<Entry>()
  for _ in 0..10 {
    work.save_layout("Trial {rng.below(4)}", single_aisle(18 + rng.below(4) * 5))
    entries = compare(work, entries)
    expect entries == compare(work)
  }
}
