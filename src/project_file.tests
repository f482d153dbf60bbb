import sim
import system { FakeDisk }
import ./drawing { Drawing }
import ./samples { jumble, single_aisle }

with Fs, Disk, FileInfo, FileControl = FakeDisk.new()

fn with_aisle(length: Int) -> Project { Project { draft: single_aisle(length) } }
fn on_disk() -> Project { ProjectFile.open("lot.json").saved }

test "a project comes back as it was saved" (first: u16, second: u16, name: project.Name) {
  var work = Project { draft: jumble(first) }, file = ProjectFile.open("lot.json")
  work.save_layout(name, work.draft)
  work.draft = jumble(second)
  file.save("lot.json", work)
  expect on_disk() == work
}

test "any drawing at all comes back as it was saved" (drawn: Drawing, name: project.Name) {
  work = Project { draft: Drawing {}, layouts: Map.of_pairs([(name, drawn)]) }
  var file = ProjectFile.open("lot.json")
  file.save("lot.json", work)
  expect on_disk() == work
}

test "a save doesn't replace someone else's" {
  var ours = ProjectFile.open("lot.json"), theirs = ProjectFile.open("lot.json")
  theirs.save("lot.json", with_aisle(50))
  expect ours.save("lot.json", with_aisle(60)) fails io.Error { reason: :changed, .. }
  expect on_disk() == with_aisle(50)
}

test "a failing disk leaves the old project or the new, and the next save works" {
  var file = ProjectFile.open("lot.json"), is_saved = true
  file.save("lot.json", with_aisle(50))
  simulate(() => {
    file.save("lot.json", with_aisle(60)) catch _ { is_saved = false }
  })

  Disk.restart(Sim.below(9))
  expect on_disk() == with_aisle(60) or (not is_saved and on_disk() == with_aisle(50))

  next = with_aisle(sim.one_of([50, 60, 70]))
  file.save("lot.json", next)
  expect on_disk() == next
}

test "a file that isn't a valid project is refused" {
  Fs.files["lot.json"] = copy each(
    "",
    "\{}",
    `{"draft":{"lamps":[]}}`,
    `{"draft":{"door":{"x":12001,"y":0}}}`,
    `{"draft":{"aisles":[{"from":{"x":1,"y":1},"to":{"x":1,"y":1}}]}}`,
    `{"draft":{},"layouts":{"Narrow":{"sizes":{"standard_width":84}}}}`,
    `{"draft":{"sizes":{"behind_90":366}}}`,
    `{"draft":{"sizes":{"two_way":289}}}`,
    `{"draft":{"sizes":{"compact_width":109}}}`,
    `{"draft":{"sizes":{"compact_length":217}}}`,
    `{"draft":{},"layouts":{"\u001b[2J":{}}}`,
  ).bytes
  expect on_disk() fails json.Error { .. }
}
