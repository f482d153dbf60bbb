// Keeps a project in a file.
import io
import json
import ./project { Project }

pub type ProjectFile {
  pub readonly saved: Project,
  // What this run may have left in the file. A save that fails may still have taken effect.
  own_contents: List<List<u8>>,
  is_in_doubt: Bool = false,
}

// A missing file is an empty project, and isn't made until there's something to save.
pub fn ProjectFile.open(path: Path) -> ProjectFile {
  contents = io.read(path) catch io.Error { reason: :missing, .. } {
    return ProjectFile { saved: Project(), own_contents: [] }
  }

  ProjectFile { saved: json.decode_saved<Project>(contents), own_contents: [contents] }
}

pub fn ProjectFile.holds(self, current: Project) -> Bool { current == @saved and not @is_in_doubt }

// Fails with `changed`, and leaves the file alone, if someone else has written to it.
pub fn ProjectFile.save(edit self, path: Path, current: Project) {
  claim if succeeds { @holds(current) }
  claim if succeeds and not (old self).holds(current) { io.update returned _ }
  claim if fails { not @holds(current) }

  if @holds(current) { return }
  contents = "{json.pretty(json.encode(current))}\n".into_bytes()
  @own_contents.push_unique(contents)
  @is_in_doubt = true
  io.update(path, wait: 1s, found => {
    if found is some(bytes) and not @own_contents.any(own => own == bytes) {
      fail io.error(path, :changed)
    }

    contents
  })

  self = ProjectFile { saved: current, own_contents: [contents] }
}
