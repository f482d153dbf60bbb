// What the screen says about the last key, and about the file.
//
// It must never say "Saved" too early. So those words go in a receipt, which no other module can
// read, and only `save` turns that into the notice, once the file has all of the work.
import ./project { Project }
import ./project_file { ProjectFile }

pub type Messages {
  pub readonly notice: Text = "",
  receipt: Text? = none,
  pub readonly save_failure: Text? = none,  // stays on the screen until a save works
}

pub fn Messages.new() -> Messages { Messages {} }

pub fn Messages.say(edit self, notice: Str) { @notice = notice }

pub fn Messages.say_once_saved(edit self, receipt: Str) {
  claim @notice == old @notice

  @receipt = receipt
}

// A notice lasts until the next key, and so does a receipt that's still waiting.
pub fn Messages.clear_for_key(edit self) { (@notice, @receipt) = ("", none) }

pub fn Messages.save(edit self, work: Project, edit file: ProjectFile, path: Path) {
  claim file.holds(work) == (@save_failure is none)
  claim file.holds(work) or @notice == old @notice

  file.save(path, work) catch e {
    @save_failure = "{e}"
    return
  }

  @note_saved()
}

fn Messages.note_saved(edit self) {
  @save_failure = none
  if @receipt.take() is some(text) { @notice = text }
}
