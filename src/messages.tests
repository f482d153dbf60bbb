import system { FakeDisk }
import ./samples { single_aisle }

with Fs, Disk, FileInfo, FileControl = FakeDisk.new()

// Stands in for `save`, in the tests of the screen, which have no file.
pub fn pretend_to_save(edit messages: Messages) { messages.note_saved() }

test "a receipt waits for a save that works, and no longer than the next key" {
  work = Project { draft: single_aisle(18) }
  var messages = Messages(), file = ProjectFile.open("lot.json")
  messages.say_once_saved("Saved as Oak.")
  room = replace(edit Fs.free_bytes, 0)
  messages.save(work, edit file, "lot.json")
  expect messages.notice == "" and messages.save_failure is not none

  has_key_between = each(false, true)
  if has_key_between { messages.clear_for_key() }
  expect messages.save_failure is not none

  Fs.free_bytes = room
  messages.save(work, edit file, "lot.json")
  expect messages.notice == if has_key_between { "" } else { "Saved as Oak." }
  expect messages.save_failure is none and ProjectFile.open("lot.json").saved == work
}
