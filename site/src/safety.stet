// Whether the editor's work is safe. That turns on two files: `current.file`, which this tab has
// open, and `stored`, which a reload would bring back. They only differ after a save has failed.
import storage
import ./current
import ./own_file { OwnFile }
import ./slots

// This slot is never set, so it has just what's on the device, whichever tab put it there.
live slot = storage.slot(slots.archive, OwnFile {})
pub live stored = @slot.value

live is_text_stored = current.file.text == @stored.text

// Whether a reload would lose the open file, or the latest changes to it.
pub live is_unsaved = current.has_failed_to_save
  and if current.is_made_up {
    current.is_worked_on and not @is_text_stored
  } else {
    current.name != @stored.name or not @is_text_stored
  }

// Whether a reload would undo a lesser step, such as putting a notice away or closing a file.
pub live is_step_unsaved =
  current.has_failed_to_save and not @is_unsaved and current.file != @stored

// A stored text that needn't be asked about, since the open file has all of its changes, or this
// tab has downloaded it.
var covered_text: Text? = none

// Whether the stored file has changes that are neither in the open file nor in a download.
pub live has_other_changes =
  @stored.has_changes_to_download() and not @is_text_stored and @covered_text != @stored.text

// Call this before a change, whose save may fail and leave the stored file behind.
pub fn cover_open_file() {
  if not @is_unsaved { @covered_text = current.file.text }
}

// Call this once the stored file is downloaded.
pub fn cover_stored_file() { @covered_text = @stored.text }

pub fn cover_nothing() { @covered_text = none }

// A tab that was frozen may not have heard of another's latest save.
pub fn catch_up() {
  current.read_again()
  @slot.read_again()
}
