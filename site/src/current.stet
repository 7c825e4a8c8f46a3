// The file that this tab has open, and what it says. Each change to it is saved at once, or else
// kept in this tab alone. safety.stet tells those two apart.
import storage
import ./drafting { Refused }
import ./old_files
import ./own_file { Notice, OwnFile }
import ./sample/magazine
import ./sample/spreadsheet
import ./sheet { Contents }
import ./slots

// A slot keeps a value that it couldn't save.
live slot = storage.slot(slots.archive, OwnFile {}, shows_notice: false)
pub live file = @slot.value
pub live has_failed_to_save = @slot.has_failed

// The text has a value of its own, so that putting a notice away doesn't read the file again.
pub live text_to_read = old_files.text_of(@file)

// A file is only saved if it can be read, but a later version may be stricter.
pub type Outcome = nothing | readable(Contents) | unreadable(reason: Text)

pub fn read(text: Str) -> Outcome {
  if text.is_empty() { return :nothing }
  :readable(sheet.read_contents(text) catch refusal { return :unreadable(refusal.reason) })
}

// A changed text. It has been read already, to see that it can be, and needn't be read again.
pub data Revision { text: Text, outcome: Outcome }

var last_revision: Revision? = none

// Whether this tab has changed the archive, and not opened it or had it from another tab.
pub live is_worked_on = @last_revision is some(it) and it.text == @file.text

live outcome: Outcome = if @is_worked_on and @last_revision is some(it) {
  it.outcome
} else {
  read(@text_to_read)
}

pub live contents = if @outcome is :readable(own) { own } else { spreadsheet.contents() }
pub live why_unreadable: Text? = if @outcome is :unreadable(reason) { reason } else { none }
pub live is_made_up = @outcome is not :readable(_) or @file.is_made_up
pub live name: Text = if @is_made_up { magazine.name } else { @file.name }
pub live has_changes_to_download = @file.has_changes_to_download()

// Whether this is the made-up archive as everyone first sees it.
pub live is_example = @outcome is not :readable(_) and not @has_changes_to_download

pub fn replace_with(next: OwnFile) {
  @last_revision = none
  @slot.set(next)
}

// Fails, and takes up the other tab's file, if one has saved since this tab last heard.
pub fn revise(take revision: Revision, version: Text) {
  (seen, text, was_made_up) = (@file.text, revision.text, @is_made_up)
  is_applied = @slot.change(it => {
    if it.text != seen { return false }
    (it.text, it.version, it.keeps_apostrophes) = (text, version, true)
    if was_made_up { (it.name, it.is_made_up) = (magazine.name, true) }
    true
  })

  if not is_applied {
    fail Refused { reason: "Another tab has just changed the archive. Look again, and try again." }
  }

  @last_revision = revision
}

pub fn mark_downloaded() {
  version = @file.version
  @slot.change(it => if it.version == version { it.downloaded = version })
}

pub fn put_away(notice: Notice) {
  // Another tab may have saved a file whose notices haven't been seen.
  seen = @file.text
  @slot.change(it => if it.text == seen { it.put_away.push(notice) })
}

pub fn read_again() { @slot.read_again() }
