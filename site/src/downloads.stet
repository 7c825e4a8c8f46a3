// Hands the editor an archive as a file, and records that they have it.
import browser
import ./current
import ./old_files
import ./safety
import ./sample/spreadsheet

pub fn download_open_file() {
  send(current.contents.grid.download(), current.name, current.is_made_up)
  if current.has_changes_to_download { current.mark_downloaded() }
}

// Downloads each archive that has changes to lose, or else the open one.
pub fn download_at_stake() {
  if current.has_changes_to_download or not safety.has_other_changes { download_open_file() }
  if safety.has_other_changes { download_stored_file() }
}

fn download_stored_file() {
  file = copy safety.stored
  text = match current.read(old_files.text_of(file)) {
    :nothing => spreadsheet.contents().grid.download()
    :readable(it) => it.grid.download()
    :unreadable(_) => file.text
  }

  send(text, file.name, file.is_made_up)
  safety.cover_stored_file()
}

fn send(text: Text, name: Str, is_made_up: Bool) {
  Files.download(File([text], if is_made_up { "archive.csv" } else { name }))
}
