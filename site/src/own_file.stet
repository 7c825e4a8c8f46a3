// The record that the browser keeps of an archive.
import json { Json }

// The notices that can be put away.
pub type Notice = jumps | ignored_columns
pub Notice is Json

// The editor's own file is kept as its text, so that a later version of the page reads it afresh.
// What's put away is saved with it, so that it can never hide a notice about another file.
// The made-up archive is kept here too, once it has been changed. Each change gives the text a new
// `version`, which is empty for a file as it was opened. `downloaded` is the version that the
// editor has. `keeps_apostrophes` is for old_files.stet.
pub data OwnFile {
  name: Text = "",
  text: Text = "",
  put_away: List<Notice> = [],
  is_made_up: Bool = false,
  version: Text = "",
  downloaded: Text = "",
  keeps_apostrophes: Bool = false,
}

pub OwnFile is Json

pub fn OwnFile.has_changes_to_download(self) -> Bool { @version != @downloaded }
