// The changes that the editor can make to the drafts. Each is made to the file's cells, and the
// page then reads the file afresh, so it can't show anything that a download wouldn't.
import unicode
import ./grid { Columns, Grid, Row }
import ./paste { Texts }
import ./sheet { Contents }

pub type Change = paste(issue: Int, setter: Text, puzzle: Text, text: Text)

// Why a change wasn't made, as a sentence for the editor.
pub data Refused { reason: Text }

// A file's text, and what it's read as.
pub data Revised { text: Text, contents: Contents }

pub fn revise(file: Contents, change: Change) -> Revised fails Refused {
  text = changed_grid(file, change).write()
  contents = sheet.read_contents(text) catch problem {
    fail Refused { reason: "That would give a file that can't be opened. {problem.reason}" }
  }

  Revised { text, contents }
}

fn changed_grid(file: Contents, change: Change) -> Grid fails Refused {
  var changed = file.grid
  match change {
    :paste(issue, setter, puzzle, text) =>
      changed.rows += pasted_rows(file, edit changed.columns, issue, setter, puzzle, text)
  }

  changed
}

fn pasted_rows(
  file: Contents,
  edit columns: Columns,
  issue: Int,
  setter: Str,
  puzzle: Str,
  text: Str,
) -> List<Row> fails Refused {
  if issue <= file.archive.last_published { fail Refused { reason: "Issue {issue} is printed." } }
  entries = file.archive.entries
  setter_name = known_name("setter", setter, entries.map(it => it.setter), sheet.setter_key)
  puzzle_name = known_name("puzzle type", puzzle, entries.map(it => it.puzzle), sheet.puzzle_key)
  lines = paste.read_lines(text) catch problem { fail Refused { reason: explain(problem) } }
  if lines.is_empty() { fail Refused { reason: "There are no lines to add." } }

  var rows = List<Row>()
  for line in lines {
    var row = Row()
    columns.put(edit row, "issue", "{issue}")
    columns.put(edit row, "setter", setter_name)
    columns.put(edit row, "puzzle", puzzle_name)
    columns.put(edit row, "answer", line.answer)
    columns.put(edit row, "clue", line.clue)
    columns.put(edit row, "picture", line.picture)
    columns.put(edit row, "draft", "yes")
    rows.push(row)
  }

  rows
}

// Returns a name as the archive already has it, so that the download doesn't get two spellings.
fn known_name(noun: Str, typed: Str, known: [Text], key_of: fn(Str) -> Text) -> Text {
  name = unicode.trim(typed)
  if name.is_empty() { fail Refused { reason: "Choose or type a {noun}." } }
  Set.of(known).keys().first_where(it => key_of(it) == key_of(name)) else name
}

table explain(problem: paste.BadLine) -> Text {
  :no_answer(line) => "Line {line} has no answer."
  :too_long(line)  => "Line {line} has something after its picture."
}
