// The changes that the editor can make to the drafts. Each is made to the file's cells, and the
// page then reads them afresh, so it can't show anything that a download wouldn't.
import unicode
import ./archive { Archive, Entry, Kind }
import ./grid { Columns, Grid, Row }
import ./paste { Texts }
import ./sheet { Contents }
import ./spelling { puzzle_key, setter_key, spell }
import ./standing { Stand }

pub type Change =
  | paste(issue: Int, setter: Text, puzzle: Text, text: Text)
  | rewrite(Entry, typed: Texts)
  | remove(Entry)
  | remove_puzzle(issue: Int, setter: Text, puzzle: Text)
  | let_stand(Entry, Kind, gap: Int)
  | take_back(Entry, Kind)
  | print(issue: Int)

pub fn Change.summary(self) -> Text {
  match self {
    :paste(issue, _, _, _) => "pasted a puzzle into issue {issue}"
    :rewrite(entry, _) => "changed {entry.answer} in issue {entry.issue}"
    :remove(entry) => "removed {entry.answer} from issue {entry.issue}"
    :remove_puzzle(issue, setter, puzzle) => "removed {setter}'s {puzzle} from issue {issue}"
    :let_stand(entry, kind, _) => "let the {kind.noun} of {entry.answer} stand"
    :take_back(entry, kind) => "stopped letting the {kind.noun} of {entry.answer} stand"
    :print(issue) => "marked issue {issue} printed"
  }
}

// Why a change wasn't made, as a sentence for the editor.
pub data Refused { reason: Text }

pub fn revise(file: Contents, change: Change) -> Contents fails Refused {
  cells = changed_grid(file, change)
  sheet.read_grid(cells) catch problem {
    fail Refused { reason: "That would give a file that can't be opened. {problem.reason}" }
  }
}

fn changed_grid(file: Contents, change: Change) -> Grid fails Refused {
  // A row is kept whole unless it's that of a drafted entry that the change is about.
  claim if succeeds {
    every at, row in file.grid.rows {
      result.rows.has(row) or is_chosen_row(at, file.archive, change)
    }
  }

  var columns = file.grid.columns, replaced = Map<Int, List<Row>>()
  for entry in chosen_entries(file.archive, change) {
    invariant every at, _ in replaced { is_chosen_row(at, file.archive, change) }

    replaced[entry.row] = rows_in_place_of(entry, file, edit columns, change)
  }

  var rows = grid.replace_rows(file.grid.rows, replaced)
  if change is :paste(issue, setter, puzzle, text) {
    rows += pasted_rows(file, edit columns, issue, setter, puzzle, text)
  }

  Grid { separator: file.grid.separator, columns, rows }
}

// Returns the entries that a change is about.
fn chosen_entries(source: Archive, change: Change) -> List<Entry> fails Refused {
  claim if succeeds {
    every entry in source.entries { result.has(entry) == is_about(change, entry) }
  }

  claim if succeeds {
    every entry in result { entry.is_draft and source.entries.has(entry) }
  }

  // Printing is never of an empty issue, and never leaves a draft behind in an earlier one.
  claim if succeeds and change is :print(issue) {
    not result.is_empty()
      and every entry in source.entries { not entry.is_draft or issue <= entry.issue }
  }

  // No change to a draft is refused here, but for printing out of turn.
  claim if source.entries.any(it => it.is_draft and is_about(change, it))
      and change is not :print(_) {
    succeeds
  }

  chosen: List<Entry> = match change {
    :paste(_, _, _, _) => return []
    :rewrite(entry, _) | :remove(entry) | :let_stand(entry, _, _) | :take_back(entry, _) =>
      source.entries.filter(it => it == entry)
    :remove_puzzle(issue, setter, puzzle) =>
      source.entries.filter(it => it.issue == issue and it.setter == setter and it.puzzle == puzzle)
    :print(issue) => {
      if source.next_to_print() != issue {
        fail Refused { reason: "Only the earliest issue that has a draft can be marked printed." }
      }

      source.entries.filter(it => it.issue == issue)
    }
  }

  // The page only offers what's in a draft, but another tab may have changed that since.
  if chosen.is_empty() or chosen.any(it => not it.is_draft) {
    fail Refused { reason: "That's no longer in the draft as it was." }
  }

  chosen
}

spec fn is_chosen_row(at: Int, source: Archive, change: Change) -> Bool {
  source.entries.any(it => it.row == at and it.is_draft and is_about(change, it))
}

spec fn is_about(change: Change, entry: Entry) -> Bool {
  match change {
    :paste(_, _, _, _) => false
    :rewrite(it, _) | :remove(it) | :let_stand(it, _, _) | :take_back(it, _) => entry == it
    :remove_puzzle(issue, setter, puzzle) =>
      entry.issue == issue and entry.setter == setter and entry.puzzle == puzzle
    :print(issue) => entry.issue == issue
  }
}

fn rows_in_place_of(
  entry: Entry,
  file: Contents,
  edit columns: Columns,
  change: Change,
) -> List<Row> fails Refused {
  var row = file.grid.rows[entry.row]
  stood = columns.get(row, standing.column)
  match change {
    :paste(_, _, _, _) => panic("a paste chooses no entry")
    :remove(_) | :remove_puzzle(_, _, _) => return take_listing(edit columns, edit row)
    :rewrite(_, typed) => return rewrite(entry, typed, file.archive, edit columns, row)
    :let_stand(_, kind, gap) => {
      stand = Stand { kind, subject: file.archive.subject(kind, entry), gap }
      columns.put(edit row, standing.column, standing.with_stand(stood, stand))
    }
    :take_back(_, kind) => columns.put(edit row, standing.column, standing.without(stood, kind))
    :print(_) => columns.put(edit row, "draft", "")
  }

  [row]
}

fn rewrite(
  entry: Entry,
  typed: Texts,
  source: Archive,
  edit columns: Columns,
  take row: Row,
) -> List<Row> fails Refused {
  answer = unicode.trim(typed.answer)
  if spell(answer).is_empty() { fail Refused { reason: "An entry has to have an answer." } }
  is_same_form = spell(answer) == spell(entry.answer)
  listing: List<Row> = if is_same_form { [] } else { take_listing(edit columns, edit row) }
  (clue, picture) = (unicode.trim(typed.clue), unicode.trim(typed.picture))
  rewritten = Entry { ..entry, answer, clue, picture }
  for kind in Kind.all {
    if rewritten.text(kind) == entry.text(kind) { continue }
    columns.put(edit row, kind.name, rewritten.text(kind))
    if source.subject(kind, rewritten) != source.subject(kind, entry) {
      afresh = standing.without(columns.get(row, standing.column), kind)
      columns.put(edit row, standing.column, afresh)
    }
  }

  [row] + listing
}

// A row's form_of and meaning are about its answer, wherever that's used. So when the answer goes,
// they move to a row of their own, which this returns if there's anything to move.
fn take_listing(edit columns: Columns, edit row: Row) -> List<Row> {
  if not sheet.is_listing(columns.get(row, "form_of"), columns.get(row, "meaning")) { return [] }
  var listing = Row()
  for name in ["answer", "form_of", "meaning"] {
    columns.put(edit listing, name, columns.get(row, name))
  }

  for name in ["form_of", "meaning"] { columns.put(edit row, name, "") }
  [listing]
}

fn pasted_rows(
  file: Contents,
  edit columns: Columns,
  issue: Int,
  setter: Str,
  puzzle: Str,
  text: Str,
) -> List<Row> fails Refused {
  if issue <= file.archive.last_published { fail Refused { reason: "Issue {issue} is printed." } }
  entries = file.archive.entries
  setter_name = known_name("setter", setter, entries.map(it => it.setter), setter_key)
  puzzle_name = known_name("puzzle type", puzzle, entries.map(it => it.puzzle), puzzle_key)
  lines = paste.read_lines(text) catch problem { fail Refused { reason: explain(problem) } }
  if lines.is_empty() { fail Refused { reason: "There are no lines to add." } }

  var rows = List<Row>()
  for line in lines {
    var row = Row()
    columns.put(edit row, "issue", "{issue}")
    columns.put(edit row, "setter", setter_name)
    columns.put(edit row, "puzzle", puzzle_name)
    columns.put(edit row, "answer", line.answer)
    columns.put(edit row, "clue", line.clue)
    columns.put(edit row, "picture", line.picture)
    columns.put(edit row, "draft", "yes")
    rows.push(row)
  }

  rows
}

// Returns a name as the archive already has it, so that the download doesn't get two spellings.
fn known_name(noun: Str, typed: Str, known: [Text], key_of: fn(Str) -> Text) -> Text {
  name = unicode.trim(typed)
  if name.is_empty() { fail Refused { reason: "Choose or type a {noun}." } }
  Set.of(known).keys().first_where(it => key_of(it) == key_of(name)) else name
}

fn explain(problem: paste.BadLine) -> Text {
  match problem {
    :no_answer(line) => "Line {line} has no answer."
    :semicolon_in_answer(line) => "Line {line} has a semicolon in its answer. This paste is split at tabs, so use those on every line, or on none."
    :too_long(line) => "Line {line} has something after its picture."
  }
}
