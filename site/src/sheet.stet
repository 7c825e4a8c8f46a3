// Reads an archive from a spreadsheet's CSV, with a row for each entry. A row that has no
// issue, setter or puzzle only adds to the word list.
import csv
import unicode
import ./archive { Archive, Entry, Issue }
import ./first_row { optional, required }
import ./formulas { unguarded }
import ./grid { Columns, Grid, Row }
import ./lexicon { Lexicon }
import ./old_files
import ./spelling { puzzle_key, setter_key, spell, spell_phrase }
import ./standing { Stands }

pub const known_headings: List<Text> = required + optional + [standing.column]

// What's wrong with a file, as a sentence for the person who chose it.
pub data Unreadable { reason: Text }

// `names` has each setter and puzzle type as it was first written, so that "maja" is still Maja.
// `meanings` has each form and its meaning, which wait until it's known what word the form is
// under.
type Reading {
  grid: Grid,
  entries: List<Entry> = [],
  lexicon: Lexicon = Lexicon(),
  names: Map<Text, Text> = Map(),
  meanings: List<(Text, Text)> = [],
  stands: Stands = Map(),
}

// A file's cells, and what they say.
pub data Contents { grid: Grid, archive: Archive, stands: Stands }

pub fn parse(text: Str) -> Archive fails Unreadable { read_contents(text).archive }

pub fn read_contents(text: Str) -> Contents fails Unreadable {
  reading = read_rows(text) catch csv.ParseError(problem) {
    fail Unreadable { reason: "That isn't a CSV file that can be read ({problem})." }
  }

  reading.finish()
}

// Reads cells just as `read_contents` would read their text, without the time that splitting it
// takes.
pub fn read_grid(cells: Grid) -> Contents fails Unreadable {
  var reading = Reading { grid: Grid { separator: cells.separator, columns: cells.columns } }
  for at, row in cells.rows { reading.add_row(row, at + 2) }
  reading.finish()
}

fn Reading.finish(take self) -> Contents fails Unreadable {
  for (form, meaning) in @meanings { @lexicon.meanings[@lexicon.word_of(form)] = meaning }
  own = Archive(@entries, @lexicon) catch problem { fail Unreadable { reason: explain(problem) } }
  Contents { grid: take @grid, archive: own, stands: take @stands }
}

// `number` counts from 1, and `heading` is as it was written.
pub data Column { number: Int, heading: Text }

// Returns the columns that `parse` passes over, though they have something below their heading.
pub fn Contents.ignored_columns(self) -> List<Column> {
  ignored_among(@grid.columns.headings, @grid.rows)
}

fn ignored_among(headings: [Text], rows: [List<Text>]) -> List<Column> {
  // Whatever is in a file is either under a heading that's read, or in a column that's named.
  claim every row in rows {
    every at, heading in headings {
      not is_filled(row, at) or is_read(heading) or result.has(Column { number: at + 1, heading })
    }
  }

  claim every it in result {
    headings.get(it.number - 1) == it.heading
      and not is_read(it.heading)
      and rows.any(row => is_filled(row, it.number - 1))
  }

  var ignored = List<Column>()
  for at, heading in headings {
    if not is_read(heading) and rows.any(row => is_filled(row, at)) {
      ignored.push(Column { number: at + 1, heading })
    }
  }

  ignored
}

fn is_read(heading: Str) -> Bool { known_headings.has(unicode.name_key(heading)) }

fn is_filled(row: [Text], at: Int) -> Bool {
  row.get(at) is some(text) and not unicode.trim(text).is_empty()
}

fn read_rows(text: Str) -> Reading {
  separator = first_row.separator_of(text)
  var rows = first_row.reader(text, separator)
  if required.first_where(name => not rows.names.has(name)) is some(missing) {
    fail Unreadable { reason: "The first row has to name a column “{missing}”." }
  }

  headings = csv.named_reader(text, separator).names.map(it => unguarded(it))
  names = headings.map(it => unicode.name_key(it))
  var reading = Reading { grid: Grid { separator, columns: Columns { headings, names } } }
  while rows.next() {
    reading.add_row(rows.row.map(it => unguarded(it)), rows.row_number)
  }

  reading
}

// `number` is what a spreadsheet shows beside the row.
fn Reading.add_row(edit self, take row: Row, number: Int) {
  if not row.all(it => it.is_blank()) {
    @add(row) catch problem { fail Unreadable { reason: "Row {number}: {problem.reason}" } }
  }

  @grid.rows.push(row)
}

fn Reading.cell(self, row: Row, column: Str) -> Text {
  unicode.trim(old_files.without_old_mark(@grid.columns.get(row, column)))
}

fn Reading.add(edit self, row: Row) {
  answer = @cell(row, "answer")
  if spell(answer).is_empty() { fail Unreadable { reason: "it has no answer." } }
  @list_word(spell(answer), spell(@cell(row, "form_of")), @cell(row, "meaning"))
  if ["issue", "setter", "puzzle"].all(column => @cell(row, column).is_empty()) {
    if @only_lists_a_word(row) { return }
    fail Unreadable {
      reason: "it has no issue, setter or puzzle. Fill those in on every row that's a use.",
    }
  }

  issue = Issue.of(formulas.read_number(@cell(row, "issue")) else 0)
    else fail Unreadable { reason: "its issue has to be a running number, such as 148." }
  is_draft = read_draft(unicode.name_key(@cell(row, "draft")))
    else fail Unreadable { reason: "its draft has to be yes, no or blank." }
  setter = @name_in(row, "setter", setter_key)
  puzzle = @name_in(row, "puzzle", puzzle_key)
  (clue, picture) = (@cell(row, "clue"), @cell(row, "picture"))
  if is_draft {
    @stands[@grid.rows.size] = standing.read_cell(@cell(row, standing.column))
  }

  @entries.push(Entry {
    issue,
    setter,
    puzzle,
    answer,
    clue,
    picture,
    is_draft,
    row: @grid.rows.size,
  })
}

// Whether a row says something about a word, and nothing that only a use has.
fn Reading.only_lists_a_word(self, row: Row) -> Bool {
  is_listing(@cell(row, "form_of"), @cell(row, "meaning"))
    and ["clue", "picture"].all(column => spell_phrase(@cell(row, column)).is_empty())
    and read_draft(unicode.name_key(@cell(row, "draft"))) != true
}

pub fn is_listing(form_of: Str, meaning: Str) -> Bool {
  not spell(form_of).is_empty() or not unicode.trim(meaning).is_empty()
}

fn Reading.list_word(edit self, form: Str, form_of: Str, meaning: Str) {
  if not form_of.is_empty() {
    @lexicon.list(form, form_of) catch listed {
      reason = if listed.form == listed.word {
        "an earlier row has {form} as its form_of, so {form} can't be a form of {form_of}."
      } else {
        "{listed.form} is already listed under {listed.word}."
      }

      fail Unreadable { reason }
    }
  }

  if not meaning.is_empty() { @meanings.push((form, meaning)) }
}

fn Reading.name_in(edit self, row: Row, column: Str, key_of: fn(Str) -> Text) -> Text {
  name = @cell(row, column)
  if name.is_empty() { fail Unreadable { reason: "it has no {column}." } }
  @names.get_or_insert("{column} {key_of(name)}", name)
}

table read_draft(text: Str) -> Bool? {
  "yes" or "ja"       => true
  "no" or "nej" or "" => false
  else                => none
}

fn explain(problem: archive.Problem) -> Text {
  match problem {
    :nothing_published => "It needs at least one row from a published issue."
    :early_draft(draft, published) => "Issue {draft} has a draft, but issue {published} is published. Drafts have to come after that."
    :too_long => "It spans more than {archive.max_issues} issues. Number them 1, 2, 3 and so on, and not by date."
  }
}
