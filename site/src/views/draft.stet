// A coming issue's draft, by setter and puzzle type.
import fields
import extra/data_table
import ../archive { Entry, Kind }
import ../desk
import ../plan/puzzles { Puzzle, puzzles }
import ../plan/too_soon { Check }
import ./entry { ChangeButton, EntryButtons }
import ./setter { Setter }

// `at` is the entry's place in its puzzle.
data Line { at: Int, answer: Text, clue: Text, picture: Text }
Line is fields.Fields

// The order decides whose use is the repeat, so it can't be sorted.
const columns: List<data_table.Column> = [
  data_table.column("answer", "Answer", sortable: false),
  data_table.column("clue", "Clue", sortable: false),
  data_table.column("picture", "Picture", sortable: false),
  data_table.actions_column("Change or remove", width: 88),
]

data Mark { text: Text, is_standing: Bool }

table adjective(kind: Kind) -> Str {
  :answer  => "Tired"
  :clue    => "Recycled"
  :picture => "Returning"
}

pub view Draft(issue: Int, check: Check) {
  live drafted = puzzles(desk.archive.entries, issue)

  <div class="draft" class.long={@drafted.sum(it => it.entries.size) > 100} tabindex="-1">
    if @drafted.is_empty() {
      <p class="empty">"Nothing is drafted yet. Paste a puzzle to begin."</p>
    }
    for puzzle in @drafted key (puzzle.setter, puzzle.name) {
      <PuzzleTable issue={issue} puzzle={puzzle} marks={marks_of(puzzle, check)}/>
    }
  </div>
}

// Returns what to write beside each text that has a warning, by its entry's row and its kind.
fn marks_of(puzzle: Puzzle, check: Check) -> Map<(Int, Kind), Mark> {
  var marks = Map<(Int, Kind), Mark>()
  for (warnings, is_standing) in [(check.open[..], false), (check.standing[..], true)] {
    for warning in warnings {
      (entry, kind) = (warning.use.entry, warning.history.kind)
      if entry.setter != puzzle.setter or entry.puzzle != puzzle.name { continue }
      label = if is_standing { "Let stand" } else { adjective(kind) }
      text = "{label}, rested {warning.gap()} of {warning.history.rest}"
      marks[(entry.row, kind)] = Mark { text, is_standing }
    }
  }

  marks
}

view PuzzleTable(issue: Int, puzzle: Puzzle, marks: Map<(Int, Kind), Mark>) {
  live lines = List.filled_by(puzzle.entries.size, at => line(at, puzzle.entries[at]))

  // A puzzle is one page, however long, so that the browser can find anything in it.
  live one_page = data_table.Query { page_size: @lines.size }
  live table = data_table.table(@lines, it => "{it.at}", columns, @one_page)

  <section
    class="puzzle sheet"
    aria-label="{puzzle.setter}, {puzzle.name}"
    style.contain-intrinsic-height="auto {42 * (@lines.size + 2)}px"
  >
    <header>
      <h2><Setter name={puzzle.setter}/>" · {puzzle.name}"</h2>
      <small>{puzzle.entries.size.with_noun("answer", "answers")}</small>
      <ChangeButton
        class="ghost small"
        aria-label="Remove all of {puzzle.setter}'s {puzzle.name}"
        change={:remove_puzzle(issue, puzzle.setter, puzzle.name)}
      >
        "Remove all"
      </ChangeButton>
    </header>
    <data_table.Table table={@table} label="{puzzle.setter}, {puzzle.name}">
      view cell(it, field) {
        entry = puzzle.entries.get(it.at) else return
        if Kind.from_name(field) is some(kind) {
          <div class={kind.name}>
            <span lang="sv">{entry.text(kind)}</span>
            if marks.get((entry.row, kind)) is some(mark) {
              " " <span class="badge" class.danger={not mark.is_standing}>{mark.text}</span>
            }
          </div>
        } else {
          <EntryButtons entry={entry}/>
        }
      }
    </data_table.Table>
  </section>
}

fn line(at: Int, entry: Entry) -> Line {
  Line { at, answer: entry.answer, clue: entry.clue, picture: entry.picture }
}
