const header = "issue;setter;puzzle;answer;clue;draft;form_of;meaning;Notes"

fn file_of(rows: [Text]) -> Contents {
  sheet.read_contents("{header}\n{rows.join("\n")}") catch problem { panic("{problem.reason}") }
}

// Returns the changed file's lines, without its headings if they're the same as before.
fn lines_after(file: Contents, change: Change) -> List<Text> {
  revise(file, change).grid.write().lines().filter(it => it != header).map(it => Text(it))
}

fn refusal(file: Contents, change: Change) -> Text {
  _ = revise(file, change) catch problem { return problem.reason }
  "It was made."
}

fn expect_same_when_downloaded(file: Contents) {
  opened = sheet.read_contents(file.grid.download())
  expect (opened.archive, opened.stands) == (file.archive, file.stands)
  expect opened.ignored_columns() == file.ignored_columns()
}

test "pasted rows go last, under the names that the file has" {
  file = file_of(["3;Åsa;Kryss *;OS;;ja;;;x", "1;Åsa;Kryss *;EK;;;;;"])
  expect lines_after(file, :paste(3, " å-sa ", "KRYSS*", "AL;Träd\nYR")) == [
    "3;Åsa;Kryss *;OS;;ja;;;x",
    "1;Åsa;Kryss *;EK;;;;;",
    "3;Åsa;Kryss *;AL;Träd;yes;;;",
    "3;Åsa;Kryss *;YR;;yes;;;",
  ]
  expect lines_after(file, :paste(2, "asa", "Kryss **", "AL"))[2] == "2;asa;Kryss **;AL;;yes;;;"
}

test "a file gets just the columns that a paste needs" {
  file = sheet.read_contents("Answer,issue,setter,puzzle,\nOS,1,Siv,Mini,x")
  expect revise(file, :paste(2, "Siv", "Mini", "EK\nAL;;Träd")).grid.write().lines() == [
    "Answer,issue,setter,puzzle,,draft,picture", "OS,1,Siv,Mini,x,,", "EK,2,Siv,Mini,,yes,",
    "AL,2,Siv,Mini,,yes,Träd",
  ]
}

test "what's pasted is read back as it was written, whatever a spreadsheet makes of it" {
  clue = each("-ändelse", "'-ändelse", "=1+1", "\"Å\"; ä", "'", "a,=b")
  pasted = revise(file_of(["1;Siv;Mini;OS;;;;;"]), :paste(2, "@Bo", "Mini", "EK\t{clue}"))
  expect pasted.archive.entries[1]
    == Entry { issue: 2, setter: "@Bo", puzzle: "Mini", answer: "EK", clue, is_draft: true, row: 1 }
}

test "a paste is refused without names or lines, and in a printed issue" {
  file = file_of(["5;Siv;Mini;OS;;;;;"])
  expect refusal(file, :paste(6, " ", "Mini", "EK")) == "Choose or type a setter."
  expect refusal(file, :paste(6, "Siv", "", "EK")) == "Choose or type a puzzle type."
  expect refusal(file, :paste(6, "Siv", "Mini", "\n \n")) == "There are no lines to add."
  expect refusal(file, :paste(5, "Siv", "Mini", "EK")) == "Issue 5 is printed."
}

test "a change is refused if its file couldn't be opened" {
  long = file_of(["1;Siv;Mini;OS;;;;;", "599;Siv;Mini;EK;;;;;"])
  expect refusal(long, :paste(600, "Siv", "Mini", "AL")) == "It was made."
  expect refusal(long, :paste(601, "Siv", "Mini", "AL"))
    .starts_with("That would give a file that can't be opened. It spans more than 600 issues.")
  expect refusal(file_of(["1000000;Siv;Mini;OS;;;;;"]), :paste(1_000_001, "Siv", "Mini", "AL"))
    .starts_with("That would give a file that can't be opened. Row 3: its issue")
}

fn entry_at(file: Contents, row: Int) -> Entry {
  file.archive.entries.first_where(it => it.row == row) else panic("row {row} has no entry")
}

test "of two entries that are alike, just the chosen one is changed or removed" {
  rows: List<Text> = [
    "1;Siv;Mini;EK;;;;;",
    "2;Siv;Mini;OS;Lukt;ja;;;a",
    "2;siv;Mini;OS;Lukt;ja;;;b",
  ]
  file = file_of(rows)
  expect lines_after(file, :remove(entry_at(file, 1))) == [rows[0], rows[2]]
  expect lines_after(file, :rewrite(entry_at(file, 2), Texts { answer: "OS", clue: " Spel " }))
    == [rows[0], rows[1], "2;siv;Mini;OS;Spel;ja;;;b"]
}

test "removing a puzzle leaves its setter's other types and issues, and other setters' of its type" {
  kept: List<Text> = [
    "1;Siv;Mini;EK;;;;;", "2;Siv;Maxi;AL;;ja;;;", "2;Bo;Mini;YR;;ja;;;", "3;Siv;Mini;ÖL;;ja;;;",
  ]
  file = file_of(["2;Siv;Mini;OS;;ja;;;"] + kept + ["2;siv;MINI;UR;;ja;;;x"])
  expect lines_after(file, :remove_puzzle(2, "Siv", "Mini")) == kept
}

test "what a draft's row says about its word stays with that word" {
  file = file_of(["2;Siv;Mini;ÅRET;I fjol;ja;ÅR;year;x", "1;Siv;Mini;ÅRET;;;;;"])
  (entry, listing) = (entry_at(file, 0), ";;;ÅRET;;;ÅR;year;")
  expect lines_after(file, :remove(entry)) == [listing, "1;Siv;Mini;ÅRET;;;;;"]
  expect lines_after(file, :rewrite(entry, Texts { answer: "EKA" }))
    == ["2;Siv;Mini;EKA;;ja;;;x", listing, "1;Siv;Mini;ÅRET;;;;;"]
  expect lines_after(file, :rewrite(entry, Texts { answer: "Året" }))
    == ["2;Siv;Mini;Året;;ja;ÅR;year;x", "1;Siv;Mini;ÅRET;;;;;"]
}

test "an entry can't lose its answer, or be changed once it's printed or another has its row" {
  file = file_of(["1;Siv;Mini;EK;;;;;", "2;Siv;Mini;OS;;ja;;;"])
  (printed, draft) = (entry_at(file, 0), entry_at(file, 1))
  expect refusal(file, :rewrite(draft, Texts { answer: " ? " }))
    == "An entry has to have an answer."
  changes: List<Change> = [
    :remove(printed),
    :rewrite(printed, Texts { answer: "AL" }),
    :remove_puzzle(1, "Siv", "Mini"),
    :remove(Entry { ..draft, answer: "AL" }),
  ]
  expect changes.all(it => refusal(file, it) == "That's no longer in the draft as it was.")
}

test "only the earliest draft can be printed" {
  file = file_of(["5;Siv;Mini;AL;;ja;;;", "1;Siv;Mini;EK;;;;;", "3;Siv;Mini;OS;;ja;;;x"])
  expect lines_after(file, :print(3))
    == ["5;Siv;Mini;AL;;ja;;;", "1;Siv;Mini;EK;;;;;", "3;Siv;Mini;OS;;;;;x"]
  expect refusal(file, :print(each(1, 2, 4, 5))).starts_with("Only the earliest issue")
}

const answers: List<Text> = ["ÅRET", "året", "ÅR", "OS"]

type Answer = Int where 0 <= it < 4
type SmallIssue = Int where 1 <= it <= 3
data DrawnRow { issue: SmallIssue, answer: Answer, is_sivs: Bool, lists: Bool, means: Bool }

// Each row's note is its position, so that it can be found again.
fn drawn_file(rows: [DrawnRow]) -> Contents {
  lines = List.filled_by(rows.size, at => {
    it = rows[at]
    (setter, draft) = (if it.is_sivs { "Siv" } else { "Bo" }, if it.issue > 1 { "ja" } else { "" })
    form_of = if not it.lists { "" } else if it.answer < 3 { "ÅR" } else { "-" }
    meaning = if it.means { "meaning {at}" } else { "" }
    "{it.issue};{setter};Mini;{answers[it.answer]};Lukt;{draft};{form_of};{meaning};{at}"
  })

  file_of(lines + ["1;Siv;Mini;EK;;;;;last", "3;Siv;Mini;EK;;ja;;;draft"])
}

// Returns each entry with its note, in place of its row's position.
fn noted(file: Contents) -> List<(Entry, Text)> {
  file.archive.entries.map(it => {
    (Entry { ..it, row: 0 }, file.grid.columns.get(file.grid.rows[it.row], "notes"))
  })
}

test "a change leaves the word list, and each other entry with its note and its place" (
  rows: List<DrawnRow>,
  pick: u8,
  answer: Answer,
) {
  file = drawn_file(rows)
  drafts = file.archive.entries.filter(it => it.is_draft)
  entry = drafts[Int(pick) % drafts.size]
  at = file.archive.entries.find(entry) else panic("it's one of them")
  var expected = noted(file)
  change: Change = match each(0..4) {
    0 => {
      _ = expected.remove(at)
      :remove(entry)
    }
    1 => {
      expected.retain(it => (it.0.issue, it.0.setter) != (entry.issue, entry.setter))
      :remove_puzzle(entry.issue, entry.setter, "Mini")
    }
    2 => {
      expected[at].0 = Entry { ..expected[at].0, answer: answers[answer], clue: "", picture: "Älg" }
      :rewrite(entry, Texts { answer: answers[answer], picture: "Älg" })
    }
    else => :let_stand(entry, :clue, 1)
  }

  changed = revise(file, change)
  expect_same_when_downloaded(changed)
  expect noted(changed) == expected
  expect changed.archive.lexicon == file.archive.lexicon
  expect changed.archive.lexicon.forms_of("ÅR") == file.archive.lexicon.forms_of("ÅR")
}

// Each of these means something to a CSV reader, a spreadsheet or the let_stand column.
const pieces: List<Text> = [
  "å",
  "'",
  "-",
  "=",
  "+",
  "@",
  ",",
  ";",
  "|",
  ":",
  "\"",
  "\n",
  "\r",
  "\t",
  " ",
  "1",
  "\u{feff}",
  "\u{0}",
]

type Piece = Int where 0 <= it < 18
type Typed = List<Piece> where it.size <= 5

test "whatever is typed and let stand, the download is read just as the page has it" (
  name: Typed,
  answer: Typed,
  clue: Typed,
) {
  texts = [name, answer, clue].map(typed => typed.map(at => pieces[at]).join(""))
  separator = each(",", ";", "\t", "|")
  var file = sheet.read_contents("setter;issue;puzzle;answer\nBo;1;Mini;EK".replace(";", separator))
  file = revise(file, :paste(2, "{texts[0]}x", "x{texts[0]}", "OS"))
  file = revise(file, :rewrite(entry_at(file, 1), Texts { answer: "{texts[1]}x", clue: texts[2] }))
  for kind in Kind.all { file = revise(file, :let_stand(entry_at(file, 1), kind, 3)) }
  expect_same_when_downloaded(file)
  expect file.stands.get(1) == Kind.all.map(kind => Stand {
    kind,
    subject: file.archive.subject(kind, entry_at(file, 1)),
    gap: 3,
  })
}
