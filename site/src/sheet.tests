import ./first_row { separators }
import ./helpers
import ./sample/spreadsheet

const header = "issue,setter,puzzle,answer,draft,form_of\n"

fn refusal(text: Str) -> Text {
  _ = parse(text) catch problem { return problem.reason }
  "It was read."
}

fn download(text: Str) -> Text { read_contents(text).grid.download() }

fn ignored_columns(text: Str) -> List<Column> { read_contents(text).ignored_columns() }

test "a form's meaning goes to its word, even if the form is only listed in a later row" {
  rows: List<Text> = ["1,Siv,Mini,Året,,year", "2,Siv,Mini,Året,År,"]
  for ordered in [rows, rows.reversed()] {
    text = "issue,setter,puzzle,answer,form_of,meaning\n{ordered.join("\n")}"
    opened = parse(text)
    expect opened.lexicon.meaning_of("ÅR") == "year"
    expect parse(download(text)) == opened
  }
}

test "a Swedish spreadsheet is read, with its semicolons and loose typing" {
  opened = parse(
    "Answer; Issue ;Setter;Puzzle;Draft;Form_of;Meaning\r\n"
      + "året;8; Åsa ;Mini;nej;år;year\r\n;;;;;;\r\nÅR;9;åsa;MINI;Ja;;\r\nÅR;7;Asa;Mini;;;\r\n"
  )
  expect opened.entries.map(it => (it.issue, it.setter, it.puzzle, it.is_draft))
    == [(7, "Asa", "Mini", false), (8, "Åsa", "Mini", false), (9, "Åsa", "Mini", true)]
  expect opened.lexicon.forms_of("ÅR") == ["ÅR", "ÅRET"]
  expect opened.lexicon.meaning_of("ÅR") == "year"
}

test "setters, puzzle types and listed forms keep their å, ä and ö" {
  names: List<Text> = ["Mar", "Mår", "Mär", "Mor", "Mör"]
  opened = parse(header + names.map(it => "1,{it},{it},{it}en,,{it}").join("\n"))
  expect opened.entries.map(it => (it.setter, it.puzzle)) == names.map(it => (it, it))
  expect opened.entries.map(it => opened.subject(:answer, it))
    == ["MAR", "MÅR", "MÄR", "MOR", "MÖR"]
}

// Each is a name's two halves. The first two differ only by a ring.
const halves: List<(Text, Text)> = [("Åsa", "Berg"), ("Asa", "Berg"), ("Asa", "Borg")]
const joints: List<Text> = [" ", "  ", "\u{a0}", "-", "\u{2011}", "\u{ad}", " \u{200b}", ""]

type Name = Int where 0 <= it < 3
type Joint = Int where 0 <= it < 8
data Typing { name: Name, joint: Joint, is_loud: Bool, has_dot: Bool }

fn typed(it: Typing, dot: Str) -> Text {
  text = "{halves[it.name].0}{dot}{joints[it.joint]}{halves[it.name].1}"
  if it.is_loud { unicode.nfd(unicode.upper(text)) } else { text }
}

test "rows have one setter, and one puzzle type, just if they mean the same name" (
  one: Typing,
  other: Typing,
) {
  rows = [one, other].map(it => {
    "1,{typed(it, if it.has_dot { "." } else { "" })},{typed(it, "")},OS,,"
  })

  read = parse(header + rows.join("\n")).entries
  expect (read[0].setter == read[1].setter) == (one.name == other.name)
  expect (read[0].puzzle == read[1].puzzle) == (one.name == other.name)
}

test "puzzle types that differ only by their stars stay apart" {
  types: List<Text> = ["Kryss", "Kryss *", "Kryss **", "***"]
  opened = parse(header + types.map(it => "1,Siv,{it},OS,,").join("\n"))
  expect opened.entries.map(it => it.puzzle) == types
}

test "a question mark still counts in a puzzle type, and in a setter's name that has no letters" {
  names: List<(Text, Text)> = [("?", "Kryss?"), ("??", "Kryss"), ("-", "?")]
  opened = parse(header + names.map(it => "1,{it.0},{it.1},OS,,").join("\n"))
  expect opened.entries.map(it => (it.setter, it.puzzle)) == names
}

test "a row that only lists a word may have a question mark where it may have a dash" {
  blank = each("-", "?")
  opened = parse(
    "issue,setter,puzzle,answer,clue,picture,form_of\n1,Siv,Mini,OS,,,\n,,,ÅRET,{blank},{blank},ÅR"
  )
  expect opened.lexicon.word_of("ÅRET") == "ÅR"
}

test "only the word list can join two answers that differ by a vowel" {
  rows = "{header}1,Siv,Mini,Man,,\n2,Siv,Mini,Män,,\n3,Siv,Mini,Mån,,\n"
  (unlisted, listed) = (parse(rows), parse("{rows},,,män,,man"))
  expect unlisted.entries.map(it => unlisted.subject(:answer, it)) == ["MAN", "MÄN", "MÅN"]
  expect listed.entries.map(it => listed.subject(:answer, it)) == ["MAN", "MAN", "MÅN"]
}

test "a bad row is refused, with its number" {
  expect refusal("{header}1,Siv,Mini,OS,,\n3/26,Siv,Mini,OS,,")
    == "Row 3: its issue has to be a running number, such as 148."
  expect refusal("{header},Siv,Mini,OS,,")
    == "Row 2: its issue has to be a running number, such as 148."
  expect refusal("{header}1,,Mini,OS,,") == "Row 2: it has no setter."
  expect refusal("{header}1,Siv,Mini,?,,") == "Row 2: it has no answer."
  expect refusal("{header}1,Siv,Mini,OS,maybe,") == "Row 2: its draft has to be yes, no or blank."
  expect refusal("{header},,,ÅREN,,ÅR\n,,,ÅREN,,ÅRE") == "Row 3: ÅREN is already listed under ÅR."
}

test "a word that's listed as itself and as a form is refused in words that make sense" {
  expect refusal("{header},,,ÅRENS,,ÅREN\n,,,ÅREN,,ÅR")
    == "Row 3: an earlier row has ÅREN as its form_of, so ÅREN can't be a form of ÅR."
}

test "any two listings that clash are refused by naming two different words" {
  words: List<Text> = ["EK", "OS", "ÅR"]
  rows = [(each(0..3), each(0..3)), (each(0..3), each(0..3))].map(
    ((form, word)) => "1,Siv,Mini,{words[form]},,{words[word]}"
  )
  reason = refusal(header + rows.join("\n"))
  expect reason == "It was read." or words.count(word => reason.contains(word)) == 2
}

// A spreadsheet saves merged cells like this.
test "a use isn't dropped because only the row above names its issue, setter and puzzle" {
  reason = "Row 3: it has no issue, setter or puzzle. Fill those in on every row that's a use."
  expect refusal("issue,setter,puzzle,answer\n1,Siv,Mini,OS\n,,,EMÅN") == reason
  expect refusal("issue,setter,puzzle,answer,form_of\n1,Siv,Mini,OS,-\n,,,EMÅN,-") == reason
  expect refusal("issue,setter,puzzle,answer,clue,form_of\n1,Siv,Mini,OS,,\n,,,ÅRET,I fjol,ÅR")
    == reason
}

test "whichever cells of a row are blank, it's refused or all the rest is kept" {
  full: List<Text> = ["2", "Bo", "Maxi", "ÅRET", "I fjol", "Kalender", "yes", "TID", "year"]
  blanks = each(0..512)
  row: List<Text> = List.filled_by(9, at => if (blanks >> at) & 1 == 1 { "" } else { full[at] })
  text = "{(required + optional).join(",")}\n1,Siv,Mini,OS,,,,,\n{row.join(",")}"
  _ = parse(text) catch _ {
    is_use = row[..4] == full[..4]
    is_listing = row[..7].join("") == "ÅRET" and not row[7..].join("").is_empty()
    expect not is_use and not is_listing
    return
  }

  written = spreadsheet.grid_of(parse(text)).write()
  expect row.filter(cell => not written.contains(cell)) == []
}

test "an ignored column is found by any row, and spaces are nothing" {
  separator = each(",", ";", "\t", "|")
  text = "\u{feff}Sida,issue,setter,puzzle,answer,Notes, ,Meaning,\n\n"
    + "4,1,Siv,Mini,OS,\u{a0},,,\n,,,,EK, ,-,oak,0"
  expect ignored_columns(text.replace(",", separator)).map(it => (it.number, it.heading))
    == [(1, "Sida"), (7, " "), (9, "")]
}

// Each of these is a heading that's read, or a near miss.
const headings: List<Text> = [
  "clue", "Clues", " PICTURE ", "picture\u{200b}", "Draft", "Drafts", "Form_of", "Form of",
  "meaning", "Méaning", "'clue", "",
]

type Heading = Int where 0 <= it < 12

// This asks the reader itself, by emptying the cell, and so doesn't trust the list of headings.
test "a column that has something in it is either read or named, and never both" (
  drawn: List<(Heading, Bool)>,
) {
  columns = Map.of(drawn, it => it).entry_list()
  first = "issue,setter,puzzle,answer{columns.map(it => ",{headings[it.key]}").join("")}"
  rows = "{first}\n1,Siv,Mini,OS{",".repeat(columns.size)}\n2,Siv,Mini,EK"
  cells: List<Text> = columns.map(it => if it.value { ",ja" } else { "," })
  text = rows + cells.join("")
  for at, column in columns {
    var emptied = copy cells
    emptied[at] = ","
    matters = parse(rows + emptied.join("")) != parse(text)
    expect ignored_columns(text).any(it => it.number == at + 5) == (column.value and not matters)
  }
}

test "a file that isn't an archive is refused" {
  expect refusal("") == "The first row has to name a column “issue”."
  expect refusal("issue,setter,answer\n") == "The first row has to name a column “puzzle”."
  expect refusal(header) == "It needs at least one row from a published issue."
  expect refusal("{header}1,Siv,Mini,\"OS").starts_with("That isn't a CSV file that can be read")
  expect refusal("{header}1,Siv,Mini,OS,yes,\n2,Siv,Mini,OS,,").starts_with("Issue 1 has a draft")
  expect refusal("{header}202501,Siv,Mini,OS,,\n203501,Siv,Mini,OS,,").starts_with("It spans more")
}

test "no text makes it panic" (text: Text) {
  expect not refusal(text).is_empty() and not refusal("{header}{text}").is_empty()
}

// The download puts a ' before such a cell, so that a spreadsheet doesn't run it as a formula.
test "a clue that starts with a dash or an equals sign reads back as it was" {
  text = "issue,setter,puzzle,answer,clue,picture\n1,@siv,Mini,NING,-ändelse,=\n"
  expect download(text).contains("'-ändelse")
  expect parse(download(text)).entries.map(it => (it.setter, it.clue, it.picture))
    == [("@siv", "-ändelse", "=")]
}

test "a ' is taken off only where a download would have put it" {
  cells: List<Text> = ["' 1x", "'-5", "'+46 70 123", "'true", "'-a", "''=a", "a;'@b", "'＝a"]
  opened =
    parse("issue,setter,puzzle,answer,clue\n" + cells.map(it => "1,Siv,Mini,OS,{it}").join("\n"))
  expect opened.entries.map(it => it.clue) == cells[..4].list() + ["-a", "'=a", "a;@b", "＝a"]
}

test "an earlier version's download still opens, with its ' before a tab" {
  expect parse("{header}1,Siv,Mini,OS,,\n2,'\tBo,Mini,EK,'\tyes,").entries
      .map(it => (it.setter, it.is_draft))
    == [("Siv", false), ("Bo", true)]
}

test "an issue's number may have a ' before it" {
  text = "{header}'12,Siv,Mini,OS,,"
  expect parse(text).entries[0].issue == 12 and download(text).contains("\"'12\"")
}

test "the first row decides the separator, whatever is in the clues" {
  for separator in separators {
    var out = csv.Writer.for_programs(separator)
    out.write_row(["issue", "setter", "puzzle", "answer", "clue", "picture", "draft", "meaning"])
    out.write_row(["20", "Siv", "Mini", "OS", "", "", "", ""])
    for _ in 0..4 { out.write_row(["1", "x", "x", "x", "\n;", "", "", "\n;"]) }
    expect parse(out.take_text()).entries.map(it => it.clue) == [";", ";", ";", ";", ""]
  }
}

// Each of these means something to a CSV reader or to a spreadsheet, or has to be spelled.
const pieces: List<Text> = [
  "å",
  "A",
  "o\u{308}",
  "'",
  "-",
  "=",
  "+",
  "@",
  ",",
  ";",
  "\"",
  "\n",
  "\t",
  " ",
  "1",
  "|",
]

type Piece = Int where 0 <= it < 16
type Cell = List<Piece> where it.size <= 5
data DrawnRow { issue: helpers.SmallIssue, setter: Cell, answer: Cell, clue: Cell, picture: Cell }

fn text_of(drawn: Cell) -> Text { drawn.map(at => pieces[at]).join("") }

test "any archive that's downloaded reads back the same" (rows: List<DrawnRow>) {
  var out = csv.Writer.for_programs(separators[each(0..4)])
  out.write_row([
    "issue", "setter", "puzzle", "answer", "\nclue", "picture", "draft", "meaning", "=x",
  ])
  out.write_row(["20", "Siv", "Mini", "OS", "", "", "", "", ""])
  out.write_row(["\t", "", "", "", "", "", "", "", ""])
  for row in rows {
    (name, answer) = ("{text_of(row.setter)}x", "{text_of(row.answer)}x")
    (clue, picture) = (text_of(row.clue), text_of(row.picture))
    draft = if row.issue > 20 { "ja" } else { "" }
    out.write_row(["{row.issue}", name, name, answer, clue, picture, draft, clue, picture])
  }

  text = out.take_text()
  opened = read_contents(text)
  expect opened.archive.entries.size == rows.size + 1
  expect read_contents(download(text)) == opened
}

// Whether `after` is `before`, but for a ' put before a formula's sign where there was none.
fn is_only_guarded(before: [u8], after: [u8]) -> Bool {
  var matched = 0
  for at, byte in after {
    if before.get(matched) == byte {
      matched += 1
      continue
    }

    is_before_sign = after[at + 1..].trim().first() is some('=' | '@' | '+' | '-')
    if byte != '\'' or not is_before_sign or after.get(at - 1) == '\'' { return false }
  }

  matched == before.size
}

// Downloads a file of these rows, and then that download.
fn expect_cells_kept(rows: [List<Text>], separator: csv.Separator) {
  var out = csv.Writer.for_programs(separator)
  for row in rows { out.write_row(row) }
  first = download(out.take_text())
  downloaded = csv.rows(first, separator)
  expect downloaded.map(it => it.size) == rows.map(it => it.size)
  for at, row in rows {
    for column, cell in row {
      expect is_only_guarded(cell.bytes, downloaded[at][column].bytes)

      // Nothing runs, even in a spreadsheet that's set to another separator.
      for part in downloaded[at][column]
          .replace(";", ",")
          .replace("\t", ",")
          .replace("\n", ",")
          .split(',') {
        expect not ["=", "@", "-A", "+A"].any(start => part.starts_with(start))
      }
    }
  }

  expect download(first) == first
}

test "a download changes no cell of up to four signs, but to put a ' before a formula" {
  var cells: List<Text> = [""]
  for _ in 0..4 {
    cells = cells.flat_map(
      cell => ["", "'", "-", "=", "1", "A", ",", "\"", "\t", " "].map(it => "{cell}{it}")
    )
  }

  rows: List<List<Text>> = cells.map(cell => ["1", "Siv", "Mini", "OS", cell])
  expect_cells_kept([required + ["clue"]] + rows, separators[each(0..4)])
}

test "nor does it change a heading, an ignored cell or a blank row" (
  heading: Cell,
  notes: List<(Cell, Cell)>,
) {
  space = each("", " ", "\t", "\r\n")
  var rows: List<List<Text>> = [
    required.map(it => "{space}{it}") + ["{text_of(heading)}x", "sep=;"],
  ]
  rows.push(["1", "Siv", "Mini", "OS", "'true", "'+46 70 123"])
  rows.push(List.filled(6, Text(space)))
  for (one, other) in notes {
    rows.push(["1", "Siv", "Mini", "OS", text_of(one), text_of(other)])
  }

  expect_cells_kept(rows, ';')
}
