// Reads a puzzle that's pasted as text, with an entry on each line.
import unicode
import ./spelling { spell }

// What a setter wrote for one entry.
pub data Texts { answer: Text, clue: Text = "", picture: Text = "" }

// Lines count from 1, blank ones too.
pub type BadLine = no_answer(line: Int) | semicolon_in_answer(line: Int) | too_long(line: Int)

pub fn read_lines(text: Str) -> List<Texts> fails BadLine {
  // No line is dropped in silence, and none gives an entry without an answer.
  claim if succeeds {
    result.size == text.lines().count(line => not unicode.trim(line).is_empty())
      and result.all(it => not spell(it.answer).is_empty())
  }

  // An answer with its clue run into it would be a new word, and so would never be warned.
  claim if succeeds { result.all(it => not it.answer.has(';')) }

  var found = List<Texts>()
  is_tabbed = text.lines().any(has_text_after_tab)
  for at, line in text.lines() {
    if unicode.trim(line).is_empty() { continue }
    found.push(read_line(line, is_tabbed, at + 1))
  }

  found
}

fn has_text_after_tab(line: Str) -> Bool {
  line.cut('\t').1 is some(rest) and not unicode.trim(rest).is_empty()
}

fn read_line(line: Str, is_tabbed: Bool, number: Int) -> Texts fails BadLine {
  parts = if is_tabbed { line.split('\t').list() } else { line.split(';').list() }
  cells: List<Text> = parts.map(it => Text(unicode.trim(it)))
  answer = cells.first() else ""
  if spell(answer).is_empty() { fail BadLine.no_answer(number) }
  if answer.has(';') { fail BadLine.semicolon_in_answer(number) }

  // A selection in a spreadsheet may have empty cells at its end.
  if cells.size > 3 and cells[3..].any(it => not it.is_empty()) { fail BadLine.too_long(number) }
  Texts { answer, clue: cells.get(1) else "", picture: cells.get(2) else "" }
}
