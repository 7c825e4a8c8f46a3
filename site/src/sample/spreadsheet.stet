// The made-up archive has no file, so this makes the cells that it would have.
import ../archive { Archive }
import ../first_row { optional, required }
import ../grid { Columns, Grid, Row }
import ../sheet { Contents }
import ./magazine

pub fn contents() -> Contents {
  sheet.read_grid(grid_of(magazine.archive())) catch _ { panic("it's a valid archive") }
}

// Returns a row for each entry, and then for each word in the word list.
pub fn grid_of(source: Archive) -> Grid {
  names = required + optional
  var cells = Grid { separator: ',', columns: Columns { headings: names, names } }
  for it in source.entries {
    add_row(edit cells, [
      ("issue", "{it.issue}"),
      ("setter", it.setter),
      ("puzzle", it.puzzle),
      ("answer", it.answer),
      ("clue", it.clue),
      ("picture", it.picture),
      ("draft", if it.is_draft { "yes" } else { "" }),
    ])
  }

  for form, word in source.lexicon.words {
    meaning = source.lexicon.meaning_of(form)
    add_row(edit cells, [("answer", form), ("form_of", word), ("meaning", meaning)])
  }

  for word, meaning in source.lexicon.meanings {
    if not source.lexicon.words.has(word) {
      add_row(edit cells, [("answer", word), ("meaning", meaning)])
    }
  }

  cells
}

fn add_row(edit cells: Grid, filled: [(Text, Text)]) {
  var row = List.filled(cells.columns.names.size, Text(""))
  for (column, text) in filled { cells.columns.put(edit row, column, text) }
  cells.rows.push(row)
}
