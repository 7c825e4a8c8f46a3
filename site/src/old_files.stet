// Reads what earlier versions of the page wrote. Those kept every ' that the CSV library puts
// before a cell, where formulas.stet keeps only the ones before a formula.
import csv
import ./first_row
import ./grid { Columns, Grid, Row }
import ./own_file { OwnFile }

// An old download has a ' before a tab or a line break, which isn't part of the text. Nothing says
// which version wrote a download, so this applies to every file.
pub fn without_old_mark(cell: Str) -> Str {
  if cell.bytes is ['\'', '\t' | '\r' | '\n', ..] { cell[1..] } else { cell }
}

// Returns a saved file's text as this version would have saved it. A change that was saved without
// `keeps_apostrophes` has ''007' for the cell '007'. A file that was never changed is the editor's
// own text, whichever version saved it.
pub fn text_of(file: OwnFile) -> Text {
  if file.keeps_apostrophes or file.version.is_empty() { file.text } else { rewritten(file.text) }
}

fn rewritten(text: Str) -> Text {
  if not text.has('\'') { return text }
  separator = first_row.separator_of(text)
  marked = csv.rows(text, separator) catch _ { return text }
  rows: List<Row> = marked.map(row => row.map(it => csv.unescape_formula(it)))
  columns = Columns { headings: rows[0], names: [] }
  Grid { separator, columns, rows: rows[1..] }.write()
}
