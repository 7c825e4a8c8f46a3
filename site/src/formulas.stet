// A download has a ' before whatever a spreadsheet would run as a formula, such as "-ändelse", and
// opening takes off just those. The CSV library finds the formulas. But it also marks the start of
// some cells that are none, and takes the ' off '007', so a cell's start is settled here.
//
// That's all of today's rule for apostrophes. old_files.stet reads what earlier versions wrote.
import csv
import unicode

// Returns a row as a line of CSV, with its line ending, in which no cell runs as a formula.
pub fn write_row(cells: [Text], separator: csv.Separator) -> Text {
  if not cells.any(it => has_odd_start(it)) { return written_by_library(cells, separator) }

  // Every cell is quoted, so that none can start a formula in the next. The library only does that
  // along with its own marks.
  quoted = cells.map(it => "\"{guarded(it).replace("\"", "\"\"")}\"")
  "{quoted.join("{Char(separator)}")}\r\n"
}

// Returns a cell of a file without the apostrophes that `write_row` would have added.
pub fn unguarded(cell: Str) -> Text {
  if not (cell.has('\'') and has_sign(cell)) { return cell }
  (count, marked) = leading_apostrophes(cell)
  bare = csv.unescape_formula(marked)
  is_guarded = count > 0 and not has_odd_start(bare) and marked_by_library(bare).starts_with("'")
  "'".repeat(if is_guarded { count - 1 } else { count }) + bare
}

// A spreadsheet may have a ' before a number, to keep it as text. That stays in the cell.
pub fn read_number(cell: Str) -> Int? { unicode.trim(cell.strip_prefix("'") else cell).to_int() }

// Whether the library may put a ' before this cell for another reason than a formula.
fn has_odd_start(cell: Str) -> Bool {
  match cell.bytes.first() {
    some('\'' | '\t' | '\r' | '\n') => true
    some('s' | 'S') => cell.starts_with_no_case_ascii("sep=")
    else => false
  }
}

// A formula that has a ' of the editor's own gets one more, so that it reads back with theirs.
fn guarded(cell: Str) -> Text {
  if not has_sign(cell) { return cell }
  (count, bare) = leading_apostrophes(cell)
  marked = marked_by_library(bare)
  "'".repeat(count) + if has_odd_start(bare) { leading_apostrophes(marked).1 } else { marked[..] }
}

// Returns how many there are, and what follows them.
fn leading_apostrophes(cell: Str) -> (Int, Str) {
  count = cell.bytes.find_where(it => it != '\'') else cell.size
  (count, cell[count..])
}

// Asking the library is slow, and no formula lacks one of these. 0xef begins their full-width
// forms.
fn has_sign(cell: Str) -> Bool { cell.bytes.any(it => it is '=' | '@' | '+' | '-' | 0xef) }

fn marked_by_library(cell: Str) -> Text {
  line = written_by_library(["x", cell], ',')
  rows = csv.rows(line, ',') catch _ { panic("the library reads what it writes") }
  rows[0][1]
}

fn written_by_library(cells: [Text], separator: csv.Separator) -> Text {
  var out = csv.Writer.for_people(separator)
  out.write_row(cells)
  out.take_text()
}
