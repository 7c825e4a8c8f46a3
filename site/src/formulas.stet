// A download has a ' before whatever a spreadsheet would run as a formula, such as "-ändelse", and
// opening takes off just those. The CSV library finds the formulas. But it also marks the start of
// some cells that are none, and takes the ' off '007', so a cell's start is settled here.
import csv

// Whether the library may put a ' before this cell for another reason than a formula.
pub fn has_odd_start(cell: Str) -> Bool {
  match cell.bytes.first() {
    some('\'' | '\t' | '\r' | '\n') => true
    some('s' | 'S') => cell.starts_with_no_case_ascii("sep=")
    else => false
  }
}

// A formula that has a ' of the editor's own gets one more, so that it reads back with theirs.
pub fn guarded(cell: Str) -> Text {
  if not has_sign(cell) { return cell }
  (count, bare) = leading_apostrophes(cell)
  marked = marked_by_library(bare)
  "'".repeat(count) + if has_odd_start(bare) { leading_apostrophes(marked).1 } else { marked[..] }
}

pub fn unguarded(cell: Str) -> Text {
  if not (cell.has('\'') and has_sign(cell)) { return cell }
  (count, marked) = leading_apostrophes(cell)
  bare = csv.unescape_formula(marked)
  is_guarded = count > 0 and not has_odd_start(bare) and marked_by_library(bare).starts_with("'")
  "'".repeat(if is_guarded { count - 1 } else { count }) + bare
}

// Returns how many there are, and what follows them.
fn leading_apostrophes(cell: Str) -> (Int, Str) {
  count = cell.bytes.find_where(it => it != '\'') else cell.size
  (count, cell[count..])
}

// Asking the library is slow, and no formula lacks one of these. 0xef begins their full-width
// forms.
fn has_sign(cell: Str) -> Bool { cell.bytes.any(it => it is '=' | '@' | '+' | '-' | 0xef) }

fn marked_by_library(cell: Str) -> Text {
  var out = csv.Writer.for_people(',')
  out.write_row(["x", cell])
  rows = csv.rows(out.take_text(), ',') catch _ { panic("the library reads what it writes") }
  rows[0][1]
}
