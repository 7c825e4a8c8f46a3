// The cells of the editor's spreadsheet, whether or not the page reads them. A change is made here,
// so that the download can take the spreadsheet's place.
import csv
import ./formulas

// A row may stop short of the last column, and the cells that it lacks are empty.
pub type Row = List<Text>

// `headings` are as they were written, and `names` are the same as they're looked up.
pub data Columns { headings: List<Text>, names: List<Text> }

pub fn Columns.get(self, row: Row, name: Str) -> Text {
  at = @names.find_where(it => it == name) else return ""
  row.get(at) else ""
}

// A column is only added once there's something to put in it.
pub fn Columns.put(edit self, edit row: Row, name: Str, value: Str) {
  claim @get(row, name) == value
  claim @names.starts_with(old @names) and @headings.starts_with(old @headings)

  // No other cell changes, whether or not its column is read.
  claim every at, cell in old row { @names.get(at) == name or row.get(at) == cell }

  if not @names.has(name) {
    if value.is_empty() { return }
    @headings.push(name)
    @names.push(name)
  }

  at = @names.find_where(it => it == name) else panic("the column was just added")
  if row.size <= at { row.grow_by(at + 1 - row.size, "") }
  row[at] = value
}

// Puts any number of rows in the place of each row that `replaced` has the position of.
pub fn replace_rows(rows: [Row], replaced: Map<Int, List<Row>>) -> List<Row> {
  claim result == range_list(0, rows.size).flat_map(at => in_place_of(at, rows, replaced))

  var kept = List<Row>()
  for at, row in rows {
    if replaced.get(at) is some(others) { kept += others } else { kept.push(row) }
  }

  kept
}

spec fn in_place_of(at: Int, rows: [Row], replaced: Map<Int, List<Row>>) -> [Row] {
  if replaced.get(at) is some(others) { return others }
  if rows.get(at) is some(row) { [row] } else { [] }
}

// No cell has the ' that keeps a spreadsheet from running it as a formula. `write` adds those.
pub data Grid { separator: csv.Separator, columns: Columns, rows: List<Row> = [] }

pub fn Grid.write(self) -> Text {
  var text = formulas.write_row(@columns.headings, @separator)
  for row in @rows {
    missing = @columns.headings.size - row.size
    if missing == 0 {
      text += formulas.write_row(row, @separator)
    } else {
      text += formulas.write_row(row + List.filled(missing, Text("")), @separator)
    }
  }

  text
}

// Without the mark at its start, Excel takes the file for another encoding and garbles å, ä and ö.
pub fn Grid.download(self) -> Text { "\u{feff}{@write()}" }
