// A file's first row, which names its columns and shows what separates its cells.
import csv
import unicode

pub const required: List<Text> = ["issue", "setter", "puzzle", "answer"]
pub const optional: List<Text> = ["clue", "picture", "draft", "form_of", "meaning"]
pub const separators: List<csv.Separator> = [',', ';', '\t', '|']

// Returns a reader of the other rows, whose columns are named as they're looked up.
pub fn reader(text: Str, separator: csv.Separator) -> csv.Reader {
  var rows = csv.named_reader(text, separator)
  rows.rename_columns(name => unicode.name_key(name))
  rows
}

// The first row decides if it can, since a guess from the others is misled by what's in the clues.
pub fn separator_of(text: Str) -> csv.Separator {
  for separator in separators {
    rows = reader(text, separator) catch _ { continue }
    if required.all(name => rows.names.has(name)) { return separator }
  }

  csv.guess_separator(text)
}
