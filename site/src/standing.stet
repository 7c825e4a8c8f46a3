// The warnings that the editor lets stand. These are kept apart from the archive, so nothing that's
// measured can depend on them.
import ./archive { Kind }

// The column that has them.
pub const column = "let_stand"

// A use of `subject` may stand, for as long as its gap is at least `gap`.
pub data Stand { kind: Kind, subject: Text, gap: Int }

// What stands in each of a file's drafted rows.
pub type Stands = Map<Int, List<Stand>>

// Reads a cell such as "answer:1:ÅR clue:2:LITENFLOD". A subject never has a space in it.
pub fn read_cell(cell: Str) -> List<Stand> {
  cell.words().list().filter_map(word => read_word(word))
}

fn read_word(word: Str) -> Stand? {
  [kind, gap, subject] = word.split_n(':', 3) else return none
  Stand { kind: try Kind.from_name(kind), subject, gap: try gap.to_int() }
}

// Returns the cell without what it lets stand of one kind, and with all else that's in it.
pub fn without(cell: Str, kind: Kind) -> Text {
  cell.words().list().filter(word => read_word(word)?.kind != kind).join(" ")
}

pub fn with_stand(cell: Str, stand: Stand) -> Text {
  "{without(cell, stand.kind)} {stand.kind.name}:{stand.gap}:{stand.subject}".trim()
}

test "a cell has one stand of each kind, and keeps what isn't one" {
  cell = with_stand("clue:8:A why? answer:1:ÅR", Stand { kind: :clue, subject: ":&:", gap: 0 })
  expect cell == "why? answer:1:ÅR clue:0::&:"
  expect read_cell(cell).map(it => (it.kind, it.gap, it.subject))
    == [(:answer, 1, "ÅR"), (:clue, 0, ":&:")]
  expect without(without(cell, :clue), :answer) == "why?"
  expect read_cell("yes clue:2 clue:x:A word:2:A") == []
}
