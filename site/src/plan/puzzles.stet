// A coming issue's draft, as the puzzles that it's made of.
import ../archive { Entry }
import ../spelling

// One setter's entries of one puzzle type, in the order that their issue has them.
pub data Puzzle { setter: Text, name: Text, entries: List<Entry> }

// Returns an issue's puzzles, by setter and then by type.
pub fn puzzles(entries: [Entry], issue: Int) -> List<Puzzle> {
  claim every puzzle in result {
    puzzle.entries == entries
      .filter(it => it.issue == issue)
      .filter(it => (it.setter, it.puzzle) == (puzzle.setter, puzzle.name))
  }

  claim every entry in entries {
    entry.issue != issue or result.any(it => it.setter == entry.setter and it.name == entry.puzzle)
  }

  groups = entries.filter(it => it.issue == issue).group_by(it => (it.setter, it.puzzle))
  groups
    .map((names, own) => Puzzle { setter: names.0, name: names.1, entries: own })
    .sorted_by(it => (spelling.name_order(it.setter), spelling.name_order(it.name)))
}
