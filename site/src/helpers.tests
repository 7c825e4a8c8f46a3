// Small archives for the tests of the rules.
import ./archive { Archive, Entry, Issue }
import ./history { History }
import ./lexicon { Lexicon }
import ./rest { HouseRules }

// Issues after this one are drafts.
pub const last_published = 20

pub fn used(
  answer: Str,
  issue: Issue,
  setter: Str = "Maja",
  puzzle: Str = "Mini",
  clue: Str = "",
  picture: Str = "",
) -> Entry {
  Entry { issue, setter, puzzle, answer, clue, picture, is_draft: issue > last_published }
}

// ÅRET is a listed form of ÅR. One long word is added, so that issue 20 is always published.
pub fn archive_of(entries: [Entry]) -> Archive {
  var lexicon = Lexicon()
  lexicon.list("ÅRET", "ÅR") catch _ { panic("the list was empty") }
  Archive(entries.list() + [used("SISTAORDET", last_published, "Ulla", "Extra")], lexicon) catch _ {
    panic("the issues are in order")
  }
}

pub fn find(histories: [History], subject: Str) -> History {
  histories.first_where(it => it.subject == subject) else panic("{subject} has no history")
}

// Pictures rest for 6 issues, which makes them easy to count by hand.
pub fn pictures(entries: [Entry]) -> List<History> {
  history.measure(archive_of(entries), :picture, HouseRules {})
}

pub fn drawing(subject: Str, issue: Issue) -> Entry { used("X", issue, picture: subject) }

pub fn subjects(histories: [History]) -> List<Text> { histories.map(it => it.subject) }

// These are few, so that generated archives are full of repeats and ties. The last three have 7, 8
// and 10 letters.
const words: List<Text> = [
  "år", "året", "ar", "är", "os", "ost", "öst", "eka", "trumpet", "smultron", "sommarnatt",
]

pub type Word = Int where 0 <= it < 11
pub type Setter = maja | olle | siv
pub data Drawn { word: Word, issue: SmallIssue, setter: Setter, is_mini: Bool }
pub type SmallIssue = Int where 1 <= it <= 24

pub fn drawn_archive(drawn: [Drawn]) -> Archive {
  archive_of(drawn.map(it => {
    used(words[it.word], it.issue, it.setter.name, if it.is_mini { "Mini" } else { "Maxi" })
  }))
}
