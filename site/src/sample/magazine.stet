// Makes up the archive of Krysslyktan, by playing five setters who each have their weaknesses. The
// seed is fixed, so everyone sees the same magazine.
import random { Rng }
import ../archive { Archive, Entry, Issue }
import ./vocabulary { Word }

pub const name = "Krysslyktan"

// The editor starts with these words starred.
pub const favorites: List<Text> = [
  "SMULTRON", "NORRSKEN", "FIKA", "LAGOM", "IGELKOTT", "SKÄRGÅRD", "KANTARELL", "GRYNING", "EKORRE",
  "UGGLA", "SEMLA", "GÅTA", "LYKTA", "ÄVENTYR",
]

const seed = 7
const first_issue = 101
const last_published = 148
const last_drafted = 151

// `slips` is how often a setter doesn't check what's been used lately. They keep reaching for
// `pets`.
table Setter | label: Str | slips: F64 | pets: Str {
  bengt      | "Bengt"    | 0.45       | "ORRE OTTA"
  maja       | "Maja"     | 0.12       | "ARIA ÄTRAN"
  noor       | "Noor"     | 0.05       | ""
  olle       | "Olle"     | 0.15       | "ÅL"
  siv        | "Siv"      | 0.20       | "IDUN"
}

table Puzzle | label: Str | answers: Int | pictures: Int | longest: Int {
  picture    | "Picture"  | 8            | 3             | 10
  classic    | "Classic"  | 6            | 0             | 10
  junior     | "Junior"   | 5            | 1             | 6
  mini       | "Mini"     | 5            | 0             | 4
}

// Everyone has a weakness for these, and this is the chance that a puzzle has each.
const crutches: List<(Text, F64)> = [("EMÅN", 0.15), ("ÅR", 0.1), ("EKA", 0.08), ("ARA", 0.07)]

// `last_used` has the latest issue of each word, clue and picture.
type Desk {
  rng: Rng,
  words: List<Word>,
  last_used: Map<Text, Int> = Map(),
  entries: List<Entry> = [],
}

pub fn archive() -> Archive {
  var desk = Desk { rng: random.new(seed), words: vocabulary.words() }
  for issue in first_issue..=last_drafted {
    setters = desk.rng.sample(Setter.all, Puzzle.all.size)
    for at, puzzle in Puzzle.all { desk.set_puzzle(issue, setters[at], puzzle) }
  }

  Archive(desk.entries, vocabulary.lexicon_of(desk.words)) catch _ { panic("the drafts come last") }
}

fn Desk.set_puzzle(edit self, issue: Issue, setter: Setter, puzzle: Puzzle) {
  var pictures_left = puzzle.pictures
  for word in @choose_words(issue, setter, puzzle) {
    is_careless = @rng.chance(setter.slips)
    has_picture = pictures_left > 0
      and not word.picture.is_empty()
      and (is_careless or @rested(word.picture, issue) >= 6)
    if has_picture { pictures_left -= 1 }

    // A careless setter takes the first clue that comes to mind.
    freshest = word.clues.max_by(clue => @rested(clue, issue)) else panic("every word has clues")
    clue = if has_picture { "" } else if is_careless { word.clues[0] } else { freshest }
    picture = if has_picture { word.picture } else { "" }
    answer = @rng.choice(word.forms) else panic("a word is one of its own forms")
    for text in [word.forms[0], clue, picture] { @last_used[text] = issue }
    @entries.push(Entry {
      issue,
      setter: setter.label,
      puzzle: puzzle.label,
      answer,
      clue,
      picture,
      is_draft: issue > last_published,
      row: @entries.size,
    })
  }
}

fn Desk.choose_words(edit self, issue: Issue, setter: Setter, puzzle: Puzzle) -> List<Word> {
  habits = crutches + setter.pets.words().list().map(pet => (Text(pet), 0.3))
  var chosen = List<Word>()
  for (habit, chance) in habits {
    word = @words.first_where(it => it.name() == habit) else panic("{habit} isn't in words.txt")
    if habit.char_count() <= puzzle.longest and @rng.chance(chance) { chosen.push(word) }
  }

  while chosen.size < puzzle.answers {
    is_careless = @rng.chance(setter.slips)
    weights = @words.map(word => @appeal(word, issue, puzzle, is_careless))
    word = @words[@rng.weighted(weights) else panic("some word always fits")]
    if not chosen.has(word) { chosen.push(word) }
  }

  chosen
}

// Short words fit more often, and a setter who checks passes over those that were used lately.
fn Desk.appeal(self, word: Word, issue: Issue, puzzle: Puzzle, is_careless: Bool) -> F64 {
  length = word.name().char_count()
  if length > puzzle.longest { return 0.0 }
  if not is_careless and @rested(word.name(), issue) < length + 2 { return 0.0 }
  (if favorites.has(word.name()) { 1.5 } else { 1.0 }) / F64(length + 2)
}

fn Desk.rested(self, text: Str, issue: Issue) -> Int { issue - (@last_used.get(text) else 0) }
