// A slow count by the README's rules, for the page tests to compare with. It works on a file's rows
// in the order that they were written, and calls none of the page's own code.
import random
import ../archive { Kind }

pub const last_published = 14
pub const last_issue = 18

pub const setters: List<Text> = ["Asa", "Olle", "Åsa"]
pub const puzzles: List<Text> = ["Maxi", "Mini"]

// Each pair is a text as it's typed, and the subject that it counts as, in Swedish order.
const words: List<(Text, Text)> = [
  ("Ar", "AR"), ("Ost", "OST"), ("Smultron", "SMULTRON"), ("Sommarnatt", "SOMMARNATT"),
  ("År", "ÅR"), ("Året", "ÅR"), ("Är", "ÄR"), ("Öst", "ÖST"),
]

const phrases: List<(Text, Text)> = [
  ("", ""), ("Far", "FAR"), ("For", "FOR"), ("Får", "FÅR"), ("får!", "FÅR"), ("Fär", "FÄR"),
  ("För", "FÖR"), ("?", ""),
]

// An emoji counts in a clue, but not in a picture that has a letter.
const clues: List<(Text, Text)> = phrases + [("🐑 Får", "🐑FÅR")]
const pictures: List<(Text, Text)> = phrases + [("🐑 Får", "FÅR"), ("🐑 Far", "FAR"), ("🐑", "🐑")]

// `stands` has the gap at which each kind of warning was let stand.
pub data Row {
  issue: Int,
  setter: Text,
  puzzle: Text,
  answer: Int,
  clue: Int,
  picture: Int,
  was_marked_printed: Bool = false,
  stands: Map<Kind, Int> = Map(),
}

pub fn Row.drawn(edit rng: random.Rng, issue: Int) -> Row {
  Row {
    issue,
    setter: setters[rng.below(setters.size)],
    puzzle: puzzles[rng.below(puzzles.size)],
    answer: rng.below(words.size),
    clue: rng.below(clues.size),
    picture: rng.below(pictures.size),
  }
}

pub fn Row.subject(self, kind: Kind) -> Text {
  match kind {
    :answer => words[@answer].1
    :clue => clues[@clue].1
    :picture => pictures[@picture].1
  }
}

pub fn Row.typed(self, kind: Kind) -> Text {
  match kind {
    :answer => words[@answer].0
    :clue => clues[@clue].0
    :picture => pictures[@picture].0
  }
}

pub fn Row.is_printed(self) -> Bool { @issue <= last_published or @was_marked_printed }

pub data Model {
  rows: List<Row>,
  answer_percent: Int,
  clue_rest: Int,
  picture_rest: Int,
  filler_up_to: Int? = none,
}

// The rows are in no order, and are crowded enough to have many repeats and ties.
pub fn Model.drawn(seed: u64) -> Model {
  var rng = random.new(seed)
  issues = List.filled_by(8 + rng.below(32), _ => 1 + rng.below(last_issue)) + [last_published, 1]
  var rows = List<Row>()
  for issue in issues { rows.push(Row.drawn(edit rng, issue)) }
  Model {
    rows,
    answer_percent: 40 + 10 * rng.below(7),
    clue_rest: 2 + rng.below(6),
    picture_rest: 2 + rng.below(6),
  }
}

pub fn Model.csv(self) -> Text {
  lines = @rows.map(row => {
    texts = Kind.all.map(kind => row.typed(kind)).join(",")
    "{row.issue},{row.setter},{row.puzzle},{texts},{if row.is_printed() { "" } else { "ja" }},"
  })

  "issue,setter,puzzle,answer,clue,picture,draft,form_of\n{lines.join("\n")}\n,,,året,,,,år"
}

pub fn Model.subjects(self, kind: Kind) -> List<Text> {
  known = if kind == :answer { words } else if kind == :clue { clues } else { pictures }
  Set.of(known.map(it => it.1))
    .keys()
    .filter(it => not it.is_empty() and @rows.any(row => row.subject(kind) == it))
}

// Returns a subject's rows by issue, and in the file's order within one.
pub fn Model.uses(self, kind: Kind, subject: Str) -> List<Row> {
  var found = List<Row>()
  for issue in 1..=last_issue {
    found += @rows.filter(row => row.issue == issue and row.subject(kind) == subject)
  }

  found
}

pub fn Model.title(self, kind: Kind, subject: Str) -> Text {
  if kind == :answer { subject } else { @uses(kind, subject)[0].typed(kind) }
}

pub fn Model.rest(self, kind: Kind, subject: Str) -> Int {
  if kind == :clue { return @clue_rest }
  if kind == :picture { return @picture_rest }
  var gaps = List<Int>()
  for other in @subjects(:answer) {
    are_long = other.char_count() >= 8 and subject.char_count() >= 8
    if other == subject or not (are_long or other.char_count() == subject.char_count()) { continue }
    printed = @uses(:answer, other).filter(row => row.is_printed())
    for at in 1..printed.size { gaps.push(printed[at].issue - printed[at - 1].issue) }
  }

  usual = gaps.sorted().get((gaps.size - 1) / 2) else 0
  var rest = 2
  while 100 * rest < usual * @answer_percent { rest += 1 }
  rest
}

// Returns each use that comes too soon, whether printed or drafted, with its gap.
pub fn Model.too_soon(self, kind: Kind, subject: Str) -> List<(Row, Int)> {
  uses = @uses(kind, subject)
  var found = List<(Row, Int)>()
  for at in 1..uses.size {
    gap = uses[at].issue - uses[at - 1].issue
    if gap < @rest(kind, subject) { found.push((uses[at], gap)) }
  }

  found
}

pub fn Model.repeats(self, kind: Kind, subject: Str) -> List<Row> {
  @too_soon(kind, subject).map(it => it.0).filter(row => row.is_printed())
}

pub fn Model.verdict(self, kind: Kind, subject: Str) -> Text {
  repeats = @repeats(kind, subject)
  if repeats.size == 1 { return "One-off" }
  for setter in setters {
    theirs = repeats.count(row => row.setter == setter)
    if theirs >= 2 * (repeats.size - theirs) { return "{setter}'s habit" }
  }

  "Team habit"
}

pub fn Model.is_filler(self, word: Str) -> Bool { word.char_count() <= (@filler_up_to else 0) }

pub fn Model.filler(self, issue: Int) -> Int {
  @rows.count(row => row.issue == issue and @is_filler(row.subject(:answer)))
}

pub fn Model.keep_out(self, kind: Kind, issue: Int) -> List<Text> {
  @subjects(kind).filter(subject => {
    nearest = @uses(kind, subject).map(row => (row.issue - issue).abs()).min() else 0
    0 < nearest < @rest(kind, subject) and not (kind == :answer and @is_filler(subject))
  })
}

// `at` is the row's position in the file.
pub data Warning { at: Int, subject: Text, gap: Int, is_standing: Bool }

// Returns one kind of an issue's warnings, in the order that the page lists them.
pub fn Model.warnings(self, kind: Kind, issue: Int) -> List<Warning> {
  var found = List<Warning>()
  for subject in @subjects(kind) {
    for at, row in @rows {
      if row.issue != issue or row.subject(kind) != subject { continue }
      if @is_filler(row.subject(:answer)) { continue }
      earlier = @rows[..at] + @rows[at + 1..].filter(it => it.issue < issue)
      last = earlier
          .filter(it => it.subject(kind) == subject and it.issue <= issue)
          .map(it => it.issue)
          .max()
        else continue
      gap = issue - last
      is_standing = row.stands.get(kind) is some(allowed) and gap >= allowed
      if gap < @rest(kind, subject) { found.push(Warning { at, subject, gap, is_standing }) }
    }
  }

  found.sorted_by(it => it.gap)
}

pub fn Model.to_change(self, issue: Int) -> Int {
  open = Kind.all.flat_map(kind => @warnings(kind, issue)).filter(it => not it.is_standing)
  Set.of(open.map(it => it.at)).size
}

// Gives a row the texts of another.
pub fn Model.rewrite(edit self, at: Int, texts: Row) {
  edit row = @rows[at]
  for kind in Kind.all {
    if row.subject(kind) != texts.subject(kind) { _ = row.stands.swap_remove(kind) }
  }

  (row.answer, row.clue, row.picture) = (texts.answer, texts.clue, texts.picture)
}
