import unicode

fn entry(issue: Issue, answer: Str, is_draft: Bool = false) -> Entry {
  Entry { issue, setter: "Maja", puzzle: "Mini", answer, is_draft }
}

test "entries are put in order of issue, and keep their order within one" {
  archive = Archive([entry(9, "C"), entry(7, "B"), entry(9, "A"), entry(11, "D", true)], Lexicon())
  expect archive.entries.map(it => it.answer) == ["B", "C", "A", "D"]
  expect (archive.first_issue, archive.last_published) == (7, 9)
}

test "four issues can be planned, or as many as have drafts" {
  expect Archive([entry(9, "A")], Lexicon()).coming_issues() == [10, 11, 12, 13]
  expect Archive([entry(9, "A"), entry(15, "B", true)], Lexicon()).coming_issues()
    == [10, 11, 12, 13, 14, 15]
}

test "an archive needs a published issue, and has its drafts after the last one" {
  expect Archive([], Lexicon()) fails :nothing_published
  expect Archive([entry(3, "A", true)], Lexicon()) fails :nothing_published
  expect Archive([entry(3, "A", true), entry(3, "B")], Lexicon()) fails :early_draft(3, 3)
}

test "an archive spans at most 600 issues" {
  expect Archive([entry(1, "A"), entry(600, "B")], Lexicon()).last_published == 600
  expect Archive([entry(1, "A"), entry(601, "B")], Lexicon()) fails :too_long
}

test "a jump is between neighbors that are more than 12 apart, in whatever order the rows come" {
  rows = [entry(39, "A", true), entry(13, "B"), entry(26, "C"), entry(1, "D"), entry(26, "E")]
  expect Archive(rows, Lexicon()).jumps()
    == [Jump { before: 13, after: 26 }, Jump { before: 26, after: 39 }]
  expect Archive([entry(500, "A")], Lexicon()).jumps() == []
}

test "a listed form counts as its word, and has that word's length" {
  var lexicon = Lexicon()
  lexicon.list("ÅRET", "ÅR")
  archive = Archive([entry(1, "året")], lexicon)
  expect archive.subject(:answer, archive.entries[0]) == "ÅR"
  expect archive.word_length(archive.entries[0]) == 2
  expect archive.subject(:picture, archive.entries[0]) == ""
}

// An entry whose subject is empty gets no history, so nothing could ever be said about it.
test "a clue or a picture with anything to read in it is counted, but for a dash or a question mark" {
  source = Archive([entry(1, "OS")], Lexicon())
  uncounted = List.filled_by(0x110000, code => code).filter_map(code => Char.of(code)).filter(c => {
    can_be_read = unicode.is_letter(c) or unicode.is_digit(c) or unicode.is_punctuation_or_symbol(c)
    if not can_be_read or unicode.is_default_ignorable(c) { return false }
    written = Entry { ..source.entries[0], clue: "{c}", picture: " {c}{c}" }
    [Kind.clue, :picture].any(kind => source.subject(kind, written).is_empty())
  })

  expect Text.from_chars(uncounted.filter(c => unicode.category(c).label != "Pd"))
    == "?¿\u{61f}⁇︖﹖？"
}

fn subject_of(kind: Kind, text: Str) -> Text {
  source = Archive([entry(1, "OS")], Lexicon()) catch _ { panic("issue 1 is published") }
  source.subject(kind, Entry { ..entry(1, text), clue: text, picture: text })
}

fn with_property(name: Str) -> List<Char> {
  ranges = unicode.property_ranges(name) else panic("Unicode has {name}")
  ranges.chunks(2)
    .list()
    .flat_map(it => List.filled_by(it[1] - it[0] + 1, at => it[0] + at))
    .filter_map(code => Char.of(code))
}

test "no emoji or other symbol counts in a picture that has a letter or a digit" {
  strays = (with_property("S") + with_property("Extended_Pictographic")).filter(c => {
    subject_of(:picture, "{c} Rodd{c}båt{c}\u{fe0f}") != "RODDBÅT"
      or subject_of(:picture, "7{c}") != "7"
  })

  expect strays.size == 0
}

test "every symbol counts in an answer and in a clue, and in a picture that has nothing else" {
  strays = with_property("S").filter(c => {
    [Kind.answer, :clue].any(kind => subject_of(kind, "{c} Båt") == "BÅT")
      or subject_of(:picture, "{c}!") != spell("{c}")
  })

  expect Text.from_chars(strays) == ""
}

// The first eleven are question marks, spaces, dashes and what can't be seen.
const pieces: List<Text> = [
  "?",
  "??",
  "¿",
  "？",
  " ",
  "\u{a0}",
  "\n",
  "-",
  "–",
  "—",
  "\u{200b}",
  "&",
  "!",
  "å",
  "7",
  "❓",
]

type Piece = Int where 0 <= it < 16
type Phrase = List<Piece> where it.size <= 4

test "a clue or a picture is none just if it has nothing but question marks, spaces and dashes" (
  phrase: Phrase,
) {
  text = phrase.map(at => pieces[at]).join("")
  for kind in [Kind.clue, :picture] {
    expect subject_of(kind, text).is_empty() == phrase.all(at => at < 11)
  }
}

test "a question mark still counts among other signs" {
  expect ["&?", "?!", "? !"].map(it => subject_of(:clue, it)) == ["&?", "?!", "?!"]
}
