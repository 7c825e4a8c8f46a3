import ./archive { Archive, Entry }
import ./helpers { archive_of, used }
import ./history
import ./rest { HouseRules }

fn found(source: Archive, typed: Str) -> List<Text> {
  everything = Kind.all.flat_map(kind => history.measure(source, kind, HouseRules {}))
  find(everything, source.lexicon, typed).map(it => "{it.kind.noun} {it.subject}")
}

// Each pair is a vowel as it may be typed, and as it stands in a grid.
const vowels: List<(Text, Text)> = [
  ("a", "A"), ("å", "Å"), ("ä", "Ä"), ("o", "O"), ("ö", "Ö"),
  ("a\u{30a}", "Å"), ("a\u{308}", "Ä"), ("o\u{308}", "Ö"),
]

const verbs: List<Text> = ["bara", "båra", "bära", "bora", "böra"]

test "a vowel finds only itself, in a whole subject and in any part of one" {
  source = archive_of(verbs.map(verb => used("{verb}n", 1, clue: "{verb}n", picture: "{verb}n")))
  for (typed, capital) in vowels {
    for text in ["b{typed}ran", "b{typed}", "{typed}ran", "b{typed}r"] {
      expect found(source, text)
        == ["answer B{capital}RAN", "clue B{capital}RAN", "picture B{capital}RAN"]
    }
  }
}

test "a vowel finds only itself in a listed form and in a meaning" {
  var lexicon = Lexicon()
  for at, verb in verbs {
    lexicon.list(spell("{verb}s"), "ORD{at}")
    lexicon.meanings["ORD{at}"] = "att {verb} hem"
  }

  source = Archive(List.filled_by(verbs.size, at => used("ord{at}", 1)), lexicon)
  for at, verb in verbs {
    for text in ["{verb}s", verb, "Att {verb} hem"] {
      expect found(source, text) == ["answer ORD{at}"]
    }
  }

  expect found(source, "bär") == []
}

test "an exact match leads, and then come answers, beginnings and the Swedish alphabet" {
  source = archive_of([
    used("älv", 1, clue: "Lök"),
    used("öl", 1),
    used("ål", 1),
    used("lo", 1, picture: "L"),
    used("al", 1, clue: "Alm"),
  ])
  expect found(source, "l") == [
    "picture L", "answer LO", "answer AL", "answer ÅL", "answer ÄLV", "answer ÖL", "clue LÖK",
    "clue ALM",
  ]
}

test "only eight are listed, and an exact match is never among those left out" {
  longer: List<Entry> = List.filled_by(9, at => used("ek{at}", 1))
  matches = found(archive_of(longer + [used("bok", 2, picture: "Ek")]), "ek")
  expect matches == ["picture EK"] + List.filled_by(7, at => "answer EK{at}")
}

// Most of these are several characters, and some have a digit or a letter among them.
const emoji: List<Text> = [
  "", "🚣", "🚣🏽\u{200d}♀\u{fe0f}", "🇸🇪", "1\u{fe0f}\u{20e3}", "2\u{20e3}", "#\u{fe0f}\u{20e3}",
  "ℹ\u{fe0f}", "Ⓐ", "🚬\u{20e0}", "+", "¨",
]

type Emoji = Int where 0 <= it < 12
type Vowel = Int where 0 <= it < 8
data Drawing { vowel: Vowel, has_digit: Bool, before: Emoji, inside: Emoji, after: Emoji }

fn Drawing.typed(self) -> Text {
  digit = if @has_digit { " 1" } else { "" }
  "{emoji[@before]}b{emoji[@inside]}{vowels[@vowel].0}t{digit}{emoji[@after]}"
}

fn Drawing.plain(self) -> Text { "B{vowels[@vowel].1}T{if @has_digit { "1" } else { "" }}" }

test "whatever their emoji, pictures are counted and found by just their letters and digits" (
  drawings: List<Drawing>,
  wanted: Drawing,
) {
  source = archive_of(drawings.map(it => used("EK", 1, picture: it.typed())))
  pictures = history.measure(source, :picture, HouseRules {})
  plain = drawings.map(it => it.plain())
  expect pictures.map(it => (it.subject, it.uses.size))
    == Set.of(plain).keys().map(it => (it, plain.count(other => other == it)))
  expect find(pictures, source.lexicon, wanted.typed()).map(it => (it.subject, it.is_exact))
    == [wanted.plain(), "{wanted.plain()}1"]
      .filter(it => plain.has(it))
      .map(it => (it, it == wanted.plain()))
}
