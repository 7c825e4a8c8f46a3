import ./helpers { Drawn, archive_of, drawn_archive, find, used }
import ./rest { Percent }

fn answers(entries: [Entry]) -> List<History> {
  measure(archive_of(entries), :answer, HouseRules {})
}

test "a gap is counted in whole issues from anyone's last use, in any puzzle" {
  river = find(
    answers([
      used("EMÅN", 3, "Maja"), used("emån", 12, "Maja"), used("Emån", 11, "Olle", "Maxi"),
      used("EMÅN", 12, "Maja"),
    ]),
    "EMÅN",
  )
  expect river.uses.map(use => use.gap()) == [none, some(8), some(1), some(0)]
  expect river.uses.map(use => use.is_too_soon) == [false, false, true, true]
  expect river.uses.map(use => use.follows_own()) == [false, false, false, true]
}

test "listed forms share a history, and words that only look alike don't" {
  histories = answers([used("ÅR", 1), used("AR", 2), used("ÄR", 2), used("ÅRET", 3)])
  expect histories.map(it => (it.subject, it.uses.size))
    == [("ÅR", 2), ("AR", 1), ("ÄR", 1), ("SISTAORDET", 1)]
}

test "the same gap is fine for a short word and too soon for a long one" {
  histories = answers([
    used("OS", 1), used("OS", 5), used("AL", 1), used("AL", 7),
    used("OPERA", 1), used("OPERA", 5), used("ARENA", 1), used("ARENA", 19),
  ])
  (short, long) = (find(histories, "OS"), find(histories, "OPERA"))
  expect (short.usual, short.rest, short.uses[1].is_too_soon) == (some(6), 3, false)
  expect (long.usual, long.rest, long.uses[1].is_too_soon) == (some(18), 9, true)
}

test "a draft doesn't change what's usual" {
  histories =
    answers([used("OS", 1), used("AL", 10), used("AL", 20), used("AL", 21), used("AL", 22)])
  expect find(histories, "OS").usual == 10
}

test "clues and pictures have fixed rests, whichever answers they lead to" {
  archive = archive_of([
    used("EMÅN", 1, clue: "Liten flod", picture: "Älg"),
    used("OB", 7, clue: "liten  flod!", picture: "älg"),
    used("PO", 12, picture: "Älg"),
    used("PO", 13, picture: "Alg"),
    used("PO", 19, clue: "Liten flod"),
  ])
  clues = measure(archive, :clue, HouseRules {})
  expect clues.map(it => it.title()) == ["Liten flod"]
  expect clues[0].uses.map(use => use.is_too_soon) == [false, true, false]

  pictures = measure(archive, :picture, HouseRules {})
  expect pictures.map(it => it.title()) == ["Älg", "Alg"]
  expect pictures[0].uses.map(use => use.is_too_soon) == [false, false, true]
}

test "answers are judged as a slow count would judge them" (drawn: List<Drawn>, percent: Percent) {
  archive = drawn_archive(drawn)
  histories = measure(archive, :answer, HouseRules { answer_percent: percent })
  for history in histories {
    var peer_gaps = List<Int>()
    for other in histories {
      if other.subject == history.subject { continue }
      (own, theirs) = (history.subject.char_count(), other.subject.char_count())
      if own != theirs and (own < 8 or theirs < 8) { continue }
      issues = other.uses.map(use => use.entry.issue).filter(issue => issue <= 20)
      for at in 1..issues.size { peer_gaps.push(issues[at] - issues[at - 1]) }
    }

    usual = peer_gaps.sorted().get((peer_gaps.size - 1) / 2) else 0
    for at, use in history.uses {
      expect use.is_too_soon == history.uses[..at].any(earlier => {
        gap = use.entry.issue - earlier.entry.issue
        gap <= 1 or gap * 100 < usual * percent
      })
    }
  }
}

type Letters = Int where 6 <= it <= 14
type Wait = Int where 0 <= it < 20

// Each drawn word is used twice, so it has one gap.
test "a long word's usual gap is that of the other long words, whatever the shorter ones do" (
  drawn: List<(Letters, Wait)>,
) {
  words: List<Text> = List.filled_by(drawn.size, at => "{at}".pad_end(drawn[at].0, 'X'))
  var entries = List<Entry>()
  for at, word in words { entries += [used(word, 1), used(word, 1 + drawn[at].1)] }
  histories = answers(entries)
  for at, word in words {
    if word.size < 8 { continue }
    gaps = (drawn[..at] + drawn[at + 1..]).filter(it => it.0 >= 8).map(it => it.1).sorted()
    expect find(histories, word).usual == gaps.get((gaps.size - 1) / 2)
  }
}

const vowels: List<Text> = ["a", "å", "ä", "o", "ö"]

test "five texts that differ by one vowel are five subjects, of every kind" {
  for kind in Kind.all {
    for (before, after) in [("F", "r"), ("", "ra"), ("Två bl", ""), ("", "")] {
      texts = vowels.map(vowel => "{before}{vowel}{after}")
      archive = archive_of(texts.map(text => used(text, 1, clue: text, picture: text)))
      histories = measure(archive, kind, HouseRules {}).filter(it => it.subject != "SISTAORDET")
      expect histories.map(it => it.uses[0].entry.answer) == texts
    }
  }
}

test "a ring or dots that were saved apart still count, in a subject of every kind" {
  texts: List<Text> = ["får", "FA\u{30a}R", "far", "fär", "fa\u{308}r", "FÖR", "fo\u{308}r", "for"]
  archive = archive_of(texts.map(text => used(text, 1, clue: text, picture: text)))
  for kind in Kind.all {
    expect measure(archive, kind, HouseRules {})[..5].map(it => (it.subject, it.uses.size))
      == [("FÅR", 2), ("FAR", 1), ("FÄR", 2), ("FÖR", 2), ("FOR", 1)]
  }
}
