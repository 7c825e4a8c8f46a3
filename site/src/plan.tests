import ./archive { Entry }
import ./helpers { Drawn, archive_of, drawn_archive, find, used }
import ./history
import ./rest { HouseRules }

// Pictures rest for 6 issues, which makes them easy to count by hand.
fn pictures(entries: [Entry]) -> List<History> {
  history.measure(archive_of(entries), :picture, HouseRules {})
}

fn drawing(subject: Str, issue: archive.Issue) -> Entry { used("X", issue, picture: subject) }

fn subjects(histories: [History]) -> List<Text> { histories.map(it => it.subject) }

test "a draft is checked against the archive, the earlier drafts and itself" {
  drafted = pictures([
    drawing("ÄLG", 17), drawing("ÄLG", 22), drawing("RÄV", 16), drawing("RÄV", 22),
    drawing("ORM", 21), drawing("ORM", 22), drawing("KO", 22), drawing("KO", 22),
  ])
  expect warnings(drafted, 22, none).map(it => (it.history.subject, it.use.gap() else -1))
    == [("KO", 0), ("ORM", 1), ("ÄLG", 5)]
  expect warnings(drafted, 21, none).is_empty()
}

test "a favorite isn't offered while it rests, or if a later draft has it soon" {
  known = pictures([
    drawing("ÄLG", 15), drawing("RÄV", 16), drawing("ORM", 2), drawing("ORM", 26),
    drawing("KO", 3), drawing("BI", 1), drawing("SOL", 21),
  ])
  favorites: List<Text> = ["ÄLG", "RÄV", "ORM", "KO", "SOL", "UNUSED"]
  expect subjects(rested_favorites(known, favorites, 21)) == ["KO", "ÄLG"]
  expect subjects(resting_favorites(known, favorites, 21)) == ["RÄV", "SOL", "ORM"]
  expect next_free_issue(find(known, "ORM"), 21) == 32
  expect subjects(keep_out(known, 21, none)) == ["ORM", "RÄV"]
}

test "filler has its listed word's length, and one letter is short enough" {
  entries = ["Ö", "ÅRET", "Ä-L-G", "EMÅN", "ORRAR"].flat_map(it => [used(it, 20), used(it, 21)])
  answers = history.measure(archive_of(entries), :answer, HouseRules {})
  limits: List<FillerLength?> = [none, 2, 3, 4]
  expect limits.map(up_to => warnings(answers, 21, up_to).map(it => it.use.entry.answer)) == [
    ["EMÅN", "ORRAR", "ÅRET", "Ä-L-G", "Ö"],
    ["EMÅN", "ORRAR", "Ä-L-G"],
    ["EMÅN", "ORRAR"],
    ["ORRAR"],
  ]
}

test "a filler entry's picture still has to rest before a longer answer has it" {
  known = pictures([
    drawing("KO", 20), used("KOSSA", 21, picture: "KO"), drawing("BI", 20),
    drawing("ORM", 21), used("HUGGORM", 21, picture: "ORM"),
    used("SOLEN", 21, picture: "SOL"), drawing("SOL", 21),
  ])
  expect warnings(known, 21, 4).map(it => it.use.entry.answer) == ["HUGGORM", "KOSSA"]
  expect subjects(keep_out(known, 21, 4)) == ["BI"]
}

test "adding a rested word to a draft makes no new warning" (drawn: List<Drawn>, issue: Coming) {
  before = drawn_archive(drawn)
  answers = history.measure(before, :answer, HouseRules {})
  for word in answers {
    after = archive.Archive(before.entries + [used(word.subject, issue)], before.lexicon)
    changed = find(history.measure(after, :answer, HouseRules {}), word.subject)
    is_harmless =
      changed.uses.count(use => use.is_too_soon) == word.uses.count(use => use.is_too_soon)
    expect is_harmless or not is_rested(word, issue)
  }
}

type Coming = Int where 21 <= it <= 28
