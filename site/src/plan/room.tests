import ../archive
import ../helpers { Drawn, drawn_archive, find, used }
import ../rest { HouseRules }

test "adding a rested word to a draft makes no new warning" (drawn: List<Drawn>, issue: Coming) {
  before = drawn_archive(drawn)
  answers = history.measure(before, :answer, HouseRules {})
  for word in answers {
    after = archive.Archive(before.entries + [used(word.subject, issue)], before.lexicon)
    changed = find(history.measure(after, :answer, HouseRules {}), word.subject)
    is_harmless =
      changed.uses.count(use => use.is_too_soon) == word.uses.count(use => use.is_too_soon)
    expect is_harmless or not is_rested(word, issue)
  }
}

type Coming = Int where 21 <= it <= 28
