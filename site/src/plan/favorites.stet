// Sorts the starred words by whether they're ready for a coming issue.
import ../history { History }
import ../spelling
import ./room { is_rested, last_use_before, next_free_issue }

// Returns the favorites that are ready for `issue`, with the one that has been away longest first.
pub fn rested_favorites(answers: [History], favorites: [Text], issue: Int) -> List<History> {
  claim is_permutation(
    result,
    answers.filter(it => favorites.has(it.subject) and is_rested(it, issue)),
  )

  // Taking a suggestion never puts a word too near another use of it, whether printed or drafted.
  claim every suggested in result {
    every use in suggested.uses {
      use.entry.issue + suggested.rest <= issue or issue + suggested.rest <= use.entry.issue
    }
  }

  answers
    .filter(it => favorites.has(it.subject) and is_rested(it, issue))
    .sorted_by(it => last_use_before(it, issue)?.entry.issue else 0)
}

pub fn resting_favorites(answers: [History], favorites: [Text], issue: Int) -> List<History> {
  claim is_permutation(
    result,
    answers.filter(it => favorites.has(it.subject) and not is_rested(it, issue)),
  )

  answers
    .filter(it => favorites.has(it.subject) and not is_rested(it, issue))
    .sorted_by(it => next_free_issue(it, issue))
}

// Returns the favorites that the archive has no use of, so that nothing says how long they've
// rested.
pub fn absent_favorites(answers: [History], favorites: [Text]) -> List<Text> {
  claim is_permutation(result, favorites.filter(word => answers.all(it => it.subject != word)))

  favorites
    .filter(word => answers.all(it => it.subject != word))
    .sorted_by(word => spelling.sort_key(word))
}

// No favorite drops out of sight, whichever archive is open.
pub proof fn every_favorite_is_listed(
  answers: [History],
  favorites: [Text],
  issue: Int,
  word: Text,
) {
  require favorites.has(word)
  claim rested_favorites(answers, favorites, issue).any(it => it.subject == word)
    or resting_favorites(answers, favorites, issue).any(it => it.subject == word)
    or absent_favorites(answers, favorites).has(word)
}
