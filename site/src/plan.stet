// What the editor needs to know about a coming issue. The other drafts count as uses too, so that
// two coming issues don't both go for the same word.
import ./archive { Archive, Entry, Kind }
import ./history { History, Use }
import ./rest { FillerLength, HouseRules }
import ./spelling
import ./standing { Stands }

// One setter's entries of one puzzle type, in the order that their issue has them.
pub data Puzzle { setter: Text, name: Text, entries: List<Entry> }

// Returns an issue's puzzles, by setter and then by type.
pub fn puzzles(entries: [Entry], issue: Int) -> List<Puzzle> {
  claim every puzzle in result {
    puzzle.entries == entries
      .filter(it => it.issue == issue)
      .filter(it => (it.setter, it.puzzle) == (puzzle.setter, puzzle.name))
  }

  claim every entry in entries {
    entry.issue != issue or result.any(it => it.setter == entry.setter and it.name == entry.puzzle)
  }

  groups = entries.filter(it => it.issue == issue).group_by(it => (it.setter, it.puzzle))
  groups
    .map((names, own) => Puzzle { setter: names.0, name: names.1, entries: own })
    .sorted_by(it => (spelling.name_order(it.setter), spelling.name_order(it.name)))
}

// Filler is left out of a draft's check. It's still a use, so it can make another entry too soon.
fn is_filler(word_length: Int, filler_up_to: FillerLength?) -> Bool {
  filler_up_to is some(most) and word_length <= most
}

// Whether a word is longer than any filler. With the rule at none, they all are.
spec fn is_checked(word_length: Int, filler_up_to: FillerLength?) -> Bool {
  match filler_up_to {
    none => true
    some(most) => word_length > most
  }
}

// Counts an issue's filler entries, whether or not they come too soon.
pub fn filler_entries(source: Archive, issue: Int, filler_up_to: FillerLength?) -> Int {
  claim result == source.entries.count(it => {
    it.issue == issue and not is_checked(source.subject(:answer, it).char_count(), filler_up_to)
  })

  source.entries.count(it => it.issue == issue and is_filler(source.word_length(it), filler_up_to))
}

// A use in a draft that comes too soon.
pub data Warning { history: History, use: Use }

pub fn Warning.gap(self) -> Int { @use.gap() else panic("a first use is never too soon") }

// Returns the warnings for one issue, with the shortest gap first.
pub fn warnings(histories: [History], issue: Int, filler_up_to: FillerLength?) -> List<Warning> {
  claim every it in result { it.use.entry.issue == issue and it.use.is_too_soon }
  claim every it in result { is_checked(it.use.word_length, filler_up_to) }
  claim every it in result { histories.has(it.history) and it.history.uses.has(it.use) }
  claim every history in histories {
    every use in history.uses {
      if use.entry.issue == issue
          and use.is_too_soon
          and is_checked(use.word_length, filler_up_to) {
        result.any(it => it.use == use)
      }
    }
  }

  // Each is listed once, with the history that it's from.
  claim is_permutation(
    result,
    histories.flat_map(history => too_soon_in(history, issue, filler_up_to)),
  )

  var found = List<Warning>()
  for at, history in histories {
    invariant found == histories[..at].flat_map(it => too_soon_in(it, issue, filler_up_to))

    for use in history.uses {
      if use.entry.issue == issue
          and use.is_too_soon
          and not is_filler(use.word_length, filler_up_to) {
        found.push(Warning { history, use })
      }
    }
  }

  found.sort_by(it => (it.gap(), spelling.sort_key(it.history.subject)))
  found
}

spec fn too_soon_in(history: History, issue: Int, filler_up_to: FillerLength?) -> List<Warning> {
  history.uses
    .filter(
      use => use.entry.issue == issue
        and use.is_too_soon
        and is_checked(use.word_length, filler_up_to)
    )
    .map(use => Warning { history, use })
}

// No setter is asked to change filler, whether for its answer, its clue or its picture.
pub proof fn filler_is_never_warned(source: Archive, kind: Kind, rules: HouseRules, issue: Int) {
  claim if rules.filler_up_to is some(letters)
      and history.measure(source, kind, rules) returns histories
      and warnings(histories, issue, rules.filler_up_to) returns found {
    every it in found { source.subject(:answer, it.use.entry).char_count() > letters }
  }
}

// Nor does the rule hide anything until the editor sets it.
pub proof fn none_leaves_nothing_out(histories: [History], issue: Int) {
  claim if warnings(histories, issue, none) returns found {
    every history in histories {
      every use in history.uses {
        if use.entry.issue == issue and use.is_too_soon { found.any(it => it.use == use) }
      }
    }
  }
}

fn Warning.is_standing(self, stands: Stands) -> Bool {
  spec own_row = stands.get(@use.entry.row) else []
  claim result == any stand in own_row {
    stand.kind == @history.kind
      and stand.subject == @history.subject
      and @use.gap() is some(gap)
      and gap >= stand.gap
  }

  stands.get(@use.entry.row) is some(own)
    and own.any(
      it => it.kind == @history.kind and it.subject == @history.subject and it.gap <= @gap()
    )
}

// A draft's warnings. The `open` ones ask for a change, and the editor has let the others stand.
pub data Check { open: List<Warning>, standing: List<Warning> }

pub fn sort_out(found: [Warning], stands: Stands) -> Check {
  Check {
    open: found.filter(it => not it.is_standing(stands)),
    standing: found.filter(it => it.is_standing(stands)),
  }
}

// Counts the entries that these warnings are about, since one change may settle several.
pub fn entries_warned(warnings: [Warning]) -> Int {
  // "0 to change" is never said of a draft that has a warning left.
  claim (result == 0) == warnings.is_empty() and result <= warnings.size

  Set.of(warnings.map(it => it.use.entry.row)).size
}

// Whether the subject could go in `issue`, without that or any later use coming too soon.
pub fn is_rested(history: History, issue: Int) -> Bool {
  claim result == not any use in history.uses {
    issue - history.rest < use.entry.issue < issue + history.rest
  }

  history.uses.all(use => (use.entry.issue - issue).abs() >= history.rest)
}

pub fn is_in_issue(history: History, issue: Int) -> Bool {
  history.uses.any(use => use.entry.issue == issue)
}

pub fn last_use_before(history: History, issue: Int) -> Use? {
  history.uses.last_where(use => use.entry.issue < issue)
}

// Returns the first issue from `earliest` on that the subject could go in.
pub fn next_free_issue(history: History, earliest: Int) -> Int {
  claim result >= earliest and is_rested(history, result)
  claim every issue in earliest..result { not is_rested(history, issue) }

  var issue = earliest
  while not is_rested(history, issue) { issue += 1 }
  issue
}

// Returns the uses that keep the subject out of `issue`, and of those up to its next free one.
pub fn uses_in_the_way(history: History, issue: Int) -> List<Use> {
  claim every use in result { history.uses.has(use) }
  claim every waiting in issue..next_free_issue(history, issue) {
    result.any(use => (use.entry.issue - waiting).abs() < history.rest)
  }

  free = next_free_issue(history, issue)
  found = history.uses.filter(use => issue - history.rest < use.entry.issue < free)
  prove every waiting in issue..free {
    found.any(use => (use.entry.issue - waiting).abs() < history.rest)
  } by {
    prove is_rested(history, free) and not is_rested(history, waiting)
  }

  found
}

// Returns the favorites that are ready for `issue`, with the one that has been away longest first.
pub fn rested_favorites(answers: [History], favorites: [Text], issue: Int) -> List<History> {
  claim is_permutation(
    result,
    answers.filter(it => favorites.has(it.subject) and is_rested(it, issue)),
  )

  // Taking a suggestion never puts a word too near another use of it, whether printed or drafted.
  claim every suggested in result {
    every use in suggested.uses {
      use.entry.issue + suggested.rest <= issue or issue + suggested.rest <= use.entry.issue
    }
  }

  answers
    .filter(it => favorites.has(it.subject) and is_rested(it, issue))
    .sorted_by(it => last_use_before(it, issue)?.entry.issue else 0)
}

pub fn resting_favorites(answers: [History], favorites: [Text], issue: Int) -> List<History> {
  claim is_permutation(
    result,
    answers.filter(it => favorites.has(it.subject) and not is_rested(it, issue)),
  )

  answers
    .filter(it => favorites.has(it.subject) and not is_rested(it, issue))
    .sorted_by(it => next_free_issue(it, issue))
}

// Returns the favorites that the archive has no use of, so that nothing says how long they've
// rested.
pub fn absent_favorites(answers: [History], favorites: [Text]) -> List<Text> {
  claim is_permutation(result, favorites.filter(word => answers.all(it => it.subject != word)))

  favorites
    .filter(word => answers.all(it => it.subject != word))
    .sorted_by(word => spelling.sort_key(word))
}

// No favorite drops out of sight, whichever archive is open.
pub proof fn every_favorite_is_listed(
  answers: [History],
  favorites: [Text],
  issue: Int,
  word: Text,
) {
  require favorites.has(word)
  claim rested_favorites(answers, favorites, issue).any(it => it.subject == word)
    or resting_favorites(answers, favorites, issue).any(it => it.subject == word)
    or absent_favorites(answers, favorites).has(word)
}

// Returns the subjects that aren't in the issue's draft, and that shouldn't be added to it.
pub fn keep_out(histories: [History], issue: Int, filler_up_to: FillerLength?) -> List<History> {
  claim is_permutation(result, histories.filter(it => {
    not is_rested(it, issue)
      and it.uses.all(use => use.entry.issue != issue)
      and (it.kind != :answer or is_checked(it.subject.char_count(), filler_up_to))
  }))

  histories
    .filter(it => not is_rested(it, issue) and not is_in_issue(it, issue))
    .filter(it => not (it.kind == :answer and is_filler(it.subject.char_count(), filler_up_to)))
    .sorted_by(it => spelling.sort_key(it.subject))
}
