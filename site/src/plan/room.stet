// Whether a coming issue has room for a subject, and if not, which one will. The other drafts count
// as uses too, so that two coming issues don't both go for the same word.
import ../history { History, Use }
import ../rest { FillerLength }
import ../spelling
import ./filler { is_checked, is_filler }

// Whether the subject could go in `issue`, without that or any later use coming too soon.
pub fn is_rested(history: History, issue: Int) -> Bool {
  claim result == not any use in history.uses {
    issue - history.rest < use.entry.issue < issue + history.rest
  }

  history.uses.all(use => (use.entry.issue - issue).abs() >= history.rest)
}

pub fn is_in_issue(history: History, issue: Int) -> Bool {
  history.uses.any(use => use.entry.issue == issue)
}

// Returns the subjects that aren't in the issue's draft, and that shouldn't be added to it.
pub fn keep_out(histories: [History], issue: Int, filler_up_to: FillerLength?) -> List<History> {
  claim is_permutation(result, histories.filter(it => {
    not is_rested(it, issue)
      and it.uses.all(use => use.entry.issue != issue)
      and (it.kind != :answer or is_checked(it.subject.char_count(), filler_up_to))
  }))

  histories
    .filter(it => not is_rested(it, issue) and not is_in_issue(it, issue))
    .filter(it => not (it.kind == :answer and is_filler(it.subject.char_count(), filler_up_to)))
    .sorted_by(it => spelling.sort_key(it.subject))
}

pub fn last_use_before(history: History, issue: Int) -> Use? {
  history.uses.last_where(use => use.entry.issue < issue)
}

// Returns the first issue from `earliest` on that the subject could go in.
pub fn next_free_issue(history: History, earliest: Int) -> Int {
  claim result >= earliest and is_rested(history, result)
  claim every issue in earliest..result { not is_rested(history, issue) }

  var issue = earliest
  while not is_rested(history, issue) { issue += 1 }
  issue
}

// Returns the uses that keep the subject out of `issue`, and of those up to its next free one.
pub fn uses_in_the_way(history: History, issue: Int) -> List<Use> {
  claim every use in result { history.uses.has(use) }
  claim every waiting in issue..next_free_issue(history, issue) {
    result.any(use => (use.entry.issue - waiting).abs() < history.rest)
  }

  free = next_free_issue(history, issue)
  found = history.uses.filter(use => issue - history.rest < use.entry.issue < free)
  prove every waiting in issue..free {
    found.any(use => (use.entry.issue - waiting).abs() < history.rest)
  } by {
    prove is_rested(history, free) and not is_rested(history, waiting)
  }

  found
}
