// What comes too soon in a coming issue's draft, and which of that the editor has let stand.
import ../archive { Archive, Kind }
import ../history { History, Use }
import ../rest { FillerLength, HouseRules }
import ../spelling
import ../standing { Stands }
import ./filler { is_checked, is_filler }

// A use in a draft that comes too soon.
pub data Warning { history: History, use: Use }

pub fn Warning.gap(self) -> Int { @use.gap() else panic("a first use is never too soon") }

// Returns the warnings for one issue, with the shortest gap first.
pub fn warnings(histories: [History], issue: Int, filler_up_to: FillerLength?) -> List<Warning> {
  // Each use that's too soon and isn't filler is listed once, with its history, and nothing else
  // is.
  claim is_permutation(
    result,
    histories.flat_map(history => too_soon_in(history, issue, filler_up_to)),
  )

  // This follows from the claim above, and is kept because `filler_is_never_warned` leans on it.
  claim every it in result {
    is_checked(it.use.word_length, filler_up_to)
      and histories.has(it.history)
      and it.history.uses.has(it.use)
  }

  var found = List<Warning>()
  for at, history in histories {
    invariant found == histories[..at].flat_map(it => too_soon_in(it, issue, filler_up_to))

    for use in history.uses {
      if use.entry.issue == issue
          and use.is_too_soon
          and not is_filler(use.word_length, filler_up_to) {
        found.push(Warning { history, use })
      }
    }
  }

  found.sort_by(it => (it.gap(), spelling.sort_key(it.history.subject)))
  found
}

spec fn too_soon_in(history: History, issue: Int, filler_up_to: FillerLength?) -> List<Warning> {
  history.uses
    .filter(
      use => use.entry.issue == issue
        and use.is_too_soon
        and is_checked(use.word_length, filler_up_to)
    )
    .map(use => Warning { history, use })
}

// No setter is asked to change filler, whether for its answer, its clue or its picture.
pub proof fn filler_is_never_warned(source: Archive, kind: Kind, rules: HouseRules, issue: Int) {
  claim if rules.filler_up_to is some(letters)
      and history.measure(source, kind, rules) returns histories
      and warnings(histories, issue, rules.filler_up_to) returns found {
    every it in found { source.subject(:answer, it.use.entry).char_count() > letters }
  }
}

// Nor does the rule hide anything until the editor sets it.
pub proof fn none_leaves_nothing_out(histories: [History], issue: Int) {
  claim if warnings(histories, issue, none) returns found {
    every history in histories {
      every use in history.uses {
        if use.entry.issue == issue and use.is_too_soon { found.any(it => it.use == use) }
      }
    }
  }

  if warnings(histories, issue, none) returns found {
    prove every history in histories {
      every warning in too_soon_in(history, issue, none) { found.has(warning) }
    }
  }
}

fn Warning.is_standing(self, stands: Stands) -> Bool {
  spec own_row = stands.get(@use.entry.row) else []
  claim result == any stand in own_row {
    stand.kind == @history.kind
      and stand.subject == @history.subject
      and @use.gap() is some(gap)
      and gap >= stand.gap
  }

  stands.get(@use.entry.row) is some(own)
    and own.any(
      it => it.kind == @history.kind and it.subject == @history.subject and it.gap <= @gap()
    )
}

// A draft's warnings. The `open` ones ask for a change, and the editor has let the others stand.
pub data Check { open: List<Warning>, standing: List<Warning> }

pub fn sort_out(found: [Warning], stands: Stands) -> Check {
  Check {
    open: found.filter(it => not it.is_standing(stands)),
    standing: found.filter(it => it.is_standing(stands)),
  }
}

// Counts the entries that these warnings are about, since one change may settle several.
pub fn entries_warned(warnings: [Warning]) -> Int {
  // "0 to change" is never said of a draft that has a warning left.
  claim (result == 0) == warnings.is_empty() and result <= warnings.size

  Set.of(warnings.map(it => it.use.entry.row)).size
}
