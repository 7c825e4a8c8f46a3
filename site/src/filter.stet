// Chooses which repeats are counted and listed. A filter looks only at the later use of a pair, and
// never takes a use out of a history, so the earlier one stays in view whoever set it.
import ./history { History, Use }
import ./spelling

pub data Span { first: Int, last: Int }

// An empty list lets everything through.
pub data Filter {
  setters: List<Text> = [],
  puzzles: List<Text> = [],
  bands: List<Int> = [],
  issues: Span? = none,
}

pub fn Filter.admits(self, use: Use) -> Bool {
  claim result == is_chosen(use, self)

  (@setters.is_empty() or @setters.has(use.entry.setter))
    and (@puzzles.is_empty() or @puzzles.has(use.entry.puzzle))
    and (@bands.is_empty() or @bands.has(use.band()))
    and (@issues is not some(span) or span.first <= use.entry.issue <= span.last)
}

pub fn Filter.counts(self, use: Use) -> Bool { use.is_repeat() and @admits(use) }

// Adds `choice` to one of a filter's lists, or takes it out if it's there.
pub fn toggle<T: Equal + Copy + Owned>(edit chosen: List<T>, choice: T) {
  claim chosen.has(choice) != (old chosen).has(choice)
  claim every other: T {
    other == choice or chosen.has(other) == (old chosen).has(other)
  }

  if chosen.has(choice) { chosen.retain(other => other != choice) } else { chosen.push(choice) }
}

// A line of the timeline. `repeats` is how many of its uses the filter counts.
pub data Line { history: History, repeats: Int }

// Returns a line for each history that has a repeat to count, with the most repeated first.
pub fn Filter.timeline(self, histories: [History]) -> List<Line> {
  claim every line in result {
    histories.has(line.history)
      and line.repeats > 0
      and line.repeats == line.history.uses.count(use => @counts(use))
  }

  // Each history that has such a repeat is listed once, and no other is.
  claim is_permutation(
    result.map(line => line.history),
    histories.filter(history => history.uses.any(use => @counts(use))),
  )

  // The headline names the first as the worst.
  claim every at in 1..result.size { result[at - 1].repeats >= result[at].repeats }

  var lines = List<Line>()
  for history in histories {
    repeats = history.uses.count(use => @counts(use))
    if repeats > 0 { lines.push(Line { history, repeats }) }
  }

  lines.sort_by(line => (-line.repeats, spelling.sort_key(line.history.subject)))
  lines
}

// Looking at one setter never hides another's recent use: if anyone used the subject too shortly
// before them, their use is counted.
pub proof fn another_setter_is_never_hidden(history: History, earlier: Size, later: Size) {
  require earlier < later < history.uses.size
  require not history.uses[later].entry.is_draft
  require history.uses[later].entry.issue - history.uses[earlier].entry.issue < history.rest
  claim every filter: Filter {
    if filter.setters == [history.uses[later].entry.setter]
        and filter.puzzles.is_empty()
        and filter.bands.is_empty()
        and filter.issues is none {
      filter.counts(history.uses[later])
    }
  }
}

// The same goes for every filter. Nothing about the earlier use has a say but its issue, and a
// draft, a rested use or one that wasn't chosen is never counted.
pub proof fn only_the_later_use_is_filtered(filter: Filter, history: History, later: Size) {
  require later < history.uses.size

  spec use = history.uses[later]
  spec follows_too_closely = any earlier in 0..later {
    use.entry.issue - history.uses[earlier].entry.issue < history.rest
  }

  claim filter.counts(use)
    == (follows_too_closely and not use.entry.is_draft and is_chosen(use, filter))
}

spec fn is_chosen(use: Use, filter: Filter) -> Bool {
  if filter.issues is some(span) and (use.entry.issue < span.first or use.entry.issue > span.last) {
    return false
  }

  allows(filter.setters, use.entry.setter)
    and allows(filter.puzzles, use.entry.puzzle)
    and allows(filter.bands, if use.word_length >= 8 { 8 } else { use.word_length })
}

spec fn allows<T: Exact>(chosen: [T], value: T) -> Bool {
  chosen.size == 0 or chosen.count_of(value) > 0
}
