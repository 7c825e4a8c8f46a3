// Phrases that several parts of the page share.
import ./blame { blame }
import ./history { History, Use }

pub fn issues(count: Int) -> Text { count.with_noun("issue", "issues") }

pub fn times(count: Int) -> Text {
  if count == 1 { "once" } else if count == 2 { "twice" } else { "{count} times" }
}

// Says who is responsible for all of a subject's repeats, whatever the filter shows.
pub fn verdict(history: History) -> Text {
  setters = blame.repeaters(history)
  match blame(history) {
    :nobody => "It has never come back too soon."
    :one_off(setter) => "It's a one-off, by {setter}."
    :one_setter(setter) => {
      theirs = setters.count(it => it == setter)
      "It's {setter}'s habit: {theirs} of its {setters.size} repeats are theirs."
    }
    :team =>
      "It's the team's habit: {Set.of(setters).size} setters share its {setters.size} repeats."
  }
}

// Says how long after the one before it a use came, as in "2 issues after Olle".
pub fn since(use: Use) -> Text {
  previous = use.previous else return "first use"
  gap = use.entry.issue - previous.issue
  if use.follows_own() {
    if gap == 0 { "twice in one issue" } else { "{issues(gap)} after their own" }
  } else {
    if gap == 0 {
      "same issue as {previous.setter}"
    } else {
      "{issues(gap)} after {previous.setter}"
    }
  }
}
