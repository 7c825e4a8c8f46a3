// Phrases that several parts of the page share.
import ./blame { blame }
import ./filter { Filter }
import ./history { History, Use }
import ./length_band { longest_band }
import ./tally { Bar }

pub fn issues(count: Int) -> Text { count.with_noun("issue", "issues") }

pub fn repeats(count: Int) -> Text { count.with_noun("repeat", "repeats") }

pub fn times(count: Int) -> Text {
  if count == 1 { "once" } else if count == 2 { "twice" } else { "{count} times" }
}

// Says who is responsible for all of a subject's repeats, whatever the filter shows.
pub fn verdict(history: History) -> Text {
  setters = blame.repeaters(history)
  match blame(history) {
    :nobody => "It has never been printed too soon."
    :one_off(setter) => "It's a one-off, by {setter}."
    :one_setter(setter) => {
      theirs = setters.count(it => it == setter)
      if theirs == setters.size {
        return "It's {setter}'s habit: nobody else has brought it back too soon."
      }

      "It's {setter}'s habit: {theirs} of its {setters.size} repeats are theirs."
    }
    :team =>
      "It's the team's habit: {Set.of(setters).size} setters share its {setters.size} repeats."
  }
}

// Says how long after the one before it a use came, as in "2 issues after Olle".
pub fn since(use: Use) -> Text {
  previous = use.previous else return "first use"
  gap = use.entry.issue - previous.issue
  if use.follows_own() {
    if gap == 0 { "twice in one issue" } else { "{issues(gap)} after their own" }
  } else {
    if gap == 0 {
      "same issue as {previous.setter}"
    } else {
      "{issues(gap)} after {previous.setter}"
    }
  }
}

// The gap chart's last column has all the longer gaps too.
pub fn gap_column(gap: Int, is_last: Bool) -> Text {
  if is_last { "{issues(gap)} or more" } else { issues(gap) }
}

pub fn band_label(band: Int) -> Text {
  if band == longest_band { "{band}+ letters" } else { band.with_noun("letter", "letters") }
}

// Names a band within a sentence, as in "other words of 8 letters or more".
pub fn band_phrase(band: Int) -> Text {
  if band == longest_band { "{band} letters or more" } else { "{band} letters" }
}

pub fn bar(it: Bar) -> Text {
  whole = "{repeats(it.repeats())} in {it.uses.with_noun("use", "uses")}"
  if it.repeats() == 0 { whole } else { "{whole}, {it.after_own} after the setter's own" }
}

pub fn filter(it: Filter) -> Text {
  span = match it.issues {
    none => ""
    some(one) if one.first == one.last => "issue {one.first}"
    some(several) => "issues {several.first}–{several.last}"
  }

  bands = it.bands.sorted().map(band => band_label(band))
  parts: List<Text> = [it.setters.join(" or "), bands.join(" or "), it.puzzles.join(" or "), span]
  parts.filter(part => not part.is_empty()).join(" · ")
}
