// Decides whether one setter or the whole team keeps bringing something back. A repeat is put down
// to the setter of the later use. The answer comes from a whole history, so no filter can sway it.
import ./history { History, Use }

pub type Blame = nobody | one_off(setter: Text) | one_setter(setter: Text) | team

pub fn blame(history: History) -> Blame {
  spec all = history.uses.count(use => was_printed_too_soon(use))
  claim match result {
    :nobody => all == 0
    :one_off(setter) => all == 1 and repeats_by(setter, history) == 1
    :one_setter(setter) => all >= 2 and 3 * repeats_by(setter, history) >= 2 * all
    :team => all >= 2 and every setter: Text { 3 * repeats_by(setter, history) < 2 * all }
  }

  // Nobody is named for being first, for a draft or for a use that had rested.
  claim if result is :one_off(setter) | :one_setter(setter) { has_repeated(setter, history) } by {
    if result is :one_off(setter) | :one_setter(setter) { a_repeat_follows_a_use(setter, history) }
  }

  // The team never takes the blame for what one setter did alone. That follows from the first
  // claim, and is kept because README.md promises it, whatever share makes a habit.
  claim if result is :team {
    every setter: Text { repeats_by(setter, history) < all }
  }

  decide(repeaters(history))
}

// Returns the setter of each published use that came too soon.
pub fn repeaters(history: History) -> List<Text> {
  claim result.size == history.uses.count(use => was_printed_too_soon(use))
  claim every setter: Text {
    result.count(it => it == setter) == repeats_by(setter, history)
  }

  history.uses.filter(use => use.is_repeat()).map(use => use.entry.setter)
}

spec fn repeats_by(setter: Str, history: History) -> Int {
  history.uses.count(use => was_printed_too_soon(use) and use.entry.setter == setter)
}

spec fn has_repeated(setter: Str, history: History) -> Bool {
  any at, use in history.uses {
    use.entry.setter == setter and not use.entry.is_draft and any earlier in 0..at {
      use.entry.issue - history.uses[earlier].entry.issue < history.rest
    }
  }
}

proof fn a_repeat_follows_a_use(setter: Str, history: History) {
  claim if repeats_by(setter, history) > 0 { has_repeated(setter, history) }
}

spec fn was_printed_too_soon(use: Use) -> Bool { use.is_too_soon and not use.entry.is_draft }

// It's one setter's habit if there are several repeats, and at least two thirds of them are theirs.
fn decide(setters: [Text]) -> Blame {
  claim match result {
    :nobody => setters.is_empty()
    :one_off(setter) => setters == [setter]
    :one_setter(setter) =>
      setters.size >= 2 and 3 * setters.count(it => it == setter) >= 2 * setters.size
    :team => setters.size >= 2
      and every setter in setters { 3 * setters.count(it => it == setter) < 2 * setters.size }
  }

  if setters.is_empty() { return :nobody }
  if setters.size == 1 { return :one_off(setters[0]) }
  for setter in Set.of(setters) {
    if 3 * setters.count(it => it == setter) >= 2 * setters.size { return :one_setter(setter) }
  }

  :team
}
