// Decides whether one setter or the whole team keeps bringing something back. A repeat is put down
// to the setter of the later use. The answer comes from a whole history, so no filter can sway it.
import ./history { History }

pub type Blame = nobody | one_off(setter: Text) | one_setter(setter: Text) | team

pub fn blame(history: History) -> Blame { decide(repeaters(history)) }

// Returns the setter of each published use that came too soon.
pub fn repeaters(history: History) -> List<Text> {
  history.uses.filter(use => use.is_repeat()).map(use => use.entry.setter)
}

// It's one setter's habit if there are several repeats, and at least two thirds of them are theirs.
fn decide(setters: [Text]) -> Blame {
  claim match result {
    :nobody => setters.is_empty()
    :one_off(setter) => setters == [setter]
    :one_setter(setter) =>
      setters.size >= 2 and 3 * setters.count(it => it == setter) >= 2 * setters.size
    :team => setters.size >= 2
      and every setter in setters { 3 * setters.count(it => it == setter) < 2 * setters.size }
  }

  // The team never takes the blame for what one setter did alone.
  claim if result is :team {
    any setter in setters { setter != setters[0] }
  }

  if setters.is_empty() { return :nobody }
  if setters.size == 1 { return :one_off(setters[0]) }
  for setter in Set.of(setters) {
    if 3 * setters.count(it => it == setter) >= 2 * setters.size { return :one_setter(setter) }
  }

  :team
}
