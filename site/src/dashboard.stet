// What the dashboard is showing: which kind of repeat, and through which filter.
import ./archive { Kind }
import ./desk
import ./filter { Filter }

pub var kind = Kind.answer
pub var filter = Filter {}

pub live histories = match @kind {
  :answer => desk.answers
  :clue => desk.clues
  :picture => desk.pictures
}

pub live lines = @filter.timeline(@histories)

pub fn show(chosen: Kind) { @kind = chosen }
