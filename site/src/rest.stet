// How long something has to rest before it's used again. Every figure is a number of whole issues.
import json { Json }
import ./archive { Kind, max_issues }

// Nothing may come back in the same issue or in the next one, whatever the house rules say.
pub const least_rest = 2

pub type Percent = Int where 10 <= it <= 100
pub type FixedRest = Int where least_rest <= it <= 36

// An answer of up to this many letters is filler.
pub type FillerLength = Int where 2 <= it <= 4

// Short words fit everywhere, and come back more often than long ones. So an answer has to rest for
// a share of the gap that's usual for its length band, where clues and pictures have a fixed rest.
pub data HouseRules {
  answer_percent: Percent = 50,
  clue_rest: FixedRest = 12,
  picture_rest: FixedRest = 6,
  filler_up_to: FillerLength? = none,
}

pub HouseRules is Json

pub type Gap = Int where 0 <= it < max_issues

pub fn HouseRules.rest(self, kind: Kind, usual: Gap?) -> Int {
  claim result >= 2 and @requires(kind, usual, result)

  match kind {
    :answer => @answer_rest(usual)
    :clue => @clue_rest
    :picture => @picture_rest
  }
}

// Rule 4: whether `needed` is the rest that these rules ask for. An answer's is the least that's
// both two issues and the chosen share of the usual gap.
pub spec fn HouseRules.requires(self, kind: Kind, usual: Gap?, needed: Int) -> Bool {
  share = (usual else 0) * @answer_percent
  match kind {
    :answer => needed >= 2 and 100 * needed >= share and (needed == 2 or 100 * (needed - 1) < share)
    :clue => needed == @clue_rest
    :picture => needed == @picture_rest
  }
}

// `usual` is none if no other word in the answer's length band has ever come back.
fn HouseRules.answer_rest(self, usual: Gap?) -> Int {
  claim every gap: Int {
    (gap < result) == (gap < 2 or gap * 100 < (usual else 0) * @answer_percent)
  }

  max(least_rest, ((usual else 0) * @answer_percent).ceil_div(100))
}

// Returns the median gap of the other words in a word's length band, or the lower of the two middle
// ones. `all` has the gaps of every word in that band, and `own` has this word's. Those are left
// out, so that an overused word can't make itself look normal.
pub fn usual_gap(all: [Gap], own: [Gap]) -> Gap? {
  proved require all.is_sorted()
  claim (result is none) == (all.size <= own.size)
  claim if result is some(median) {
    2 * others_up_to(median, all, own) >= all.size - own.size
      and 2 * others_up_to(median - 1, all, own) < all.size - own.size
  }

  others = all.size - own.size
  if others <= 0 { return none }
  for limit in 0..max_issues {
    up_to_limit = all.partition_point(gap => gap <= limit) - own.count(gap => gap <= limit)
    if 2 * up_to_limit >= others { return limit }
  }

  panic("every gap is less than max_issues")
}

spec fn others_up_to(limit: Int, all: [Gap], own: [Gap]) -> Int {
  all.count(gap => gap <= limit) - own.count(gap => gap <= limit)
}
