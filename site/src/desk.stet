// The open archive, the house rules and the stars, and all that's measured from them.
import json { Json }
import storage
import ./archive { Kind }
import ./axis { Axis }
import ./current
import ./history { History }
import ./length_band { band_of }
import ./plan/too_soon { Check, entries_warned, sort_out, warnings }
import ./rest { HouseRules }
import ./sample/magazine
import ./slots
import ./spelling
import ./stars

pub live archive = current.contents.archive

pub live axis = Axis.of(@archive)
pub live coming_issues = @archive.coming_issues()
pub live setters = spelling.sorted_names(@archive.entries.map(entry => entry.setter))
pub live puzzles = spelling.sorted_names(@archive.entries.map(entry => entry.puzzle))
pub live bands = Set.of(@answers.map(word => band_of(word.subject))).keys().sorted()

live saved_rules = storage.slot(slots.rules, HouseRules {})
pub live rules = @saved_rules.value

pub live answers = history.measure(@archive, :answer, @rules)
pub live clues = history.measure(@archive, :clue, @rules)
pub live pictures = history.measure(@archive, :picture, @rules)

data Favorites { words: List<Text> = [] }
Favorites is Json

// The made-up editor's favorites don't follow anyone into their own archive.
live made_up_stars = storage.slot(slots.made_up_stars, Favorites { words: magazine.favorites })
live own_stars = storage.slot(slots.own_stars, Favorites {})
live saved_stars = if current.is_made_up { @made_up_stars.value } else { @own_stars.value }
pub live favorites = stars.favorites(@saved_stars.words, @archive.lexicon)

pub fn histories(kind: Kind) -> List<History> {
  match kind {
    :answer => @answers
    :clue => @clues
    :picture => @pictures
  }
}

// Gathers an issue's warnings of all three kinds. Every list, note, mark and count comes from this.
pub fn check(issue: Int) -> Check {
  found = Kind.all.flat_map(kind => warnings(histories(kind), issue, @rules.filler_up_to))
  sort_out(found, current.contents.stands)
}

pub fn to_change(issue: Int) -> Int { entries_warned(check(issue).open) }

pub fn set_rules(chosen: HouseRules) { @saved_rules.set(chosen) }

pub fn toggle_favorite(word: Text) {
  lexicon = @archive.lexicon
  if current.is_made_up {
    @made_up_stars.change(it => stars.toggle(edit it.words, word, lexicon))
  } else {
    @own_stars.change(it => stars.toggle(edit it.words, word, lexicon))
  }
}
