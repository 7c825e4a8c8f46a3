// What the editor has open: an archive and the house rules, and all that's measured from them.
import json { Json }
import storage
import ./archive { Archive, Kind }
import ./axis { Axis }
import ./filter { length_band, toggle }
import ./history { History }
import ./rest { HouseRules }
import ./sample/magazine
import ./sheet
import ./spelling

// The editor's own file is kept as its text, so that a later version of the page reads it afresh.
data OwnFile { name: Text = "", text: Text = "" }
OwnFile is Json

data Favorites { words: List<Text> = [] }
Favorites is Json

live own_file = storage.slot("archive", OwnFile {})
live own_archive = read_saved(@own_file.value.text)

pub live is_made_up = @own_archive is none
pub live name: Text = if @is_made_up { magazine.name } else { @own_file.value.name }
pub live archive = @own_archive else magazine.archive()

pub live axis = Axis.of(@archive)
pub live coming_issues = @archive.coming_issues()
pub live setters = spelling.sorted_names(@archive.entries.map(entry => entry.setter))
pub live puzzles = spelling.sorted_names(@archive.entries.map(entry => entry.puzzle))
pub live lengths = Set.of(@answers.map(word => length_band(word.uses[0]))).keys().sorted()

live saved_rules = storage.slot("rules", HouseRules {})
pub live rules = @saved_rules.value

pub live answers = history.measure(@archive, :answer, @rules)
pub live clues = history.measure(@archive, :clue, @rules)
pub live pictures = history.measure(@archive, :picture, @rules)

live starred = storage.slot("favorites", Favorites { words: magazine.favorites })
pub live favorites = @starred.value.words

pub fn histories(kind: Kind) -> List<History> {
  match kind {
    :answer => @answers
    :clue => @clues
    :picture => @pictures
  }
}

pub fn set_rules(chosen: HouseRules) { @saved_rules.set(chosen) }

pub fn toggle_favorite(word: Text) { @starred.change(it => toggle(edit it.words, word)) }

fn read_saved(text: Str) -> Archive? {
  // Only a file that could be read is ever saved, so this fails when there's none.
  sheet.parse(text) catch _ { return none }
}
