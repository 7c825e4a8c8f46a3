// How texts are compared. Å, Ä and Ö are letters of their own, and not an A or an O with a mark, so
// nothing here goes through the usual "ignore accents" search or sort.
import unicode

// Most software leaves this after the i when it makes İ small.
const loose_dot: Char = '\u{307}'

// Returns `text` as it would stand in a grid: in capitals, without spaces or punctuation. Two
// answers, clues or picture subjects are the same if they're spelled the same.
pub fn spell(text: Str) -> Text {
  claim result.chars.list() == spelled(composed(text))

  // NFC makes one letter of an a that's followed by a combining ring, as a Mac may save it.
  Text.from_chars(squares(unicode.nfc(text).chars.list()))
}

// A clue or a picture that has nothing but signs, such as "&" for OCH, is compared by those.
pub fn spell_phrase(text: Str) -> Text {
  claim spell(text).is_empty() or result == spell(text)

  letters = spell(text)
  if letters.is_empty() { signs(text) } else { letters }
}

// Returns the punctuation in `text`. Dashes are left out, since one often marks an empty cell.
pub fn signs(text: Str) -> Text {
  Text.from_chars(text.chars.list().filter(c => {
    group = unicode.category(c).label
    group.starts_with("P") and group != "Pd"
  }))
}

fn squares(typed: [Char]) -> List<Char> {
  claim result == spelled(typed)

  typed.filter(fills_square).flat_map(capitals)
}

fn fills_square(c: Char) -> Bool {
  if is_guarded(c) { return true }
  if unicode.is_default_ignorable(c) or c == loose_dot { return false }
  group = unicode.category(c).label
  not (group.starts_with("P") or group.starts_with("Z") or group.starts_with("C"))
}

// These are the letters that other software tends to merge.
fn is_guarded(c: Char) -> Bool {
  c is 'a' | 'A' | 'å' | 'Å' | 'ä' | 'Ä' | 'o' | 'O' | 'ö' | 'Ö'
}

table capitals(c: Char) -> List<Char> {
  'a' or 'A' => ['A']
  'å' or 'Å' => ['Å']
  'ä' or 'Ä' => ['Ä']
  'o' or 'O' => ['O']
  'ö' or 'Ö' => ['Ö']
  else       => other_capitals(c)
}

// One character may fill two squares, as ß does. Going by way of the small letter makes one of two
// capitals that share it, such as I and İ.
fn other_capitals(c: Char) -> List<Char> {
  if Int(c) < 0x80 { return [unicode.upper_char(c)] }  // This is only a shortcut.
  unicode.nfc(unicode.upper("{unicode.lower_char(c)}")).chars.list()
}

// Whatever stands around it, an å, ä or ö is never spelled like an a or an o, or like one another.
pub proof fn spellings_stay_apart(one: Str, other: Str) {
  require differ_by_a_vowel(one, other)
  claim spell(one) != spell(other)
  claim spell_phrase(one) != spell_phrase(other)

  (these, those) = (composed(one), composed(other))
  prove every at in 0..these.size {
    if differ_only_at(these, those, at) {
      spelled(these) != spelled(those) and spelled(these).size > 0 and spelled(those).size > 0
    }
  } by {
    swedish_letters_stay_apart(these[..at], these[at + 1..], these[at], those[at])
  }
}

pub proof fn swedish_letters_stay_apart(before: [Char], after: [Char], one: Char, other: Char) {
  require is_vowel(one) and is_vowel(other)
  require not is_same_letter(one, other)
  claim spelled(before + [one] + after) != spelled(before + [other] + after)
  claim spelled(before + [one] + after).size > 0 and spelled(before + [other] + after).size > 0
}

// Whether one text becomes the other by changing an a, å, ä, o or ö to another of those five.
pub spec fn differ_by_a_vowel(one: Str, other: Str) -> Bool {
  (these, those) = (composed(one), composed(other))
  these.size == those.size and any at in 0..these.size { differ_only_at(these, those, at) }
}

spec fn differ_only_at(these: [Char], those: [Char], at: Int) -> Bool {
  require 0 <= at < these.size and these.size == those.size

  is_vowel(these[at])
    and is_vowel(those[at])
    and not is_same_letter(these[at], those[at])
    and these[..at] == those[..at]
    and these[at + 1..] == those[at + 1..]
}

// The claims have their own list, so that a letter can't drop out of them and the code at once.
spec fn is_vowel(c: Char) -> Bool { ['a', 'å', 'ä', 'o', 'ö', 'A', 'Å', 'Ä', 'O', 'Ö'].has(c) }

// In Unicode, each of these small letters comes 32 places after its capital.
spec fn is_same_letter(one: Char, other: Char) -> Bool {
  one == other or (Int(one) - Int(other)).abs() == 32
}

spec fn composed(text: Str) -> [Char] { unicode.nfc(text).chars.list() }

spec fn spelled(typed: [Char]) -> [Char] { typed.filter(fills_square).flat_map(capitals) }

// Returns a key that sorts spelled texts as a Swedish dictionary does, with Å, Ä and Ö after Z.
pub fn sort_key(word: Str) -> Text {
  // Unicode has Ä before Å, and has É after both.
  word.replace("Å", "\u{c3}").replace("É", "E")
}

// Returns each of `names` once, in Swedish order.
pub fn sorted_names(names: [Text]) -> List<Text> {
  Set.of(names).keys().sorted_by(name => sort_key(spell(name)))
}

// Whether two spelled words differ, but only by their rings and dots, as RÅD and RAD do. This is
// only for telling the editor that they're counted apart.
pub fn look_alike(one: Str, other: Str) -> Bool {
  one != other and without_marks(one) == without_marks(other)
}

fn without_marks(word: Str) -> Text { word.replace("Å", "A").replace("Ä", "A").replace("Ö", "O") }
