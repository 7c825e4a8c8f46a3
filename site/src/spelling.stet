// How texts are compared. Å, Ä and Ö are letters of their own, and not an A or an O with a mark, so
// nothing here goes through the usual "ignore accents" search or sort.
import unicode

// Most software leaves this after the i when it makes İ small.
const loose_dot: Char = '\u{307}'

// Returns `text` as it would stand in a grid: in capitals, without spaces or punctuation. Two
// answers are the same if they're spelled the same.
pub fn spell(text: Str) -> Text {
  claim result.chars.list() == spelled(composed(text))

  // NFC makes one letter of an a that's followed by a combining ring, as a Mac may save it.
  Text.from_chars(squares(unicode.nfc(text).chars.list()))
}

// A clue or a picture that has nothing but signs, such as "&" for OCH, is compared by those. If
// they're all question marks, it hasn't been written yet.
pub fn spell_phrase(text: Str) -> Text {
  claim spell(text).is_empty() or result == spell(text)

  letters = spell(text)
  if not letters.is_empty() { return letters }
  marks = signs(text)
  if marks.chars.all(c => is_question_mark(c)) { "" } else { marks }
}

// These are the plain, Spanish, Arabic, double, vertical, small and wide ones.
fn is_question_mark(c: Char) -> Bool { c is '?' | '¿' | '\u{61f}' | '⁇' | '︖' | '﹖' | '？' }

// "🚣 Roddbåt" is the same picture as "Roddbåt", but "🌳" isn't the same as "🌲".
pub fn spell_picture(text: Str) -> Text {
  claim spell(text).is_empty() or vowels(result.chars.list()) == vowels(spelled(composed(text)))

  picture_words(text) else spell_phrase(text)
}

// Spells `text` without its emoji and other symbols, or returns none if that leaves no letter or
// digit.
pub fn picture_words(text: Str) -> Text? {
  claim if result is some(words) {
    vowels(words.chars.list()) == vowels(spelled(composed(text)))
  }

  typed = unicode.nfc(text).chars.list()
  var kept = List<Char>(), is_in_symbol = false
  for at, c in typed {
    invariant vowels(kept) == vowels(spelled(typed[..at]))

    // A mark goes with what it's put on, but a ring or dots are never dropped.
    if unicode.mark_category(c) is none or c is '\u{30a}' | '\u{308}' {
      is_in_symbol = starts_with_symbol(typed[at..])
    }

    own = squares([c])
    prove vowels(own.filter(is_guarded)) == vowels(own)
    prove spelled(typed[..at + 1]) == spelled(typed[..at]) + own
    kept += if is_in_symbol { own.filter(is_guarded) } else { own }
  }

  if kept.any(c => unicode.is_letter(c) or unicode.is_digit(c)) {
    Text.from_chars(kept)
  } else {
    none
  }
}

// Unicode has the emoji ℹ️ among its letters, and makes one such as 1️⃣ of a digit and a keycap.
fn starts_with_symbol(typed: [Char]) -> Bool {
  match typed {
    ['ℹ', ..] => true
    [key, '\u{20e3}', ..] | [key, '\u{fe0f}', '\u{20e3}', ..] if key is '0'..='9' | '#' | '*' =>
      true
    else => unicode.category(typed[0]).label.starts_with("S")
  }
}

// Returns the punctuation in `text`. Dashes are left out, since one often marks an empty cell.
pub fn signs(text: Str) -> Text {
  Text.from_chars(text.chars.list().filter(c => {
    group = unicode.category(c).label
    group.starts_with("P") and group != "Pd"
  }))
}

// A type's signs count, since "Kryss *" and "Kryss **" may be two levels.
pub fn puzzle_key(name: Str) -> Text { spell(name) + signs(name) }

// A setter's name is compared by its signs only if it has nothing else.
pub fn setter_key(name: Str) -> Text {
  letters = spell(name)
  if letters.is_empty() { signs(name) } else { letters }
}

fn squares(typed: [Char]) -> List<Char> {
  claim result == spelled(typed)

  typed.filter(fills_square).flat_map(capitals)
}

fn fills_square(c: Char) -> Bool {
  if is_guarded(c) { return true }
  if unicode.is_default_ignorable(c) or c == loose_dot { return false }
  group = unicode.category(c).label
  not (group.starts_with("P") or group.starts_with("Z") or group.starts_with("C"))
}

// These are the letters that other software tends to merge.
fn is_guarded(c: Char) -> Bool {
  c is 'a' | 'A' | 'å' | 'Å' | 'ä' | 'Ä' | 'o' | 'O' | 'ö' | 'Ö'
}

table capitals(c: Char) -> List<Char> {
  'a' or 'A' => ['A']
  'å' or 'Å' => ['Å']
  'ä' or 'Ä' => ['Ä']
  'o' or 'O' => ['O']
  'ö' or 'Ö' => ['Ö']
  else       => other_capitals(c)
}

// One character may fill two squares, as ß does. Going by way of the small letter makes one of two
// capitals that share it, such as I and İ.
fn other_capitals(c: Char) -> List<Char> {
  if Int(c) < 0x80 { return [unicode.upper_char(c)] }  // This is only a shortcut.
  unicode.nfc(unicode.upper("{unicode.lower_char(c)}")).chars.list()
}

// Whatever stands around it, an å, ä or ö is never spelled like an a or an o, or like one another.
pub proof fn spellings_stay_apart(one: Str, other: Str) {
  require differ_by_a_vowel(one, other)
  claim spell(one) != spell(other)
  claim spell_phrase(one) != spell_phrase(other)
  claim spell_picture(one) != spell_picture(other)

  (these, those) = (composed(one), composed(other))
  prove every here in 0..these.size {
    every there in 0..those.size {
      if first_differ_at(these, here, those, there) {
        vowels(spelled(these)) != vowels(spelled(those))
          and spelled(these).size > 0
          and spelled(those).size > 0
      }
    }
  } by {
    if first_differ_at(these, here, those, there) {
      swedish_letters_stay_apart(these, here, those, there)
    }
  }
}

// Whatever emoji they have, two pictures are only one if they have the same a, å, ä, o and ö, in
// the same order.
pub proof fn pictures_keep_their_vowels(one: Str, other: Str) {
  require not spell(one).is_empty() and not spell(other).is_empty()
  require vowels(spelled(composed(one))) != vowels(spelled(composed(other)))
  claim spell_picture(one) != spell_picture(other)
}

pub proof fn swedish_letters_stay_apart(these: [Char], here: Int, those: [Char], there: Int) {
  require 0 <= here < these.size and 0 <= there < those.size
  require first_differ_at(these, here, those, there)
  claim spelled(these) != spelled(those)
  claim vowels(spelled(these)) != vowels(spelled(those))
  claim spelled(these).size > 0 and spelled(those).size > 0

  prove spelled(these)
    == spelled(these[..here]) + capitals(these[here]) + spelled(these[here + 1..])
  prove spelled(those)
    == spelled(those[..there]) + capitals(those[there]) + spelled(those[there + 1..])
}

// Whether two texts are spelled alike up to where one has an a, å, ä, o or ö, and the other has
// another of those five. Anything may follow, as with "Smörgås!" and "smorgas".
pub spec fn differ_by_a_vowel(one: Str, other: Str) -> Bool {
  (these, those) = (composed(one), composed(other))
  any here in 0..these.size {
    any there in 0..those.size { first_differ_at(these, here, those, there) }
  }
}

spec fn first_differ_at(these: [Char], here: Int, those: [Char], there: Int) -> Bool {
  require 0 <= here < these.size and 0 <= there < those.size

  is_vowel(these[here])
    and is_vowel(those[there])
    and not is_same_letter(these[here], those[there])
    and spelled(these[..here]) == spelled(those[..there])
}

// The claims have their own list, so that a letter can't drop out of them and the code at once.
spec fn is_vowel(c: Char) -> Bool { ['a', 'å', 'ä', 'o', 'ö', 'A', 'Å', 'Ä', 'O', 'Ö'].has(c) }

spec fn vowels(letters: [Char]) -> [Char] { letters.filter(is_vowel) }

// In Unicode, each of these small letters comes 32 places after its capital.
spec fn is_same_letter(one: Char, other: Char) -> Bool {
  one == other or (Int(one) - Int(other)).abs() == 32
}

spec fn composed(text: Str) -> [Char] { unicode.nfc(text).chars.list() }

spec fn spelled(typed: [Char]) -> [Char] { typed.filter(fills_square).flat_map(capitals) }

// Returns a key that sorts spelled texts as a Swedish dictionary does, with Å, Ä and Ö after Z.
pub fn sort_key(word: Str) -> Text {
  // Unicode has Ä before Å, and has É after both.
  word.replace("Å", "\u{c3}").replace("É", "E")
}

pub fn name_order(name: Str) -> Text { sort_key(spell(name)) }

// Returns each of `names` once, in Swedish order.
pub fn sorted_names(names: [Text]) -> List<Text> {
  Set.of(names).keys().sorted_by(name => name_order(name))
}

// Whether two spelled words differ, but only by their rings and dots, as RÅD and RAD do. This is
// only for telling the editor that they're counted apart.
pub fn look_alike(one: Str, other: Str) -> Bool {
  one != other and without_marks(one) == without_marks(other)
}

fn without_marks(word: Str) -> Text { word.replace("Å", "A").replace("Ä", "A").replace("Ö", "O") }
