// How texts are compared. Å, Ä and Ö are letters of their own, and not an A or an O with a mark, so
// nothing here goes through the usual "ignore accents" search or sort.
import unicode

// Returns `text` as it would stand in a grid: in capitals, without spaces or punctuation. Two
// answers, clues or picture subjects are the same if they're spelled the same.
pub fn spell(text: Str) -> Text {
  // NFC makes one letter of an a that's followed by a combining ring, as a Mac may save it.
  Text.from_chars(squares(unicode.nfc(text).chars.list()))
}

fn squares(typed: [Char]) -> List<Char> {
  claim result == spelled(typed)

  typed.filter(fills_square).map(capital)
}

fn fills_square(c: Char) -> Bool {
  if is_guarded(c) { return true }
  group = unicode.category(c).label
  not (group.starts_with("P") or group.starts_with("Z") or group.starts_with("C"))
}

// These are the letters that other software tends to merge.
fn is_guarded(c: Char) -> Bool {
  c is 'a' | 'A' | 'å' | 'Å' | 'ä' | 'Ä' | 'o' | 'O' | 'ö' | 'Ö'
}

table capital(c: Char) -> Char {
  'a' or 'A' => 'A'
  'å' or 'Å' => 'Å'
  'ä' or 'Ä' => 'Ä'
  'o' or 'O' => 'O'
  'ö' or 'Ö' => 'Ö'
  else       => unicode.upper_char(c)
}

// Whatever stands around it, an å, ä or ö is never spelled like an a or an o, or like one another.
pub proof fn swedish_letters_stay_apart(before: [Char], after: [Char], one: Char, other: Char) {
  require is_guarded(one) and is_guarded(other)
  require not is_same_letter(one, other)
  claim spelled(before + [one] + after) != spelled(before + [other] + after)
}

// In Unicode, each of these small letters comes 32 places after its capital.
spec fn is_same_letter(one: Char, other: Char) -> Bool {
  one == other or (Int(one) - Int(other)).abs() == 32
}

spec fn spelled(typed: [Char]) -> [Char] { typed.filter(fills_square).map(capital) }

// Returns a key that sorts spelled texts as a Swedish dictionary does, with Å, Ä and Ö after Z.
pub fn sort_key(word: Str) -> Text {
  // Unicode has Ä before Å, and has É after both.
  word.replace("Å", "\u{c3}").replace("É", "E")
}

// Returns each of `names` once, in Swedish order.
pub fn sorted_names(names: [Text]) -> List<Text> {
  Set.of(names).keys().sorted_by(name => sort_key(spell(name)))
}

// Whether two spelled words differ, but only by their rings and dots, as RÅD and RAD do. This is
// only for telling the editor that they're counted apart.
pub fn look_alike(one: Str, other: Str) -> Bool {
  one != other and without_marks(one) == without_marks(other)
}

fn without_marks(word: Str) -> Text { word.replace("Å", "A").replace("Ä", "A").replace("Ö", "O") }
