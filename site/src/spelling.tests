test "case, spaces and punctuation don't count" {
  expect spell(" Emån ") == "EMÅN"
  expect spell("t-shirt") == "TSHIRT"
  expect spell("Rinner i\u{a0}Småland!") == spell("rinner i småland")
  expect spell("1+1") != spell("11")
  expect spell(" ?! ") == ""
}

test "case doesn't count for rare capitals, or for a letter whose capital is two" {
  expect ["STRAẞE", "Straße", "İZMİR", "İzmir", "ϴ", "θ"].map(word => spell(word))
    == ["STRASSE", "STRASSE", "IZMIR", "IZMIR", "Θ", "Θ"]
  expect spell(unicode.lower("İZMİR")) == "IZMIR"

  // A clue that's copied from a typeset page may have f and i as one character.
  expect spell("Hal \u{fb01}sk") == spell("Hal fisk")
}

test "the invisible mark that some keyboards put after an emoji doesn't count" {
  expect spell("⛸\u{fe0f} Skridsko") == spell("⛸ Skridsko")
}

test "å, ä and ö are letters of their own" {
  expect ["har", "hår", "här", "hor", "hör"].map(word => spell(word))
    == ["HAR", "HÅR", "HÄR", "HOR", "HÖR"]
  expect spell("idé") != spell("ide")
}

test "a letter that was saved as two characters is still that letter" {
  expect spell("a\u{30a}a\u{308}o\u{308}") == "ÅÄÖ"
  expect spell("\u{212b}R") == "ÅR"
}

test "a Swedish letter never matches a plain one, whatever surrounds it" (
  before: Text,
  after: Text,
) {
  spellings = ["a", "å", "ä", "o", "ö"].map(letter => spell("{before}{letter}-{after}"))
  expect Set.of(spellings).size == 5
}

test "a picture keeps its ring or dots, even if an emoji has come between them and their letter" {
  expect spell_picture("ba🚣\u{30a}t") != "BAT" and spell_picture("ko🐄\u{308}") != "KO"
}

test "a picture that's only emoji is spelled as it stands, even if one holds a digit or a letter" {
  expect ["1\u{fe0f}\u{20e3} 🌳", "ℹ\u{fe0f}🌳", "&"].map(it => spell_picture(it))
    == ["1\u{20e3}🌳", "ℹ🌳", "&"]
}

test "words sort in Swedish order" {
  words: List<Text> = ["ÖL", "ÄRA", "ÅR", "ZON", "IDOL", "IDÉ", "OS", "AL"]
  expect words.sorted_by(word => sort_key(word))
    == ["AL", "IDÉ", "IDOL", "OS", "ZON", "ÅR", "ÄRA", "ÖL"]
  expect sorted_names(["Örjan", "Åsa", "ulla", "Åsa", "Anna"]) == ["Anna", "ulla", "Åsa", "Örjan"]
}

test "words look alike if only their rings and dots differ" {
  expect look_alike("RÅD", "RAD") and look_alike("HÅR", "HÄR") and look_alike("ORT", "ÖRT")
  expect not look_alike("RAD", "RAD") and not look_alike("RÅD", "RÖD")
}

// The proofs take all other characters from Unicode's tables, so these tests go through them.
fn characters() -> List<Char> {
  List.filled_by(0x110000, code => code).filter_map(code => Char.of(code))
}

test "every character is spelled as its capital and its small letter are" {
  strays = characters().filter(c => {
    cases = [unicode.upper("{c}"), unicode.lower_simple("{c}"), unicode.fold_full("{c}")]
    cases.any(other => other != "{c}" and spell(other) != spell("{c}"))
  })

  expect Text.from_chars(strays) == ""
}

test "no invisible character counts, and every other letter and digit does" {
  strays = characters().filter(c => {
    if unicode.is_default_ignorable(c) { return spell("EM{c}ÅN") != "EMÅN" }
    (unicode.is_letter(c) or unicode.is_digit(c)) and spell("{c}").is_empty()
  })

  expect strays.size == 0
}

test "no other character is spelled as an a, å, ä, o or ö" {
  five: List<Text> = ["A", "Å", "Ä", "O", "Ö"]
  lookalikes = characters().filter(c => five.has(spell("{c}")))
  expect Text.from_chars(lookalikes) == "AOaoÄÅÖäåö\u{212b}"
}
