// A star is saved as the word that it was given to. A newer file may list that as a form of another
// word, so stars are always read through the open archive's word list.
import ./lexicon { Lexicon }

// Returns the words that the stars count for.
pub fn favorites(stars: [Text], lexicon: Lexicon) -> List<Text> {
  claim every word: Text { result.has(word) == is_starred(word, stars, lexicon) }
  claim result.all_distinct(word => word)

  Set.of(stars.map(star => lexicon.word_of(star))).keys()
}

// Stars `word`, or takes away every star that counts for it.
pub fn toggle(edit stars: List<Text>, word: Str, lexicon: Lexicon) {
  require lexicon.word_of(word) == word
  claim is_starred(word, stars, lexicon) != is_starred(word, old stars, lexicon)

  // No other word gains a star or loses one.
  claim every star: Text {
    lexicon.word_of(star) == word or stars.has(star) == (old stars).has(star)
  }

  if stars.any(star => lexicon.word_of(star) == word) {
    stars.retain(star => lexicon.word_of(star) != word)
  } else {
    stars.push(word)
  }
}

spec fn is_starred(word: Str, stars: [Text], lexicon: Lexicon) -> Bool {
  any star in stars { lexicon.word_of(star) == word }
}
