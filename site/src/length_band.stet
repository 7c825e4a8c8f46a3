// Words are measured, charted and filtered by their band. That's their length, except that the long
// words are too few to tell apart, and so share one band.
pub const longest_band = 8

pub fn band_of_length(letters: Int) -> Int { min(letters, longest_band) }

pub fn band_of(word: Str) -> Int { band_of_length(word.char_count()) }
