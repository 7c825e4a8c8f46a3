// What it takes to get an earlier text back from a later one. A month's work is hundreds of small
// changes to a file of megabytes, so Undo doesn't keep whole copies.

// The two texts have `start` bytes in common at their start, and `end` more at their end.
pub data Patch { start: Size, middle: Text, end: Size }

pub fn between(later: Str, earlier: Str) -> Patch {
  claim result.apply(later) == earlier

  start = later.common_prefix(earlier).size
  end = later[start..].common_suffix(earlier[start..]).size
  Patch { start, middle: earlier[start..earlier.size - end], end }
}

pub fn Patch.apply(self, later: Str) -> Text {
  "{later[..@start]}{@middle}{later[later.size - @end..]}"
}

test "a patch brings back the earlier text, even where two letters share a byte" {
  texts: List<Text> = ["", "å", "ä", "åå", "Ťå", "åaå", "🌳", "🌲"]
  (later, earlier) = (texts[each(0..8)], texts[each(0..8)])
  expect between(later, earlier).apply(later) == earlier
}

test "a patch has only the part that differs" {
  expect between("1;OS;Spel\n2;EK", "1;OS;Lukt\n2;EK").middle == "Lukt"
}
