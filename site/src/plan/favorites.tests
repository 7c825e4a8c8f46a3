import ../helpers { drawing, find, pictures, subjects }
import ./room { keep_out }

test "a favorite isn't offered while it rests, or if a later draft has it soon" {
  known = pictures([
    drawing("ÄLG", 15), drawing("RÄV", 16), drawing("ORM", 2), drawing("ORM", 26),
    drawing("KO", 3), drawing("BI", 1), drawing("SOL", 21),
  ])
  favorites: List<Text> = ["ÄLG", "RÄV", "ORM", "KO", "SOL", "UNUSED"]
  expect subjects(rested_favorites(known, favorites, 21)) == ["KO", "ÄLG"]
  expect subjects(resting_favorites(known, favorites, 21)) == ["RÄV", "SOL", "ORM"]
  expect next_free_issue(find(known, "ORM"), 21) == 32
  expect subjects(keep_out(known, 21, none)) == ["ORM", "RÄV"]
}
