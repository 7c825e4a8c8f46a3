test "an answer rests for a share of the usual gap, rounded up" {
  half = HouseRules {}
  expect half.answer_rest(10) == 5
  expect half.answer_rest(11) == 6
  expect HouseRules { answer_percent: 30 }.answer_rest(20) == 6
}

test "the next issue is always too soon" {
  expect HouseRules {}.answer_rest(1) == 2
  expect HouseRules {}.answer_rest(none) == 2
}

test "a word's own gaps don't count toward what's usual" {
  expect usual_gap([1, 1, 1, 1, 8, 10, 12], [1, 1, 1, 1]) == 10
  expect usual_gap([1, 1, 1, 1, 8, 10, 12], [10]) == 1
  expect usual_gap([3, 4], [4, 3]) is none
  expect usual_gap([], []) is none
}

test "the usual gap is the middle one of the others" (own: List<Gap>, others: List<Gap>) {
  middle = if others.is_empty() { none } else { some(others.sorted()[(others.size - 1) / 2]) }
  expect usual_gap((own + others).sorted(), own) == middle
}
