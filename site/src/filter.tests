import ./helpers { archive_of, used }
import ./history
import ./rest { HouseRules }

// Every repeat here is in the next issue, so it's too soon whatever is usual.
fn lines(filter: Filter) -> List<(Text, Int)> {
  archive = archive_of([
    used("ÖL", 1, "Maja"), used("ÖL", 2, "Olle"),
    used("ÅR", 5, "Olle"), used("ÅRET", 6, "Maja", "Maxi"),
    used("EMÅN", 1, "Siv"), used("EMÅN", 2, "Maja"), used("EMÅN", 3, "Olle", "Maxi"),
    used("SOMMARNATT", 19, "Siv"), used("SOMMARNATT", 20, "Siv"), used("SOMMARNATT", 21, "Maja"),
  ])
  filter.timeline(history.measure(archive, :answer, HouseRules {}))
    .map(line => (line.history.subject, line.repeats))
}

test "the most repeated comes first, and ties are in Swedish order" {
  expect lines(Filter {}) == [("EMÅN", 2), ("SOMMARNATT", 1), ("ÅR", 1), ("ÖL", 1)]
}

test "one setter's repeats include those that follow a colleague" {
  expect lines(Filter { setters: ["Maja"] }) == [("EMÅN", 1), ("ÅR", 1)]
}

test "a puzzle type's repeats include those that follow another type" {
  expect lines(Filter { puzzles: ["Maxi"] }) == [("EMÅN", 1), ("ÅR", 1)]
}

test "an issue's repeats include those that follow an issue outside the span" {
  expect lines(Filter { issues: Span { first: 3, last: 6 } }) == [("EMÅN", 1), ("ÅR", 1)]
}

test "a form has its word's length, and long words share a band" {
  expect lines(Filter { bands: [2] }) == [("ÅR", 1), ("ÖL", 1)]
  expect lines(Filter { bands: [4, 8] }) == [("EMÅN", 2), ("SOMMARNATT", 1)]
}

test "a repeat has to pass every part of the filter" {
  expect lines(Filter { setters: ["Maja", "Siv"], puzzles: ["Maxi"] }) == [("ÅR", 1)]
  expect lines(Filter { setters: ["Siv"], puzzles: ["Maxi"] }) == []
}
