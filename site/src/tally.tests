import ./helpers { Drawn, drawn_archive }
import ./history
import ./filter { Span }
import ./rest { HouseRules }

test "a bar's percent is rounded to the nearest" {
  expect Bar { uses: 8, after_own: 1 }.percent() == 13
  expect Bar { uses: 3, after_colleague: 1 }.percent() == 33
  expect Bar {}.percent() == 0
}

test "choosing a bar gives a timeline with just as many repeats" (
  drawn: List<Drawn>,
  is_filtered: Bool,
) {
  histories = history.measure(drawn_archive(drawn), :answer, HouseRules {})
  base = if is_filtered {
    Filter {
      setters: ["maja", "siv"],
      puzzles: ["Mini"],
      bands: [2],
      issues: Span { first: 3, last: 17 },
    }
  } else {
    Filter {}
  }

  drawn_charts = charts(histories, base)
  for setter, bar in drawn_charts.setters {
    expect bar.repeats() == total(histories, Filter { ..base, setters: [setter] })
  }

  for puzzle, bar in drawn_charts.puzzles {
    expect bar.repeats() == total(histories, Filter { ..base, puzzles: [puzzle] })
  }

  for band, bar in drawn_charts.bands {
    expect bar.repeats() == total(histories, Filter { ..base, bands: [band] })
  }

  for issue, bar in drawn_charts.issues {
    expect bar.repeats()
      == total(histories, Filter { ..base, issues: Span { first: issue, last: issue } })
  }
}

fn total(histories: [History], filter: Filter) -> Int { shares(filter.timeline(histories)).total() }
