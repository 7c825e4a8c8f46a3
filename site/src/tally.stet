// Adds up repeats for the summary and the charts.
import ./blame { blame }
import ./filter { Filter, Line }
import ./history { History, Use }

// The repeats in a timeline, by who is behind each one's subject.
pub data Shares { one_setter: Int = 0, team: Int = 0, one_off: Int = 0 }

pub fn Shares.total(self) -> Int { @one_setter + @team + @one_off }

pub fn shares(lines: [Line]) -> Shares {
  claim result.total() == lines.sum(line => line.repeats)
  claim result.team
    == lines.sum(line => if blame(line.history) is :team { line.repeats } else { 0 })
  claim result.one_setter
    == lines.sum(line => if blame(line.history) is :one_setter(_) { line.repeats } else { 0 })

  var found = Shares {}
  for line in lines {
    match blame(line.history) {
      :one_setter(_) => found.one_setter += line.repeats
      :team => found.team += line.repeats
      :one_off(_) | :nobody => found.one_off += line.repeats
    }
  }

  found
}

// One bar of a chart. Its repeats are split by whose use they follow.
pub data Bar { uses: Int = 0, after_own: Int = 0, after_colleague: Int = 0 }

pub fn Bar.repeats(self) -> Int { @after_own + @after_colleague }

// The share of the uses that were repeats, to the nearest percent.
pub fn Bar.percent(self) -> Int {
  spec hundredths = 100 * (@after_own + @after_colleague)
  claim if @uses == 0 { result == 0 }
  claim if @uses > 0 and hundredths >= 0 { 2 * (result * @uses - hundredths).abs() <= @uses }

  if @uses == 0 { 0 } else { (200 * @repeats() + @uses) / (2 * @uses) }
}

pub data Charts {
  setters: Map<Text, Bar>,
  puzzles: Map<Text, Bar>,
  bands: Map<Int, Bar>,
  issues: Map<Int, Bar>,
}

// A chart ignores its own part of the filter, so that it still shows what else could be chosen.
pub fn charts(histories: [History], filter: Filter) -> Charts {
  spec printed = histories.flat_map(history => history.uses.filter(use => not use.entry.is_draft))
  claim is_chart(result.setters, printed, Filter { ..filter, setters: [] }, use => use.entry.setter)
  claim is_chart(result.puzzles, printed, Filter { ..filter, puzzles: [] }, use => use.entry.puzzle)
  claim is_chart(result.bands, printed, Filter { ..filter, bands: [] }, use => use.band())
  claim is_chart(
    result.issues,
    printed,
    Filter { ..filter, issues: none },
    use => Int(use.entry.issue),
  )

  uses = histories.flat_map(history => history.published())
  prove identical(uses, printed)
  Charts {
    setters: bars(uses, Filter { ..filter, setters: [] }, use => use.entry.setter),
    puzzles: bars(uses, Filter { ..filter, puzzles: [] }, use => use.entry.puzzle),
    bands: bars(uses, Filter { ..filter, bands: [] }, use => use.band()),
    issues: bars(uses, Filter { ..filter, issues: none }, use => Int(use.entry.issue)),
  }
}

// Every group that has a use gets a bar, even if the filter leaves it empty.
fn bars<K: Key + Copy + Owned>(uses: [Use], filter: Filter, group_of: fn(Use) -> K) -> Map<K, Bar> {
  claim is_chart(result, uses, filter, group_of)

  var found = Map<K, Bar>()
  for at, use in uses {
    invariant is_chart(found, uses[..at], filter, group_of)

    edit bar = found.get_or_insert(group_of(use), Bar {})
    if filter.admits(use) { bar.uses += 1 }
    if filter.counts(use) {
      if use.follows_own() { bar.after_own += 1 } else { bar.after_colleague += 1 }
    }
  }

  found
}

// Whether each group's bar counts just that group's uses. One that has no bar has nothing to count.
spec fn is_chart<K: Key>(
  chart: Map<K, Bar>,
  uses: [Use],
  filter: Filter,
  group_of: fn(Use) -> K,
) -> Bool {
  opaque

  every group: K {
    bar = chart.get(group) else Bar {}
    bar.uses == uses.count(use => group_of(use) == group and filter.admits(use))
      and bar.after_own
        == uses.count(use => group_of(use) == group and filter.counts(use) and use.follows_own())
      and bar.after_colleague == uses.count(
        use => group_of(use) == group and filter.counts(use) and not use.follows_own()
      )
  }
}
