// Opens drawn archives in the page, and compares what it shows with the slow count in model.tests.
// This covers the wiring between the proved rules and the views, which no claim reaches.
import random
import test_tabs { BrowserTab, css }
import ../archive { Kind }
import ./editor { choose, press_bar }
import ./fixture { open_model, save_stars }
import ./model { Model, Row, last_issue, last_published }
import ./screen { list_of }

with test_tabs

// Each takes about half a second.
const archives = 20

// `bars` has the labels of the bars that are pressed in each of the three charts.
data Choice { bars: List<List<Text>> = [[], [], []], first: Int = 1, last: Int = last_published }

fn labels(row: Row) -> List<Text> {
  length = row.subject(:answer).char_count()
  [row.setter, row.puzzle, if length >= 8 { "8+ letters" } else { "{length} letters" }]
}

fn Choice.has(self, row: Row) -> Bool {
  for chart, label in labels(row) {
    if not @bars[chart].is_empty() and not @bars[chart].has(label) { return false }
  }

  @first <= row.issue <= @last
}

fn expect_timeline(tab: BrowserTab, slow: Model, kind: Kind, choice: Choice) {
  lines = slow.subjects(kind)
    .map(subject => (subject, slow.repeats(kind, subject).count(row => choice.has(row))))
    .filter(it => it.1 > 0)
    .sorted_by(it => -it.1)
  expect tab.texts(css(".timeline li"))
    == lines.map(((it, count)) => "{slow.title(kind, it)} {count}× {slow.verdict(kind, it)}")
  for at, (subject, count) in lines {
    line = ".timeline li:nth-child({at + 1})"
    expect tab.count(css("{line} circle")) == slow.uses(kind, subject).size
    expect tab.count(css("{line} .arc")) == slow.too_soon(kind, subject).size
    expect tab.count(css("{line} .arc:not(.faint)")) == count
  }

  shares = ["Team habit", "'s habit", "One-off"].map(verdict => {
    "{lines.filter(it => slow.verdict(kind, it.0).ends_with(verdict)).sum(it => it.1)}"
  })

  expect tab.texts(css(".shares dd")) == shares
}

// Each chart follows all of the choice but its own part.
fn expect_charts(tab: BrowserTab, slow: Model, kind: Kind, choice: Choice) {
  too_soon = slow.subjects(kind).flat_map(subject => slow.too_soon(kind, subject)).map(it => it.0)
  for chart, title in ["Setter", "Puzzle type", "Word length"] {
    var others = choice
    others.bars[chart] = []
    repeats = too_soon.filter(row => others.has(row)).map(row => labels(row)[chart])
    shown = tab.texts(css("[aria-label='{title}'] .label"))
    expect Set.of(shown) == Set.of(slow.rows.map(row => labels(row)[chart]))
    expect tab.texts(css("[aria-label='{title}'] .bar b"))
      == shown.map(label => "{repeats.count(it => it == label)}")
  }

  for issue in 1..=last_issue {
    count = too_soon.count(row => Choice { ..choice, first: issue, last: issue }.has(row))
    label = tab.attribute(css(".column:nth-child({issue})"), "aria-label") else ""
    expect label
      == if issue > last_published {
        "Plan issue {issue}: {count} too soon in its draft"
      } else {
        "Issue {issue}: {count.with_noun("repeat", "repeats")}"
      }
  }
}

test "under any filter, the timeline and charts have the slow count's repeats and every use" {
  set_time_limit(2m)
  seed = u64(each(0..archives))
  slow = Model.drawn(seed)
  tab = open_model(slow)
  var rng = random.new(seed), choice = Choice {}
  for _ in 0..4 {
    for kind in Kind.all {
      tab.click(kind.label)
      expect_timeline(tab, slow, kind, choice)
    }

    kind = Kind.all[rng.below(3)]
    tab.click(kind.label)
    expect_charts(tab, slow, kind, choice)

    chart = rng.below(4)
    if chart == 3 {
      choice.first += rng.below(choice.last - choice.first + 1) / 2
      choice.last -= rng.below(choice.last - choice.first + 1) / 2
      tab.type("First issue", "{choice.first}")
      tab.type("Last issue", "{choice.last}")
    } else {
      label = labels(slow.rows[rng.below(slow.rows.size)])[chart]
      press_bar(tab, label)
      edit pressed = choice.bars[chart]
      if pressed.has(label) { pressed.retain(it => it != label) } else { pressed.push(label) }
    }
  }
}

fn expect_warnings(tab: BrowserTab, slow: Model, kind: Kind, issue: Int) {
  var warnings = List<(Int, Text, Text, Text)>()
  for subject in slow.subjects(kind) {
    for (row, gap) in slow.too_soon(kind, subject) {
      rested = "rested {gap} of {slow.rest(kind, subject)}"
      if row.issue == issue {
        warnings.push((gap, slow.title(kind, subject), row.setter, rested))
      }
    }
  }

  warnings.sort_by(it => it.0)
  expect tab.texts(css("{list_of(kind)} .subject")) == warnings.map(it => it.1)
  expect tab.texts(css("{list_of(kind)} .setter")) == warnings.map(it => it.2)
  expect tab.texts(css("{list_of(kind)} .rested")) == warnings.map(it => it.3)
}

// The issues that are named are real uses, and account for the whole wait.
fn expect_reason_to_wait(reason: Str, slow: Model, word: Str, issue: Int) {
  used = slow.uses(:answer, word).map(row => row.issue)
  expect (reason == "Already in this draft") == used.has(issue)
  numbers = reason.replace(",", "").words().list().filter_map(part => part.to_int())
  free = numbers.last() else return
  rest = slow.rest(:answer, word)
  named = numbers[..numbers.size - 1]
  expect named.all(it => used.has(it)) and named.last() == free - rest
  for waiting in issue..=free {
    expect named.any(it => (it - waiting).abs() < rest) == (waiting < free)
  }
}

test "a coming issue has the slow count's warnings and favorites, whatever the filter" {
  set_time_limit(2m)
  seed = u64(each(0..archives))
  slow = Model.drawn(seed)
  starred = slow.subjects(:answer).filter(word => word != "AR")
  tab = open_model(slow)
  save_stars(tab, starred)
  press_bar(tab, slow.rows[0].setter)
  press_bar(tab, slow.rows[0].puzzle)
  tab.type("Last issue", "3")
  tab.click("Coming issues")
  for issue in last_published + 1..=last_issue {
    choose(tab, issue)
    for kind in Kind.all { expect_warnings(tab, slow, kind, issue) }

    ready = starred.filter(word => {
      slow.uses(:answer, word).all(row => (row.issue - issue).abs() >= slow.rest(:answer, word))
    })

    expect tab.texts(css(".ready .squares")).sorted() == ready.sorted()
    expect tab.texts(css(".resting .squares")).sorted()
      == starred.filter(word => not ready.has(word)).sorted()
    reasons = tab.texts(css(".resting .note"))
    for at, word in tab.texts(css(".resting .squares")) {
      expect_reason_to_wait(reasons[at], slow, word, issue)
    }
  }
}
