import test_tabs { BrowserTab, css }
import ./editor { press_bar }
import ./fixture { open_small }
import ./screen { bars, drawn_size }

with test_tabs

fn counts(tab: BrowserTab) -> List<Text> {
  tab.texts(css(".timeline li")).map(line => Text(line.cut_text("×").0))
}

fn column(tab: BrowserTab, issue: Int) -> (Int, Int) {
  bar = ".column:nth-child({issue})"
  (drawn_size(tab, "{bar} .colleague"), drawn_size(tab, "{bar} i:not(.colleague)"))
}

test "each chart counts the repeats, and their share of the published uses" {
  tab = open_small()
  expect bars(tab, "Setter") == ["Maja 2 29%", "Olle 3 43%", "Siv 2 22%"]
  expect bars(tab, "Word length") == ["2 letters 2 40%", "4 letters 5 28%"]
  expect bars(tab, "Puzzle type") == ["Classic 2 18%", "Mini 2 50%", "Picture 3 38%"]

  per_issue = [0, 1, 0, 2, 1, 1, 1, 1, 0, 0, 0, 0]
  for at, count in per_issue {
    expect tab.attribute(css(".column:nth-child({at + 1})"), "aria-label")
      == "Issue {at + 1}: {count} {if count == 1 { "repeat" } else { "repeats" }}"
  }
}

test "a bar is split by whose use its repeats follow" {
  tab = open_small()
  olle = ".bar[data-color='1']"
  expect tab.attribute(css(olle), "data-tip") == "3 repeats in 7 uses, 2 after the setter's own"
  expect (drawn_size(tab, "{olle} .own"), drawn_size(tab, "{olle} .colleague")) == (66, 33)

  // Issue 4 is the tallest, with one repeat after a colleague's use and one after Olle's own.
  expect [2, 4, 6].map(issue => column(tab, issue)) == [(50, 0), (50, 50), (0, 50)]
  expect drawn_size(tab, ".column:nth-child(13) i") == 100
  expect tab.texts(css(".ticks span"))[1] == "4" and drawn_size(tab, ".ticks :nth-child(2)") == 21
}

test "filtering to Maja still shows the use by Siv that she followed" {
  tab = open_small()
  press_bar(tab, "Maja")
  expect counts(tab) == ["EMÅN a small river 1", "ÅR 1"]

  river = ".timeline li:first-child"
  expect tab.count(css("{river} circle")) == 6
  expect tab.count(css("{river} .arc:not(.faint)")) == 1
  expect tab.count(css("{river} circle[data-color='2']:not(.faint)")) == 1
  expect tab.count(css("{river} circle[data-color='1'].faint")) == 2
  expect tab.is_visible("Plan issue 13: 1 too soon in its draft")

  // It doesn't become her habit just because the others are filtered out.
  expect tab.texts(css("{river} .culprit")) == ["Team habit"]
  expect tab.texts(css(".headline > *")) == [
    "Most reused answer · Maja",
    "EMÅN came back too soon once",
    "Without the filters: It's the team's habit: 3 setters share its 3 repeats.",
  ]
}

test "each chart follows the other charts' filters, and not its own" {
  tab = open_small()
  press_bar(tab, "Olle")
  expect bars(tab, "Setter") == ["Maja 2 29%", "Olle 3 43%", "Siv 2 22%"]
  expect bars(tab, "Word length") == ["2 letters 0 0%", "4 letters 3 60%"]

  press_bar(tab, "Siv")
  press_bar(tab, "Picture")
  press_bar(tab, "4 letters")
  expect tab.texts(css(".bar[aria-pressed=true] .label")) == ["Olle", "Siv", "4 letters", "Picture"]
  expect tab.texts(css("mark")) == ["Olle or Siv · 4 letters · Picture"]
  expect bars(tab, "Setter") == ["Maja 1 25%", "Olle 1 100%", "Siv 1 33%"]
  expect counts(tab) == ["EMÅN a small river 1", "ORRE 1"]
  expect tab.is_visible("Who is behind 2 repeats")

  press_bar(tab, "Olle")
  expect counts(tab) == ["EMÅN a small river 1"]
  tab.click("Clear filters")
  expect tab.is_visible("Who is behind 7 repeats") and not tab.is_visible("Clear filters")
}

test "an issue's bar chooses that issue, and a second press lets it go" {
  tab = open_small()
  tab.click("Issue 4: 2 repeats")
  expect tab.texts(css("mark")) == ["issue 4"]
  expect counts(tab) == ["EMÅN a small river 1", "ORRE 1"]
  tab.click("Issue 4: 2 repeats")
  expect tab.is_visible("Who is behind 7 repeats")
}

test "the slider chooses a span of issues, which carries over to the clues" {
  tab = open_small()
  tab.type("First issue", "5")
  tab.type("Last issue", "7")
  expect tab.texts(css("mark")) == ["issues 5–7"]
  expect counts(tab) == ["EMÅN a small river 1", "ORRE 1", "ÅR 1"]
  tab.click("Clues")
  expect counts(tab) == ["Liten flod 1"]
}
