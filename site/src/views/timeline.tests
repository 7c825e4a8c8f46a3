import test_tabs { css, open_tab }
import ./fixture { open_small, open_with }

with test_tabs

test "the timeline lists each repeated answer with its count and its culprit" {
  tab = open_small()
  expect tab.texts(css(".timeline li")) == [
    "EMÅN a small river 3× Team habit",
    "ORRE 2× Olle's habit",
    "ÅR 1× One-off",
    "ÖL 1× One-off",
  ]

  tab.click("Clues")
  expect tab.texts(css(".timeline li")) == ["Liten flod 1× One-off", "Skogsfågel 1× One-off"]
}

// The axis has the 16 issues from 1 to 16, so each column is 6.25% wide.
test "each use is a dot at its issue in its setter's color, and each repeat is an arc" {
  tab = open_small()
  river = ".timeline li:first-child"
  dots = List.filled_by(6, at => css("{river} circle:nth-of-type({at + 1})"))
  expect dots.map(dot => tab.attribute(dot, "cx") else "")
    == ["3.125%", "9.375%", "21.875%", "28.125%", "71.875%", "78.125%"]
  expect dots.map(dot => tab.attribute(dot, "data-color") else "") == ["0", "1", "2", "0", "1", "0"]
  expect tab.attribute(dots[2], "data-tip") == "Issue 4: Emån by Siv, 2 issues after Olle"
  expect tab.attribute(css("{river} circle.draft"), "data-tip")
    == "Draft of issue 13: Emån by Maja, 1 issue after Olle"

  expect tab.count(css("{river} .arc:not(.faint)")) == 3
  expect tab.attribute(css("{river} .arc:nth-child(2)"), "d") == "M9.38 28C9.38 4 21.88 4 21.88 28"
  expect tab.attribute(css("{river} .arc.faint"), "d") == "M71.88 28C71.88 7 78.13 7 78.13 28"
}

test "two uses in one issue are both drawn" {
  tab = open_small()
  second = css(".timeline li:last-child circle:nth-of-type(2)")
  expect tab.attribute(second, "data-tip") == "Issue 8: Öl by Siv, same issue as Olle"
  expect tab.attribute(second, "cy") == "38"
}

test "three uses in one issue don't cover each other" {
  tab = open_with("issue,setter,puzzle,answer\n1,Siv,A,OS\n1,Bo,B,OS\n1,Ulf,C,OS\n2,Bo,A,OS")
  expect [1, 2, 3, 4].map(
    nth => tab.attribute(css(".track circle:nth-of-type({nth})"), "cy") else ""
  ) == ["28", "34", "41", "28"]
}

test "a long timeline is shown fifteen lines at a time" {
  tab = open_tab("/")
  expect tab.count(css(".timeline li")) == 15
  tab.click(css(".more"))
  expect tab.count(css(".timeline li")) == 30
}

test "an archive with no repeats says so" {
  tab = open_with("issue,setter,puzzle,answer\n1,Siv,Mini,ÅR\n2,Siv,Mini,AR")
  expect tab.is_visible("No answer came back too soon here.")
  expect tab.is_visible("Nothing came back too soon")
}

test "the team isn't blamed for one setter whose name is typed in several ways" {
  tab = open_with("""
    issue,setter,puzzle,answer
    1,Anna-Karin,Stora krysset,OS
    2,Anna Karin,Stora\u{a0}krysset,OS
    3,Anna\u{a0}Karin,Stora  krysset,OS
    4,Anna-Karin,Stora krysset,OS
    """)
  expect tab.texts(css(".timeline li")) == ["OS 3× Anna-Karin's habit"]
  expect tab.texts(css(".bar .label")) == ["Anna-Karin", "2 letters", "Stora krysset"]
}
