import test_tabs { css, open_tab }
import ./editor { choose, mark_printed, paste }
import ./fixture { open_drafted, open_ours }
import ./screen { cover, repeats }

with test_tabs

test "printing asks first, and makes repeats of what stood and of what didn't" {
  tab = open_drafted()
  for kind in ["answer", "clue"] { tab.click("Let stand: the {kind} of Maja's året") }
  saved = tab.stored(:local, "archive")
  tab.click("Mark printed")
  expect tab.texts(css("dialog p"))[0].starts_with("1 entry is still to change.")
  tab.click("Cancel")
  expect tab.stored(:local, "archive") == saved

  mark_printed(tab, 3)
  expect tab.is_visible("ours.csv · issues 1–3")
  expect tab.texts(css(".cover .number")) == ["Issue 4", "Issue 5", "Issue 6", "Issue 7"]
  expect repeats(tab) == ["1 repeat", "2 repeats", "0 repeats"]
  tab.click("Repeats so far")
  expect tab.is_visible("Who is behind 1 repeat") and not tab.is_visible("Clear filters")
}

test "only the made-up archive's first draft can be printed, and the stars stay" {
  tab = open_tab("/")
  tab.click("Coming issues")
  stars = tab.texts(css("[aria-label='Rested favorites'] .squares")).sorted()
  for (issue, count) in [(151, 6), (150, 5), (149, 6)] {
    choose(tab, issue)
    expect cover(tab, issue) == "24 answers drafted · {count} to change"
    expect tab.is_visible("Mark printed") == (issue == 149)
  }

  mark_printed(tab, 149)
  expect repeats(tab) == ["158 repeats", "125 repeats", "16 repeats"]
  expect tab.texts(css("[aria-label='Rested favorites'] .squares")).sorted() == stars
  expect stars.size == 14
}

test "empty issues before the printed one still count in its gaps" {
  tab = open_ours()
  paste(tab, 5, "Siv", "Mini", "ÅR;;Älg")
  choose(tab, 3)
  expect not tab.is_visible("Mark printed")
  mark_printed(tab, 5)
  expect tab.texts(css(".cover .number"))[0] == "Issue 6"
  expect repeats(tab) == ["0 repeats", "0 repeats", "1 repeat"]
}
