import test_tabs { BrowserTab, css }
import ./fixture { open_small }

with test_tabs

fn open_details(tab: BrowserTab, title: Str) {
  tab.click(css(".timeline [aria-label='About {title}']"))
}

test "a word's sheet lists every use by everyone, even under a filter" {
  tab = open_small()
  tab.click(css(".bar .label", text: "Maja"))
  open_details(tab, "EMÅN")
  expect tab.texts(css("dialog tbody tr")) == [
    "13 draft Maja Picture Emån Liten flod 1 issue after Olle too soon",
    "12 Olle Classic Emån 7 issues after Maja",
    "5 Maja Picture Emån liten flod! 1 issue after Siv too soon",
    "4 Siv Picture Emån 2 issues after Olle too soon",
    "2 Olle Classic Emån Å i Småland 1 issue after Maja too soon",
    "1 Maja Picture Emån Liten flod first use",
  ]
  expect tab.is_visible("It's drafted for 13. The first issue that it can be added to is 17.")

  tab.click("Close")
  expect tab.count(css("dialog")) == 0
  open_details(tab, "ÅR")
  tab.press("escape")
  expect tab.count(css("dialog")) == 0
}

test "one setter's habit is named" {
  tab = open_small()
  open_details(tab, "ORRE")
  expect tab.texts(css("dialog [aria-label=Verdict] p")) == [
    "It's Olle's habit: 2 of its 2 repeats are theirs.",
    "The first issue that it can be added to is 13.",
  ]
}

test "ÅR is counted with ÅRET and apart from AR" {
  tab = open_small()
  open_details(tab, "ÅR")
  expect tab.texts(css(".forms > div")) == ["Counted together ÅR, ÅRET", "Counted apart AR"]
  tab.click("About AR")
  expect tab.texts(css("dialog tbody tr")) == ["7 Olle Mini Ar first use"]
  expect tab.is_visible("It has never come back too soon.")
}

test "a star makes a favorite, which outlasts a reload, and a second press takes it back" {
  tab = open_small()
  open_details(tab, "ORRE")
  tab.click("Favorite")
  tab.reload()
  tab.click("Coming issues")
  expect tab.texts(css(".ready .squares")) == ["ORRE", "FIKA"]

  tab.click("About ORRE")
  tab.click("Favorite")
  tab.click("Close")
  expect tab.texts(css(".ready .squares")) == ["FIKA"]
}

test "a clue has a sheet too, with no star" {
  tab = open_small()
  tab.click("Clues")
  open_details(tab, "Skogshöns")
  expect tab.count(css("dialog tbody tr")) == 2 and not tab.is_visible("Favorite")
}
