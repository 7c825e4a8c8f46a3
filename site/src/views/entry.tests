import test_tabs { css, open_tab }
import ./editor { choose, paste, press_bar, rewrite }
import ./fixture { open_drafted }
import ./screen { cover, drafted, warned }

with test_tabs

test "a changed entry keeps its place, and the figures follow each change" {
  tab = open_drafted()
  paste(tab, 3, "Olle", "Classic", "OS;Lukt")
  olles = "OS OS in Classic Olle, same issue as Maja rested 0 of 2 Let stand"
  expect cover(tab, 3) == "5 answers drafted · 3 to change"
  expect tab.texts(css("[aria-label='Tired answers'] li"))[0] == olles

  rewrite(tab, "Maja's OS", "Clue", "Spel")
  expect cover(tab, 3) == "5 answers drafted · 2 to change"
  expect tab.texts(css("[aria-label='Tired answers'] li"))[0] == olles

  tab.click("Draft")
  tab.click("Remove Maja's OS")
  expect cover(tab, 3) == "4 answers drafted · 1 to change"
  expect drafted(tab)[1..] == ["EMÅN Rinner i Småland", "ALG Alg", "OS Lukt"]
}

test "a change in one issue is followed in the next" {
  tab = open_drafted()
  paste(tab, 4, "Siv", "Mini", "EKA;;Båt")
  choose(tab, 3)
  tab.click("Draft")
  rewrite(tab, "Maja's ALG", "Picture", "båt")
  expect cover(tab, 4) == "1 answer drafted · 1 to change"
  tab.click("Remove all of Maja's Mini")
  expect (cover(tab, 3), cover(tab, 4)) == ("No draft yet", "1 answer drafted · 0 to change")
}

test "a change that's refused or canceled leaves no trace" {
  tab = open_drafted()
  saved = tab.stored(:local, "archive")
  rewrite(tab, "Maja's OS", "Answer", " ")
  expect tab.texts(css("dialog .alert")) == ["An entry has to have an answer."]
  tab.type("Answer", "EK")
  tab.click("Cancel")
  expect tab.stored(:local, "archive") == saved
  tab.click("Change Maja's OS")
  expect tab.value("Answer") == "OS" and tab.count(css("dialog .alert")) == 0
}

test "an entry that another tab has removed isn't taken for the one that has its row now" {
  (first, second) = (open_drafted(), open_tab("/"))
  for tab in [first, second] {
    tab.click("Coming issues")
    tab.click("Draft")
  }

  first.click("Change Maja's EMÅN")
  second.click("Remove Maja's EMÅN")
  first.type("Clue", "Å")
  first.click("Save")
  expect first.texts(css("dialog .alert")) == ["That's no longer in the draft as it was."]
  expect drafted(second)[1] == "ALG Alg"
}

test "a double click removes one entry, and not the next one too" {
  tab = open_drafted()
  tab.click("Draft")
  tab.double_click("Remove Maja's EMÅN")
  expect cover(tab, 3) == "3 answers drafted · 2 to change"
}

test "the dashboard stops filtering by a setter whose last entry is removed" {
  tab = open_drafted()
  paste(tab, 4, "Siv", "Maxi", "ÅR")
  tab.click("Repeats so far")
  for label in ["Siv", "Olle", "Maxi"] { press_bar(tab, label) }
  tab.click("Coming issues")
  tab.click("Remove Siv's ÅR")
  expect warned(tab) == []
  tab.click("Repeats so far")
  expect tab.texts(css(".scope mark")) == ["Olle"]
}
