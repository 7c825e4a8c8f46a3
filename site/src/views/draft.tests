import test_tabs { css }
import ./editor { choose, paste }
import ./fixture { open_drafted }
import ./screen { drafted }

with test_tabs

test "the draft is listed by setter and puzzle type, with each entry's warnings marked" {
  tab = open_drafted()
  paste(tab, 3, "Åsa", "Mini", "ÄLGKO;;🫎 älg")
  paste(tab, 3, "Maja", "Classic", "OS")
  paste(tab, 3, "MAJA", "Mini", "EK")
  tab.click("Draft")
  expect tab.texts(css(".puzzle h2")) == ["Maja · Classic", "Maja · Mini", "Åsa · Mini"]
  expect drafted(tab) == [
    "OS Tired, rested 0 of 2",
    "året Tired, rested 1 of 2 Tolv månader Recycled, rested 1 of 12",
    "EMÅN Rinner i Småland",
    "ALG Alg",
    "OS Liten flod Recycled, rested 2 of 12",
    "EK",
    "ÄLGKO 🫎 älg Returning, rested 1 of 6",
  ]

  choose(tab, 4)
  expect drafted(tab) == [] and tab.has_text(css(".draft"), "Nothing is drafted yet.")
}

test "a long puzzle is listed whole" {
  tab = open_drafted()
  paste(tab, 4, "Siv", "Maxi", List.filled_by(130, at => "A{at}").join("\n"))
  tab.click("Draft")
  expect drafted(tab).size == 130
}
