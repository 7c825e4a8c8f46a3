import test_tabs { BrowserTab, css }
import ./editor { choose, download, paste, rewrite }
import ./fixture { open_drafted, open_with }
import ./screen { cover, drafted, standing, warned }

with test_tabs

test "a warning that stands is listed apart, and left out of the count and the note" {
  tab = open_drafted()
  tab.click("Let stand: the answer of Maja's året")
  expect cover(tab, 3) == "4 answers drafted · 2 to change"
  expect tab.is_visible("No other answer drafted for this issue comes too soon.")
  tab.click("Let stand: the clue of Maja's året")
  expect cover(tab, 3) == "4 answers drafted · 1 to change"
  expect (warned(tab), standing(tab)) == (["Liten flod"], ["ÅR", "Tolv månader"])
  expect tab.texts(css(".checklist .count")) == ["0", "1", "0", "0"]
  tab.click("Copy a note for Maja")
  expect tab.copied() == """
    Maja, could you change these in issue 3?
    - Mini: the clue “Liten flod” for OS. It's in issue 1, and has to rest for 12 issues.
    """

  tab.click("Take back: the clue of Maja's året")
  expect cover(tab, 3) == "4 answers drafted · 2 to change" and standing(tab) == ["ÅR"]
  tab.click("Draft")
  expect drafted(tab)[0] == "året Let stand, rested 1 of 2 Tolv månader Recycled, rested 1 of 12"
}

test "a warning is back while its gap is shorter, and starts afresh with another clue" {
  tab = open_drafted()
  paste(tab, 5, "Siv", "Mini", "ÅN;Rinner i Småland")
  tab.click("Let stand: the clue of Siv's ÅN")
  expect tab.texts(css(".standing .rested")) == ["rested 2 of 12"]
  expect cover(tab, 5) == "1 answer drafted · 0 to change" and tab.count(css(".notes")) == 0

  paste(tab, 4, "Olle", "Mini", "LAGAN;Rinner i Småland")
  choose(tab, 5)
  expect tab.texts(css(".to-change .rested")) == ["rested 1 of 12"] and standing(tab) == []
  choose(tab, 4)
  tab.click("Remove Olle's LAGAN")
  choose(tab, 5)
  expect standing(tab) == ["Rinner i Småland"]
  rewrite(tab, "Siv's ÅN", "Clue", "rinner i Småland!")
  expect cover(tab, 5) == "1 answer drafted · 0 to change"

  for clue in ["Tolv månader", "Rinner i Småland"] {
    rewrite(tab, "Siv's ÅN", "Clue", clue)
    expect cover(tab, 5) == "1 answer drafted · 1 to change"
  }
}

test "an answer still stands as another form of its word, and its clue with another answer" {
  tab = open_drafted()
  for kind in ["answer", "clue"] { tab.click("Let stand: the {kind} of Maja's året") }
  tab.click("Draft")
  rewrite(tab, "Maja's året", "Answer", "ÅR")
  expect cover(tab, 3) == "4 answers drafted · 1 to change"
  rewrite(tab, "Maja's ÅR", "Answer", "ÄLG")
  tab.click("Warnings")
  expect (warned(tab), standing(tab)) == (["ÄLG", "Liten flod"], ["Tolv månader"])
}

test "of two entries that are alike, only the chosen one's warning stands" {
  tab = open_drafted()
  paste(tab, 3, "Siv", "Mini", "OS\nOS")
  tab.click(css("[aria-label='Tired answers'] li:nth-child(2) button", text: "Let stand"))
  expect cover(tab, 3) == "6 answers drafted · 3 to change"
  expect download(tab).ends_with("OS;;;yes;;;\r\n3;Siv;Mini;OS;;;yes;;;answer:0:OS\r\n")
}

test "a clue that's changed in the download doesn't inherit what stood" {
  tab = open_drafted()
  tab.click("Let stand: the clue of Maja's OS")
  file = download(tab)
  for (clue, count) in [("liten flod!", 1), ("Tolv månader", 0)] {
    reopened = open_with(file.replace("OS;Liten flod", "OS;{clue}"))
    reopened.click("Coming issues")
    expect standing(reopened).size == count
  }
}
