import test_tabs { BrowserTab, css, open_tab }
import ./editor { download, mark_printed, open_file, paste, rewrite }
import ./fixture { little_river, open_drafted, open_with, ours }
import ./screen { cover, last_change }

with test_tabs

fn undo(tab: BrowserTab, times: Int) {
  for _ in 0..times { tab.click("Undo") }
}

test "Undo takes back the changes one by one, and a paste is one" {
  tab = open_drafted()
  (screen, file) = (tab.texts(css("main")), download(tab))
  paste(tab, 3, "Olle", "Classic", "OS;Lukt")
  rewrite(tab, "Maja's OS", "Clue", "Spel")
  tab.click("Draft")
  tab.click("Remove Maja's OS")
  tab.click("Warnings")
  expect last_change(tab) == "removed OS from issue 3"
  undo(tab, 3)
  expect (tab.texts(css("main")), download(tab)) == (screen, file)

  undo(tab, 1)
  expect cover(tab, 3) == "No draft yet" and not tab.is_visible("Undo")
  expect download(tab).replace("\r", "").ends_with("{ours}\n")
}

test "printing can be undone, and what stood then stands again" {
  tab = open_drafted()
  tab.click("Let stand: the clue of Maja's OS")
  mark_printed(tab, 3)
  tab.click("Repeats so far")
  undo(tab, 1)
  expect tab.is_visible("ours.csv · issues 1–2") and not tab.is_visible("Clear filters")
  tab.click("Coming issues")
  expect cover(tab, 3) == "4 answers drafted · 1 to change"
}

test "saving an entry as it was is no change" {
  tab = open_drafted()
  rewrite(tab, "Maja's OS", "Clue", " Liten flod ")
  expect last_change(tab) == "pasted a puzzle into issue 3"
}

test "Undo ends at a reload, and when a file is opened, even the same one" {
  tab = open_drafted()
  expect tab.is_visible("Undo")
  if each(false, true) { tab.reload() } else { open_file(tab, "ours.csv", download(tab)) }
  expect not tab.is_visible("Undo")
}

test "Undo never takes back another tab's work" {
  (first, second) = (open_drafted(), open_tab("/"))
  second.click("Put away the notice about columns")
  expect first.is_visible("Undo")
  second.click("Coming issues")
  paste(second, 4, "Siv", "Mini", "EK")
  expect not first.is_visible("Undo")

  paste(first, 4, "Siv", "Mini", "AL")
  undo(first, 1)
  expect cover(first, 4) == "1 answer drafted · 0 to change" and not first.is_visible("Undo")
}

test "neither a change nor Undo brings back a notice that was put away" {
  tab = open_drafted()
  tab.click("Put away the notice about columns")
  tab.click("Remove Maja's OS")
  expect tab.count(css(".ignored_columns")) == 0
  undo(tab, 2)
  expect tab.count(css(".ignored_columns")) == 0
}

test "there are changes to download just while the archive isn't the one last opened or downloaded" {
  tab = open_drafted()
  said = "Changes not downloaded"
  paste(tab, 3, "Olle", "Classic", "OS;Lukt")
  undo(tab, 1)
  expect tab.is_visible(said)
  undo(tab, 1)
  expect tab.count(css(".work-bar")) == 0

  paste(tab, 3, "Olle", "Classic", "OS;Lukt")
  tab.click("Download my changes")
  expect tab.downloads()[0].text().contains("Lukt") and not tab.is_visible(said)
  tab.click("Draft")
  rewrite(tab, "Olle's OS", "Clue", "Spel")
  expect tab.is_visible(said)
  undo(tab, 1)
  expect not tab.is_visible(said)

  // The download has taken the spreadsheet's place, and still has the paste.
  undo(tab, 1)
  tab.reload()
  expect tab.is_visible(said)
}

test "the bar names each kind of change, and after Undo the one before" {
  tab = open_with(little_river)
  tab.click("Coming issues")
  tab.click("Let stand: the answer of Maja's EMÅN")
  expect last_change(tab) == "let the answer of EMÅN stand"
  tab.click("Take back: the answer of Maja's EMÅN")
  expect last_change(tab) == "stopped letting the answer of EMÅN stand"
  rewrite(tab, "Maja's EMÅN", "Answer", "LAGAN")
  expect last_change(tab) == "changed EMÅN in issue 4"

  paste(tab, 4, "Bo", "Mini", "OS")
  tab.click("Draft")
  tab.click("Remove all of Bo's Mini")
  expect last_change(tab) == "removed Bo's Mini from issue 4"
  mark_printed(tab, 4)
  expect last_change(tab) == "marked issue 4 printed"
  undo(tab, 1)
  expect last_change(tab) == "removed Bo's Mini from issue 4"
}
