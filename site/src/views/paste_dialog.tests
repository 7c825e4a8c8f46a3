import csv
import test_tabs { css, open_tab, role }
import ./editor { download, paste, press_bar }
import ./fixture { open_drafted, open_ours, open_short, open_with, ours, save_archive }
import ./screen { cover, notes, warned }

with test_tabs

test "a pasted puzzle is checked at once, and outlasts a reload" {
  tab = open_drafted()
  for _ in 0..2 {
    expect cover(tab, 3) == "4 answers drafted · 2 to change"
    expect warned(tab) == ["ÅR", "Tolv månader", "Liten flod"]
    expect tab.texts(css(".checklist .count")) == ["1", "2", "0", "0"]
    expect tab.texts(css(".to-change .top small")) == ["året in Mini", "året in Mini", "OS in Mini"]
    expect notes(tab) == ["Maja"]
    tab.reload()
    tab.click("Coming issues")
  }
}

test "a bad line refuses the whole paste, and the text stays for mending" {
  tab = open_drafted()
  saved = tab.stored(:local, "archive")
  paste(tab, 4, "Siv", "Mini", "EKA;Båt\n\n;Utan svar")
  expect tab.texts(css("dialog .alert")) == ["Nothing was added. Line 3 has no answer."]
  expect tab.value("Entries") == "EKA;Båt\n\n;Utan svar"
  tab.type("Entries", "EKA;Båt;Eka;4")
  tab.click("Add to the draft")
  expect tab.has_text(css("dialog .alert"), "Line 1 has something after its picture.")
  expect cover(tab, 4) == "No draft yet" and tab.stored(:local, "archive") == saved

  tab.type("Entries", "EKA\tBåt; liten")
  tab.click("Add to the draft")
  expect cover(tab, 4) == "1 answer drafted · 0 to change"
  expect download(tab).ends_with("\n4;Siv;Mini;EKA;\"Båt; liten\";;yes;;\r\n")
}

test "a setter and a puzzle type can be chosen from the archive's" {
  tab = open_ours()
  tab.click("Paste a puzzle")
  tab.type("Setter", "ol")
  tab.click(role(:option, "Olle"))
  tab.press_in("Puzzle type", "down")
  expect tab.texts(role(:option)) == ["Classic", "Mini"] and tab.value("Setter") == "Olle"
}

test "the made-up archive can be changed, and keeps its name and its stars" {
  tab = open_tab("/")
  tab.click("Coming issues")
  favorites = tab.texts(css("[aria-label='Rested favorites'] li"))
  paste(tab, 152, "Ny", "Mini", "XYZ")
  tab.reload()
  tab.click("Coming issues")
  expect cover(tab, 152) == "1 answer drafted · 0 to change"
  expect tab.has_text(css("hgroup"), "Krysslyktan, a made-up")
  expect tab.texts(css("[aria-label='Rested favorites'] li")) == favorites
}

test "a change doesn't overwrite a saved file that can't be read" {
  tab = open_with("x", name: "bad.csv")
  tab.click("Coming issues")
  paste(tab, 152, "Siv", "Mini", "OS")
  expect tab.has_text(css("dialog .alert"), "Forget that file first.")
  expect (tab.stored(:local, "archive") else "").contains("bad.csv")
}

test "two tabs add to each other's work, even if one hasn't heard of the other's yet" {
  (first, second) = (open_drafted(), open_tab("/"))
  second.click("Coming issues")
  paste(second, 3, "Siv", "Mini", "EK")
  expect cover(first, 3) == "5 answers drafted · 2 to change"

  save_archive(first, "ours.csv", "{ours}\n4;Bo;Mini;AL;;;ja;;", is_heard: false)
  paste(first, 4, "Siv", "Mini", "YR")
  expect first.has_text(css("dialog .alert"), "Another tab has just changed the archive.")
  first.click("Add to the draft")
  expect cover(first, 4) == "2 answers drafted · 0 to change"
}

test "a change leaves the dashboard's filter as it was" {
  tab = open_ours()
  tab.click("Repeats so far")
  press_bar(tab, "Olle")
  tab.type("Last issue", "1")
  tab.click("Coming issues")
  paste(tab, 3, "Siv", "Mini", "EK")
  tab.click("Repeats so far")
  expect tab.texts(css(".scope mark")) == ["Olle · issue 1"]
}

test "a stray tab doesn't hide a paste's repeats" {
  (text, clue) = each(
    ("EMÅN;Liten flod\t\nÄLG;;Älg", "Liten flod"),
    ("EMÅN;Liten flod\n\t\nÄLG;;Älg", "Liten flod"),
    ("EMÅN\t\t\nÄLG\t\t", ""),
    ("EMÅN\tFlod; liten\nÄLG\t\tÄlg", "Flod; liten"),
  )
  tab = open_short()
  tab.click("Coming issues")
  paste(tab, 2, "Maja", "Mini", text)
  expect cover(tab, 2) == "2 answers drafted · 2 to change"
  expect csv.rows(download(tab), ';')[3][3..5] == ["EMÅN", clue]
}

test "a paste that mixes tabs and semicolons is refused" {
  tab = open_short()
  tab.click("Coming issues")
  paste(tab, 2, "Maja", "Mini", "EMÅN\tLiten flod\nÄLG;;Älg")
  expect tab.texts(css("dialog .alert")) == [
    "Nothing was added. Line 2 has a semicolon in its answer. "
      + "This paste is split at tabs, so use those on every line, or on none.",
  ]

  expect cover(tab, 2) == "No draft yet"
}
