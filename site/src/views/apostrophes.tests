// A download puts a ' before a formula, and leaves the editor's own apostrophes as they are.
import csv
import test_tabs { open_blank_tab, open_tab }
import ./editor { download, open_file, paste }
import ./fixture { save_archive }
import ./screen { drafted }

with test_tabs

const quotes = """
  issue;setter;puzzle;answer;clue;draft;Notes
  1;Maja;Mini;REVOLT;'68 i Paris;;'0701234567
  1;Maja;Mini;ROMAN;'1984' är en;;'tis
  2;Siv;Mini;AGENT;'007';yes;
  2;Siv;Mini;ARE;'-ändelse;yes;
  """

test "the editor's apostrophes stay, on the page and in one download after another" {
  tab = open_tab("/")
  tab.click("Coming issues")
  tab.click("Draft")
  var file = Text(quotes)
  for _ in 0..2 {
    open_file(tab, "quotes.csv", file)
    expect drafted(tab) == ["AGENT '007'", "ARE -ändelse"]
    file = download(tab)
    expect csv.rows(file, ';') == csv.rows(quotes, ';')
  }
}

test "a pasted apostrophe that an earlier version saved as two is still one" {
  tab = open_blank_tab()
  text = "issue;setter;puzzle;answer;clue;draft\r\n1;Siv;Mini;OS;;\r\n2;Siv;Mini;AGENT;\"''007'\";yes\r\n"
  save_archive(tab, "ours.csv", text, version: "1")
  tab.visit("/")
  tab.click("Coming issues")
  paste(tab, 2, "Siv", "Mini", "EK")
  tab.click("Undo")
  paste(tab, 2, "Siv", "Mini", "PARIS;'68")
  tab.reload()
  tab.click("Coming issues")
  tab.click("Draft")
  expect drafted(tab) == ["AGENT '007'", "PARIS '68"]
  expect csv.rows(download(tab), ';')[2..].map(row => row[4]) == ["'007'", "'68"]

  // A second copy of the old text would take up room that a larger file needs.
  expect tab.stored_keys(:local) == ["archive", "archive number"]
}

test "a file that an earlier version saved unchanged has only the editor's apostrophes" {
  tab = open_blank_tab()
  save_archive(tab, "quotes.csv", quotes, version: [none, some(Text(""))][each(0..2)])
  tab.visit("/")
  tab.click("Coming issues")
  tab.click("Draft")
  expect drafted(tab) == ["AGENT '007'", "ARE -ändelse"]

  paste(tab, 2, "Siv", "Mini", "EK")
  tab.reload()
  tab.click("Coming issues")
  tab.click("Draft")
  expect drafted(tab) == ["AGENT '007'", "ARE -ändelse", "EK"]
  expect csv.rows(download(tab), ';')[..5] == csv.rows(quotes, ';')
}

const split_by_bars = """
  issue|setter|puzzle|answer|Notes
  1|Siv|Mini|OS|'07
  '2|Siv|Mini|EK|a,b
  """

test "a paste adds its columns and its formula's ', and Undo leaves just the file's cells" {
  tab = open_tab("/")
  open_file(tab, "bars.csv", split_by_bars)
  expect tab.is_visible("bars.csv · issues 1–2")
  tab.click("Coming issues")
  paste(tab, 3, "Siv", "Mini", "ARE;-ändelse")
  expect csv.rows(download(tab), '|') == [
    ["issue", "setter", "puzzle", "answer", "Notes", "clue", "draft"],
    ["1", "Siv", "Mini", "OS", "'07", "", ""],
    ["'2", "Siv", "Mini", "EK", "a,b", "", ""],
    ["3", "Siv", "Mini", "ARE", "", "'-ändelse", "yes"],
  ]

  tab.click("Undo")
  expect csv.rows(download(tab), '|') == csv.rows(split_by_bars, '|')
}
