import test_tabs { BrowserTab, css, open_tab, role }
import ../sample/magazine
import ../sheet
import ./editor { download, go_back, mark_printed, open_file, paste, press_bar }
import ./fixture { open_drafted, open_small, open_with, save_archive, small_archive }
import ./screen { cover, is_made_up, question, repeats, standing }

with test_tabs

fn drop(tab: BrowserTab, name: Str, bytes: [u8]) {
  tab.add_file(name, "text/csv", bytes)
  tab.drop_files(css(".drop"), [name])
}

test "an archive of one's own replaces the made-up one, and outlasts a reload" {
  tab = open_tab("/")
  press_bar(tab, "Bengt")
  tab.click("Archive")
  drop(tab, "ours.csv", small_archive)
  expect tab.is_visible("Opened ours.csv, with 27 answers.") and tab.count(css("dialog")) == 0

  // Bengt doesn't work here, so a filter that was left on would hide everything.
  expect tab.is_visible("Who is behind 7 repeats")
  tab.reload()
  expect tab.is_visible("ours.csv · issues 1–12")

  go_back(tab)
  expect is_made_up(tab) and not tab.is_visible("Clear filters")
}

test "a bad file is explained and changes nothing, and the mended one then opens" {
  tab = open_small()
  tab.click("Archive")
  drop(tab, "new.csv", "issue,setter,puzzle,answer\n1,,Mini,OS")
  expect tab.texts(role(:alert)) == ["new.csv wasn't opened. Row 2: it has no setter."]
  drop(tab, "old.csv", [0xc5, 'R'])
  expect tab.has_text(role(:alert), "old.csv isn't UTF-8 text.")
  expect tab.is_visible("small.csv · issues 1–12")

  drop(tab, "new.csv", "issue,setter,puzzle,answer\n1,Siv,Mini,OS")
  expect tab.is_visible("new.csv · issues 1–1")
}

test "a file that can't be saved is still shown" {
  tab = open_tab("/")
  tab.set_storage_full(true)
  tab.click("Archive")
  drop(tab, "ours.csv", small_archive)
  expect tab.is_visible("ours.csv · issues 1–12")
}

test "another tab follows, and lets go of an issue and a word that have gone" {
  first = open_tab("/")
  second = open_tab("/")
  second.click("Plan issue 149")
  second.click("About IDUN")
  first.click("Archive")
  drop(first, "ours.csv", small_archive)
  expect second.texts(css("[aria-selected=true] .number")) == ["Issue 13"]
  expect second.count(css("dialog")) == 0

  go_back(first)
  expect second.count(css("dialog")) == 0
}

test "the example that's downloaded is the made-up archive" {
  tab = open_tab("/")
  tab.click("Archive")
  tab.click("Download the example")
  expect sheet.parse(tab.downloads()[0].body.utf8_lossy()) == magazine.archive()
}

// A later version of the page may refuse a file that an earlier one saved.
test "a saved file that can't be read is explained, and kept until it's forgotten" {
  tab = open_with("issue,setter,puzzle,answer\n1,,Mini,OS", name: "bad.csv")
  expect tab.texts(css(".unreadable p"))
    == ["bad.csv can't be read, so this is the made-up archive. Row 2: it has no setter."]
  expect is_made_up(tab)
  expect (tab.stored(:local, "archive") else "").contains("Mini")

  tab.click("Forget this file")
  tab.reload()
  expect tab.count(css(".unreadable")) == 0
}

test "whatever is wrong with a saved file, the page gives the reason" {
  header = "issue,setter,puzzle,answer,draft,form_of\n"
  rows =
    each("", "1,\"", "1,A,A,OS,yes,\n2,A,A,OS,,", "1,A,A,OS,,\n700,A,A,OS,,", ",,,A,,B\n,,,A,,C")
  tab = open_small()
  expect tab.count(css(".unreadable")) == 0
  save_archive(tab, "bad.csv", header + rows)
  _ = sheet.parse(header + rows) catch refusal {
    expect tab.texts(css(".unreadable p")).any(it => it.ends_with(refusal.reason))
    return
  }

  panic("each of these is refused")
}

test "a download has the file's name, separator, rows and ignored columns, and runs no formula" {
  separator = each(";", "\t")
  rows: List<Text> = [
    "Sida;Answer;issue;setter;puzzle;form_of;", "4;EK;2;Siv;Mini;;", ";;;;;;", "5;ÅRET;;;;ÅR;x",
    "=A2;OS;1;siv;Mini;;",
  ]
  tab = open_tab("/")
  open_file(tab, "Vårt arkiv.txt", rows.join("\n").replace(";", separator))
  tab.click("Archive")
  tab.click("Download")
  file = tab.downloads()[0]
  expect file.name == "Vårt arkiv.txt"
  expect file.body.utf8_lossy().replace("\"", "").replace(separator, ";")
    == "\u{feff}{rows.join("\r\n").replace("=", "'=")}\r\n"
}

test "changes outlast a reload and a canceled opening, and their download opens without a question" {
  tab = open_drafted()
  tab.click("Put away the notice about columns")
  tab.click("Let stand: the clue of Maja's OS")
  tab.reload()
  tab.click("Coming issues")
  expect cover(tab, 3) == "4 answers drafted · 1 to change"
  expect tab.count(css(".ignored_columns")) == 0 and tab.is_visible("Changes not downloaded")

  before = (tab.texts(css(".page")), tab.stored(:local, "archive"))
  open_file(tab, "theirs.csv", small_archive)
  expect tab.has_text(css(".question"), "They'll be lost if you open theirs.csv.")
  tab.click("Cancel")
  tab.click("Close")
  expect (tab.texts(css(".page")), tab.stored(:local, "archive")) == before

  file = download(tab)
  expect tab.downloads()[0].name == "ours.csv"
  expect file.lines()[1..] == [
    "1;Maja;Mini;EMÅN;Liten flod;;;;page 4;",
    "2;Olle;Classic;ÅR;Tolv månader;;;;;",
    "2;Olle;Classic;ÄLG;;Älg;;;;",
    ";;;ÅRET;;;;ÅR;;",
    "3;Maja;Mini;året;Tolv månader;;yes;;;",
    "3;Maja;Mini;EMÅN;Rinner i Småland;;yes;;;",
    "3;Maja;Mini;ALG;;Alg;yes;;;",
    "3;Maja;Mini;OS;Liten flod;;yes;;;clue:2:LITENFLOD",
  ]

  open_file(tab, "ours.csv", file)
  expect tab.count(css("dialog")) == 0 and cover(tab, 3) == "4 answers drafted · 1 to change"
  expect standing(tab) == ["Liten flod"]
  expect tab.texts(css("[aria-label='Tired answers'] .subject")) == ["ÅR"]
}

test "the question offers the download, and a file that can't be opened isn't asked about" {
  tab = open_drafted()
  tab.click("Archive")
  drop(tab, "bad.csv", "x")
  expect tab.has_text(css("dialog .alert"), "bad.csv wasn't opened.")
    and tab.count(css(".question")) == 0
  drop(tab, "theirs.csv", small_archive)
  tab.click("Download first")
  expect tab.downloads()[0].text().contains("Rinner i Småland")
  tab.click("Go on")
  expect tab.is_visible("theirs.csv · issues 1–12") and tab.count(css("dialog, .work-bar")) == 0
}

test "going back resets a changed made-up archive, and asks unless that's downloaded" {
  tab = open_tab("/")
  tab.click("Coming issues")
  mark_printed(tab, 149)
  is_downloaded = each(false, true)
  if is_downloaded { tab.click("Download my changes") }
  go_back(tab)
  if not is_downloaded {
    expect tab.has_text(css("hgroup"), "issues 101–149")
    tab.click("Drop my changes")
  }

  expect repeats(tab) == ["154 repeats", "120 repeats", "16 repeats"]
  expect tab.count(css(".work-bar")) == 0
}

test "a paste into the made-up archive can be downloaded before that's reset" {
  tab = open_tab("/")
  tab.click("Coming issues")
  paste(tab, 149, "Maja", "Mini", "ORRE")
  go_back(tab)
  expect question(tab) == [
    "Drop your changes?",
    "You haven't downloaded your changes to Krysslyktan. They'll be lost if you reset it.",
  ]

  tab.click("Download first")
  expect tab.downloads().map(it => it.name) == ["archive.csv"]
  expect tab.downloads()[0].text().ends_with("\n149,Maja,Mini,ORRE,,,yes,,\r\n")
  expect question(tab)[0] == "Your changes are downloaded"
  tab.click("Go on")
  expect cover(tab, 149) == "24 answers drafted · 6 to change"
}
