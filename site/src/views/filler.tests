import test_tabs { BrowserTab, css, open_tab }
import ../archive { Kind }
import ./editor { choose, download, open_file, paste, rewrite, set_filler }
import ./fixture { save_stars }
import ./screen { cover, drafted, filler, notes, repeats, standing, warned }

with test_tabs

const short_words = """
  issue;setter;puzzle;answer;clue;picture;draft;form_of
  1;Maja;Mini;ÅR;Tolv månader;;;
  1;Maja;Mini;ÄLG;;Älg;;
  1;Maja;Mini;EMÅN;Liten flod;;;
  1;Maja;Mini;OS;Lukt;;;
  2;Olle;Classic;ÅRET;Tolv månader;;yes;ÅR
  2;Olle;Classic;ÄLG;;Älg;yes;
  2;Siv;Mini;EMÅN;Liten flod;;yes;
  2;Siv;Mini;EK;Träd;;yes;
  """

fn open_short_words() -> BrowserTab {
  tab = open_tab("/")
  open_file(tab, "short.csv", short_words)
  tab.click("Coming issues")
  tab
}

test "filler is drafted, but is neither to change nor to keep out" {
  tab = open_short_words()
  expect cover(tab, 2) == "4 answers drafted · 3 to change"
  tab.click("Keep out: 1 answer used in nearby issues")
  expect tab.texts(css(".chip")) == ["OS"]
  expect not tab.screen().lower_ascii().contains("filler")

  set_filler(tab, 2)
  expect cover(tab, 2) == "4 answers drafted · 2 to change"
  expect filler(tab) == "2 filler entries, of up to 2 letters, aren't checked."
  expect tab.texts(css(".keep-out")) == ["Keep out: 1 clue used in nearby issues"]

  set_filler(tab, 4)
  expect cover(tab, 2) == "4 answers drafted · 0 to change"
  expect filler(tab) == "4 filler entries, of up to 4 letters, aren't checked."
}

test "each issue counts its own filler entries, and one that has none says nothing" {
  tab = open_short_words()
  set_filler(tab, 2)
  paste(tab, 3, "Bo", "Mini", "ORRE")
  expect not tab.screen().lower_ascii().contains("filler")
  expect tab.is_visible("No answer drafted for this issue comes too soon.")

  paste(tab, 3, "Bo", "Mini", "EK")
  expect filler(tab) == "1 filler entry, of up to 2 letters, isn't checked."
  expect tab.is_visible("Filler aside, no answer drafted for this issue comes too soon.")
  paste(tab, 3, "Bo", "Mini", "EK")
  expect filler(tab) == "2 filler entries, of up to 2 letters, aren't checked."
  choose(tab, 4)
  expect filler(tab) is none
}

fn expect_only_the_river_is_warned(tab: BrowserTab) {
  expect cover(tab, 2) == "4 answers drafted · 1 to change"
  expect warned(tab) == ["EMÅN", "Liten flod"] and notes(tab) == ["Siv"]
  expect filler(tab) == "3 filler entries, of up to 3 letters, aren't checked."
  expect tab.texts(css(".checklist .count")) == ["1", "1", "0", "0"]
  tab.click("Draft")
  expect drafted(tab) == [
    "ÅRET Tolv månader",
    "ÄLG Älg",
    "EMÅN Tired, rested 1 of 2 Liten flod Recycled, rested 1 of 12",
    "EK Träd",
  ]
  tab.click("Warnings")
}

test "filler is in no list and no note, and is unmarked in the draft" {
  tab = open_short_words()
  expect notes(tab) == ["Olle", "Siv"]
  set_filler(tab, 3)
  expect_only_the_river_is_warned(tab)

  set_filler(tab, 2)
  tab.click("Copy a note for Olle")
  expect tab.copied() == """
    Olle, could you change these in issue 2?
    - Classic: the answer ÄLG. It's in issue 1, and has to rest for 2 issues.
    - Classic: the picture “Älg” for ÄLG. It's in issue 1, and has to rest for 6 issues.
    """
}

test "an entry that's changed to filler loses its warnings, and Undo leaves the rule alone" {
  tab = open_short_words()
  set_filler(tab, 3)
  expect not tab.is_visible("Undo")
  tab.click("Draft")
  rewrite(tab, "Siv's EMÅN", "Answer", "ÅN")
  tab.click("Warnings")
  expect cover(tab, 2) == "4 answers drafted · 0 to change" and notes(tab) == []
  expect filler(tab) == "4 filler entries, of up to 3 letters, aren't checked."

  tab.click("Undo")
  expect_only_the_river_is_warned(tab)
}

test "what stands on filler isn't listed, and applies again once it's checked" {
  tab = open_short_words()
  for kind in ["answer", "picture"] { tab.click("Let stand: the {kind} of Olle's ÄLG") }
  expect cover(tab, 2) == "4 answers drafted · 2 to change"
  file = download(tab)

  set_filler(tab, 3)
  expect_only_the_river_is_warned(tab)
  expect standing(tab) == [] and download(tab) == file

  set_filler(tab, 2)
  expect cover(tab, 2) == "4 answers drafted · 1 to change" and standing(tab) == ["ÄLG", "Älg"]
}

test "filler isn't in the question before printing, but is a repeat once it's printed" {
  tab = open_short_words()
  set_filler(tab, 3)
  tab.click("Mark printed")
  expect tab.texts(css("dialog p"))[0].starts_with("1 entry is still to change.")
  tab.click("Mark issue 2 printed")
  expect repeats(tab) == ["3 repeats", "2 repeats", "1 repeat"]
}

fn expect_to_change(tab: BrowserTab, counts: [Int]) {
  expect [149, 150, 151].map(issue => cover(tab, issue))
    == counts.map(count => "24 answers drafted · {count} to change")
}

test "the made-up archive has less to change, with the same repeats and nothing to download" {
  set_time_limit(2m)
  tab = open_tab("/")
  tab.click("Coming issues")
  set_filler(tab, 2)
  expect_to_change(tab, [2, 3, 5])
  set_filler(tab, 3)
  expect_to_change(tab, [2, 3, 3])
  expect filler(tab) == "12 filler entries, of up to 3 letters, aren't checked."
  expect repeats(tab) == ["154 repeats", "120 repeats", "16 repeats"]
  expect tab.count(css(".work-bar")) == 0 and tab.stored(:local, "archive") is none

  tab.reload()
  tab.click("Coming issues")
  expect_to_change(tab, [2, 3, 3])
  tab.click("House rules")
  tab.click("Restore the defaults")
  tab.click("Done")
  expect_to_change(tab, [6, 5, 6])
}

// Returns the favorites, a filler word's sheet, and Repeats so far with its bar for the draft.
fn outside_the_check(tab: BrowserTab) -> List<Text> {
  var seen = tab.texts(css("[aria-label='Rested favorites']"))
  tab.click(css(".resting .subject", text: "ÅR"))
  seen += tab.texts(css("dialog"))
  tab.click("Close")
  tab.click("Repeats so far")
  for kind in Kind.all {
    tab.click(kind.label)
    seen += tab.texts(css("main"))
    seen.push(tab.attribute(css(".column:nth-child(2)"), "aria-label") else panic("it has a label"))
  }

  tab.click("Coming issues")
  seen
}

test "the rule changes neither Repeats so far, a word's sheet nor the favorites" {
  tab = open_short_words()
  save_stars(tab, ["ÅR", "OS"])
  set_filler(tab, 4)
  with_filler = outside_the_check(tab)
  expect with_filler.has("Plan issue 2: 3 too soon in its draft")
  set_filler(tab, none)
  expect outside_the_check(tab) == with_filler
}
