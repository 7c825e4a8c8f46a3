// The steps of an editor's work on a draft, and the file that they start from.
import test_tabs { BrowserTab, css, open_tab }
import ./fixture { open_file }

pub const ours = """
  issue;setter;puzzle;answer;clue;picture;draft;form_of;Notes
  1;Maja;Mini;EMÅN;Liten flod;;;;page 4
  2;Olle;Classic;ÅR;Tolv månader;;;;
  2;Olle;Classic;ÄLG;;Älg;;;
  ;;;ÅRET;;;;ÅR;
  """

pub const short = """
  issue;setter;puzzle;answer;clue;picture;draft
  1;Maja;Mini;EMÅN;Liten flod;;
  1;Maja;Mini;ÄLG;;Älg;
  """

pub fn open_ours() -> BrowserTab {
  tab = open_tab("/")
  open_file(tab, "ours.csv", ours)
  tab.click("Coming issues")
  tab
}

// Issue 3 has four answers. ÅRET's answer and clue come too soon, and so does the clue of OS.
pub fn open_drafted() -> BrowserTab {
  tab = open_ours()
  paste(
    tab,
    3,
    "maja",
    "mini",
    "året;Tolv månader\nEMÅN;Rinner i Småland\n\nALG;;Alg\nOS;Liten flod",
  )
  tab
}

pub fn choose(tab: BrowserTab, issue: Int) {
  tab.click(css(".cover .number", text: "Issue {issue}"))
}

pub fn paste(tab: BrowserTab, issue: Int, setter: Str, puzzle: Str, text: Str) {
  choose(tab, issue)
  tab.click("Paste a puzzle")
  tab.type("Setter", setter)
  tab.type("Puzzle type", puzzle)
  tab.type("Entries", text)
  tab.click("Add to the draft")
}

// `entry` is as "Maja's OS".
pub fn rewrite(tab: BrowserTab, entry: Str, field: Str, text: Str) {
  tab.click("Change {entry}")
  tab.type(field, text)
  tab.click("Save")
}

pub fn mark_printed(tab: BrowserTab, issue: Int) {
  choose(tab, issue)
  tab.click("Mark printed")
  tab.click("Mark issue {issue} printed")
}

pub const filler_rule = "Answers that count as filler"

pub fn set_filler(tab: BrowserTab, letters: Int?) {
  tab.click("House rules")
  tab.type(filler_rule, if letters is some(most) { "Up to {most} letters" } else { "None" })
  tab.click("Done")
}

// Returns how many answers, clues and pictures have been repeated.
pub fn repeats(tab: BrowserTab) -> List<Text> {
  tab.click("House rules")
  counts = tab.texts(css("dialog output"))
  tab.click("Done")
  counts
}

// Returns what an issue's cover says below its number.
pub fn cover(tab: BrowserTab, issue: Int) -> Text {
  tab.texts(css(".cover"))
    .filter_map(it => it.strip_prefix("Issue {issue} ").map(rest => Text(rest)))[0]
}

// Returns the subjects that the chosen issue's three lists ask to have changed.
pub fn warned(tab: BrowserTab) -> List<Text> { tab.texts(css(".to-change .subject")) }

// Returns what the chosen issue says of its filler, if anything.
pub fn filler(tab: BrowserTab) -> Text? { tab.texts(css(".filler")).first() }

pub fn drafted(tab: BrowserTab) -> List<Text> { tab.texts(css(".puzzle tbody tr")) }

pub fn download(tab: BrowserTab) -> Text {
  tab.click("Archive")
  tab.click(css("dialog button", text: "Download"))
  tab.click("Close")
  tab.downloads().last()?.text() else panic("nothing was downloaded")
}
