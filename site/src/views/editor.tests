// The steps that an editor takes on the page, for the page tests to share.
import test_tabs { BrowserTab, css }

pub fn open_file(tab: BrowserTab, name: Str, text: Str) {
  tab.click("Archive")
  tab.add_file(name, "text/csv", text)
  tab.type(css("input[type=file]"), name)
}

pub fn go_back(tab: BrowserTab) {
  tab.click("Archive")
  tab.click("Back to the made-up archive")
}

pub fn press_bar(tab: BrowserTab, label: Str) { tab.click(css(".bar .label", text: label)) }

pub fn open_sheet(tab: BrowserTab, word: Str) {
  tab.type("Look up", word)
  tab.press("enter")
}

pub fn press_star(tab: BrowserTab, word: Str) {
  open_sheet(tab, word)
  tab.click("Favorite")
  tab.click("Close")
}

pub fn choose(tab: BrowserTab, issue: Int) {
  tab.click(css(".cover .number", text: "Issue {issue}"))
}

pub fn paste(tab: BrowserTab, issue: Int, setter: Str, puzzle: Str, text: Str) {
  choose(tab, issue)
  tab.click("Paste a puzzle")
  tab.type("Setter", setter)
  tab.type("Puzzle type", puzzle)
  tab.type("Entries", text)
  tab.click("Add to the draft")
}

// `entry` is as "Maja's OS".
pub fn rewrite(tab: BrowserTab, entry: Str, field: Str, text: Str) {
  tab.click("Change {entry}")
  tab.type(field, text)
  tab.click("Save")
}

pub fn mark_printed(tab: BrowserTab, issue: Int) {
  choose(tab, issue)
  tab.click("Mark printed")
  tab.click("Mark issue {issue} printed")
}

pub const filler_rule = "Answers that count as filler"

pub fn set_filler(tab: BrowserTab, letters: Int?) {
  tab.click("House rules")
  tab.type(filler_rule, if letters is some(most) { "Up to {most} letters" } else { "None" })
  tab.click("Done")
}

pub fn download(tab: BrowserTab) -> Text {
  tab.click("Archive")
  tab.click(css("dialog button", text: "Download"))
  tab.click("Close")
  tab.downloads().last()?.text() else panic("nothing was downloaded")
}

pub fn download_changes(tab: BrowserTab) {
  if tab.is_visible("Changes not downloaded") { tab.click("Download my changes") }
}
