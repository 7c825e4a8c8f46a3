// Stars outlast the file that they were given in, since an editor opens a newer one for each issue.
import test_tabs { BrowserTab, css }
import ./fixture { open_with, save_archive }

with test_tabs

const header = "issue,setter,puzzle,answer,form_of\n9,Siv,Mini,EK,\n"

fn open_sheet(tab: BrowserTab, word: Str) {
  tab.type("Look up", word)
  tab.press("enter")
}

fn press_star(tab: BrowserTab, word: Str) {
  open_sheet(tab, word)
  tab.click("Favorite")
  tab.click("Close")
}

fn listed(tab: BrowserTab) -> List<Text> { tab.texts(css("[aria-label='Rested favorites'] li")) }

test "a star follows its word when a newer file lists that as a form of another" {
  tab = open_with("{header}1,Siv,Mini,ÅRET,")
  tab.click("Coming issues")
  press_star(tab, "året")
  save_archive(tab, "{header}1,Siv,Mini,ÅRET,ÅR")
  expect listed(tab) == ["ÅR Rested 9 issues since 1, and needs 2"]

  press_star(tab, "år")
  expect listed(tab) == []
}

test "a favorite that a newer file doesn't have is still listed, and its star can be removed" {
  tab = open_with("{header}1,Siv,Mini,SMULTRON,")
  tab.click("Coming issues")
  press_star(tab, "smultron")
  save_archive(tab, header)
  expect listed(tab) == ["SMULTRON Remove star"]
  expect tab.texts(css("[aria-label='Rested favorites'] > :is(p, h3)")) == ["Not in this archive"]

  tab.click("Remove star from SMULTRON")
  expect listed(tab) == []
  expect tab.has_text(css("[aria-label='Rested favorites']"), "You have no favorites yet.")
}
