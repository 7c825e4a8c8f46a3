// A tab whose work isn't saved has another archive open than the one that's stored.
import test_tabs { BrowserTab, css, open_tab }
import ./editor { cover, paste, short }
import ./fixture { open_file, open_with, small_archive }

with test_tabs

// The first tab has huge.csv, which isn't saved. The second has saved ORRE in small.csv.
fn open_apart() -> (BrowserTab, BrowserTab) {
  (first, second) = (open_with(short), open_tab("/"))
  first.set_storage_full(true)
  open_file(first, "huge.csv", small_archive)
  first.set_storage_full(false)
  second.click("Coming issues")
  paste(second, 2, "Maja", "Mini", "ORRE")
  (first, second)
}

fn leave(tab: BrowserTab, opens_file: Bool) {
  if opens_file { return open_file(tab, "quotes.csv", short) }
  tab.click("Archive")
  tab.click("Back to the made-up archive")
}

test "leaving an unsaved file asks before it drops another tab's changes" {
  (first, second) = open_apart()
  leave(first, each(false, true))
  expect first.texts(css(".question h2")) == ["Drop your changes?"]
  expect first.has_text(css(".question"), "small.csv")
  first.click("Cancel")
  expect first.is_visible("huge.csv · issues 1–12")
  second.reload()
  second.click("Coming issues")
  expect cover(second, 2) == "1 answer drafted · 0 to change"
}

test "it doesn't ask if the other tab has downloaded them" {
  (first, second) = open_apart()
  second.click("Download my changes")
  leave(first, each(false, true))
  expect first.count(css("dialog")) == 0 and not second.has_text(css("hgroup"), "small.csv")
}
