// A tab whose work isn't saved has another archive open than the one that's stored.
import random
import test_tabs { BrowserTab, css, open_tab, wait }
import ./editor { download_changes, go_back, open_file, paste }
import ./fixture { little_river, open_short, save_archive, short, small_archive }
import ./screen { cover, is_made_up, question }

with test_tabs

// The first tab has huge.csv, which isn't saved. The second has saved ORRE in short.csv.
fn open_apart() -> (BrowserTab, BrowserTab) {
  (first, second) = (open_short(), open_tab("/"))
  first.set_storage_full(true)
  open_file(first, "huge.csv", small_archive)
  first.set_storage_full(false)
  second.click("Coming issues")
  paste(second, 2, "Maja", "Mini", "ORRE")
  (first, second)
}

fn leave(tab: BrowserTab, opens_file: Bool) {
  if opens_file { open_file(tab, "next.csv", short) } else { go_back(tab) }
}

test "leaving an unsaved file asks before it drops another tab's changes" {
  (first, second) = open_apart()
  leave(first, each(false, true))
  expect first.texts(css(".question h2")) == ["Drop your changes?"]
  expect first.has_text(css(".question"), "short.csv")
  first.click("Cancel")
  expect first.is_visible("huge.csv · issues 1–12")
  second.reload()
  second.click("Coming issues")
  expect cover(second, 2) == "1 answer drafted · 0 to change"
}

test "it doesn't ask if the other tab has downloaded them" {
  (first, second) = open_apart()
  second.click("Download my changes")
  leave(first, each(false, true))
  expect first.count(css("dialog")) == 0 and not second.has_text(css("hgroup"), "short.csv")
}

test "the question downloads the changes of both tabs, and drops them only if that's agreed" {
  (first, second) = open_apart()
  first.click("Coming issues")
  paste(first, 13, "Siv", "Mini", "TRANA")
  leave(first, false)
  expect first.texts(css(".question p")) == [
    "You haven't downloaded your changes to huge.csv, or to the saved copy of short.csv. "
      + "They'll be lost if you go back to the made-up archive.",
  ]

  if each(false, true) {
    first.click("Drop my changes")
  } else {
    first.click("Download first")
    expect first.downloads()
        .map(it => (it.name, it.text().contains("TRANA"), it.text().contains("2;Maja;Mini;ORRE")))
      == [("huge.csv", true, false), ("short.csv", false, true)]
    first.click("Go on")
  }

  expect [first, second].all(tab => is_made_up(tab))
}

test "a download of unsaved work also has the saved changes before it, so nothing is asked" {
  tab = open_short()
  tab.click("Coming issues")
  paste(tab, 2, "Maja", "Mini", "ORRE")
  tab.set_storage_full(true)
  for answer in ["TRANA", "KORP"] { paste(tab, 2, "Maja", "Mini", answer) }
  tab.click("Download my changes")
  leave(tab, each(false, true))
  expect tab.count(css("dialog")) == 0
}

test "a tab keeps a paste that it couldn't save, and never saves it over another tab's" {
  (first, second) = (open_short(), open_tab("/"))
  for tab in [first, second] { tab.click("Coming issues") }
  first.set_storage_full(true)
  paste(first, 2, "Maja", "Mini", "TRANA")
  first.set_storage_full(false)
  paste(second, 2, "Maja", "Mini", "ORRE")
  paste(first, 2, "Maja", "Mini", "KORP")
  expect cover(first, 2) == "2 answers drafted · 0 to change"
  expect first.is_visible("Not saved on this device")
  expect cover(second, 2) == "1 answer drafted · 0 to change"
}

test "a change that the tab hasn't heard of is asked about, even after the question is up" {
  tab = open_short()
  is_asked_already = each(false, true)
  if is_asked_already {
    tab.click("Coming issues")
    paste(tab, 2, "Maja", "Mini", "TRANA")
    leave(tab, false)
    tab.click("Download first")
  }

  save_archive(tab, "short.csv", "{short}\n2;Maja;Mini;ORRE;;;yes", version: "1", is_heard: false)
  if is_asked_already { tab.click("Go on") } else { leave(tab, false) }
  expect tab.texts(css(".question h2")) == ["Drop your changes?"]
}

// Whether an answer is in the stored archive, or in a file that either tab has downloaded.
fn is_kept(answer: Str, tabs: [BrowserTab]) -> Bool {
  (tabs[0].stored(:local, "archive") else "").contains(answer)
    or tabs.any(tab => tab.downloads().any(file => file.text().contains(answer)))
}

// The editor never agrees to drop anything. They cancel, or download first and then go on.
fn answer_question(tab: BrowserTab, downloads: Bool) {
  if not tab.is_visible(css(".question")) { return }
  if downloads { tab.click("Download first") }
  if tab.is_visible("Go on") { return tab.click("Go on") }
  tab.click("Cancel")
  tab.click("Close")
}

test "whatever two tabs do, a saved paste is kept unless the editor agrees to drop it" {
  set_time_limit(3m)
  var rng = random.new(each(0..24))
  tabs = [open_short(), open_tab("/")]
  for tab in tabs { tab.click("Coming issues") }
  var saved = List<Text>()
  for step in 0..8 {
    // A toast may cover the work bar.
    wait(10s)
    tab = tabs[rng.below(2)]
    tab.set_storage_full(rng.below(3) == 0)
    was_made_up = is_made_up(tab)
    match rng.below(8) {
      0..=2 => {
        leave(tab, was_made_up or rng.below(3) > 0)
        answer_question(tab, rng.below(2) == 0)
      }
      3 => download_changes(tab)
      else => {
        paste(tab, if was_made_up { 152 } else { 2 }, "Maja", "Mini", "PASTE{step}")
        if not tab.is_visible("Not saved on this device") { saved.push("PASTE{step}") }
      }
    }

    tab.set_storage_full(false)
    expect saved.filter(answer => not is_kept(answer, tabs)) == []
  }
}

test "another tab's changes to the made-up archive are asked about, and downloaded alone" {
  (first, second) = (open_tab("/"), open_tab("/"))
  first.set_storage_full(true)
  open_file(first, "huge.csv", small_archive)
  first.set_storage_full(false)
  second.click("Coming issues")
  paste(second, 149, "Maja", "Mini", "XYZ")

  open_file(first, "ours.csv", little_river)
  expect question(first)[1]
    == "You haven't downloaded your changes to the saved copy of Krysslyktan. "
      + "They'll be lost if you open ours.csv."
  first.click("Download first")
  expect first.downloads().map(it => (it.name, it.text().contains("XYZ")))
    == [("archive.csv", true)]
  first.click("Go on")
  expect [first, second].all(tab => tab.is_visible("ours.csv · issues 1–3"))
}
