// What outlasts a killed browser. It may come back with the texts that it had stored at any earlier
// time, but with its latest files. test/crash.py kills a real one.
import random
import test_tabs { BrowserTab, css, open_blank_tab, open_tab, wait }
import ../slots
import ./editor { download_changes, go_back, open_file, paste, press_star, set_filler }
import ./fixture { open_ours, ours, save_archive }
import ./screen { cover, is_made_up }

with test_tabs

type Texts = Map<Text, Text>

fn stored_texts(tab: BrowserTab) -> Texts {
  Map.of(tab.stored_keys(:local), key => (key, tab.stored(:local, key) else ""))
}

fn crash(tab: BrowserTab, on_disk: Texts) {
  for key in tab.stored_keys(:local) { tab.store(:local, key, on_disk.get(key), is_heard: false) }
  tab.reload()
  tab.click("Coming issues")
}

// Undo isn't here, since it ends at a reload.
fn shown(tab: BrowserTab) -> List<Text> {
  tab.texts(css("hgroup, .notices, main, .work-bar .state p:not(.last)")).filter(it => it != "")
}

fn next_issue(tab: BrowserTab) -> Int {
  if is_made_up(tab) { 149 } else { 3 }
}

fn take_step(tab: BrowserTab, edit rng: random.Rng) {
  // A toast may cover the work bar.
  wait(10s)
  match rng.below(8) {
    0 => {
      download_changes(tab)
      open_file(tab, "file {rng.below(100)}.csv", ours)
    }
    1 => if next_issue(tab) == 3 {
      download_changes(tab)
      go_back(tab)
    }
    2 => if tab.is_visible("Undo") { tab.click("Undo") } else { download_changes(tab) }
    3 => if tab.is_visible(css(".ignored_columns")) { tab.click(css(".ignored_columns button")) }
    4 => press_star(tab, "älg")
    5 => set_filler(tab, 2 + rng.below(3))
    else => paste(tab, next_issue(tab), "Siv", "Mini", "ÅR\nÄLG\nEMÅN")
  }
}

test "whatever was done, the page is the same after a crash five seconds later" {
  set_time_limit(3m)
  var rng = random.new(each(0..12))
  tab = open_ours()
  var on_disk = Texts()
  for _ in 0..2 {
    for _ in 0..3 {
      if rng.below(4) == 0 { on_disk = stored_texts(tab) }
      take_step(tab, edit rng)
    }

    wait(5s)
    before = shown(tab)
    crash(tab, on_disk)
    expect shown(tab) == before
  }
}

test "everything that the page stores has a spare copy" {
  tab = open_tab("/")
  press_star(tab, "älg")
  set_filler(tab, 2)
  open_file(tab, "ours.csv", ours)
  press_star(tab, "älg")
  wait(5s)
  keys = tab.stored_keys(:local).filter(key => not key.ends_with(" number"))
  expect Set.of(keys) == Set.of(slots.all)
  for key in keys {
    expect tab.stored_file(key)?.text() == tab.stored(:local, key)
  }
}

const with_one_paste = "{ours}\n3;Maja;Mini;ORRE;;;yes;;"

test "work that was saved before there were spare copies still opens, and then has one" {
  tab = open_blank_tab()
  save_archive(tab, "ours.csv", with_one_paste, version: "1")
  tab.visit("/")
  tab.click("Coming issues")
  for _ in 0..2 {
    expect cover(tab, 3) == "1 answer drafted · 0 to change"
    expect tab.is_visible("Changes not downloaded")
    crash(tab, Texts())
  }
}

// The tab closed before it had written a copy, or was one of an earlier version, which writes none.
test "a spare copy that has fallen behind never takes a later save's place" {
  tab = open_ours()
  save_archive(tab, "ours.csv", with_one_paste, version: "1", is_heard: false)
  if each(false, true) {
    tab.store(:local, "archive number", "9000000000000", is_heard: false)
  }

  tab.reload()
  tab.click("Coming issues")
  expect cover(tab, 3) == "1 answer drafted · 0 to change" and tab.count(css(".no-spare")) == 0
}

test "changes from two tabs outlast a crash" {
  (first, second) = (open_ours(), open_tab("/"))
  second.click("Coming issues")
  on_disk = stored_texts(first)
  paste(first, 3, "Siv", "Mini", "EK")
  paste(second, 3, "Bo", "Mini", "AL")
  second.close()
  crash(first, on_disk)
  expect cover(first, 3) == "2 answers drafted · 0 to change"
}

test "a spare copy that can't be read is reported, and isn't replaced just by opening the page" {
  tab = open_ours()
  tab.store_file("archive", "damaged")
  tab.reload()
  expect tab.is_visible("ours.csv · issues 1–2") and tab.is_visible(css(".no-spare"))
  expect tab.stored_file("archive")?.text() == "damaged"
}

test "the page says so for as long as there's no spare copy of the latest save" {
  tab = open_blank_tab()
  save_archive(tab, "ours.csv", with_one_paste, version: "1")
  tab.set_storage_full(true)
  tab.visit("/")
  expect tab.has_text(css(".no-spare"), "a crash could lose it")

  tab.set_storage_full(false)
  tab.click("Coming issues")
  paste(tab, 3, "Siv", "Mini", "EK")
  expect tab.count(css(".no-spare")) == 0
}
