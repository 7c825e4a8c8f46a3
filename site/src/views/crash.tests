// What outlasts a killed browser. It may come back with the texts that it had stored at any earlier
// time, but with its latest files. test/crash.py kills a real one.
import random
import test_tabs { BrowserTab, css, open_tab, wait }
import ./editor { open_ours, ours, paste, set_filler }
import ./fixture { open_file }

with test_tabs

type Texts = Map<Text, Text>

fn stored_texts(tab: BrowserTab) -> Texts {
  Map.of(tab.stored_keys(:local), key => (key, tab.stored(:local, key) else ""))
}

fn crash(tab: BrowserTab, on_disk: Texts) {
  for key in tab.stored_keys(:local) { tab.store(:local, key, on_disk.get(key), is_heard: false) }
  tab.reload()
  tab.click("Coming issues")
}

// Undo isn't here, since it ends at a reload.
fn shown(tab: BrowserTab) -> List<Text> {
  tab.texts(css("hgroup, .notices, main, .work-bar .state p:not(.last)")).filter(it => it != "")
}

fn next_issue(tab: BrowserTab) -> Int {
  if tab.has_text(css("hgroup"), "Krysslyktan") { 149 } else { 3 }
}

fn download_changes(tab: BrowserTab) {
  if tab.is_visible("Changes not downloaded") { tab.click("Download my changes") }
}

fn take_step(tab: BrowserTab, edit rng: random.Rng) {
  // A toast may cover the work bar.
  wait(10s)
  match rng.below(8) {
    0 => {
      download_changes(tab)
      open_file(tab, "file {rng.below(100)}.csv", ours)
    }
    1 => if next_issue(tab) == 3 {
      download_changes(tab)
      tab.click("Archive")
      tab.click("Back to the made-up archive")
    }
    2 => if tab.is_visible("Undo") { tab.click("Undo") } else { download_changes(tab) }
    3 => if tab.is_visible(css(".ignored_columns")) { tab.click(css(".ignored_columns button")) }
    4 => {
      tab.type("Look up", "älg")
      tab.press("enter")
      tab.click("Favorite")
      tab.click("Close")
    }
    5 => set_filler(tab, 2 + rng.below(3))
    else => paste(tab, next_issue(tab), "Siv", "Mini", "ÅR\nÄLG\nEMÅN")
  }
}

test "whatever was done, the page is the same after a crash five seconds later" {
  set_time_limit(3m)
  var rng = random.new(each(0..12))
  tab = open_ours()
  var on_disk = Texts()
  for _ in 0..2 {
    for _ in 0..3 {
      if rng.below(4) == 0 { on_disk = stored_texts(tab) }
      take_step(tab, edit rng)
    }

    wait(5s)
    before = shown(tab)
    crash(tab, on_disk)
    expect shown(tab) == before
  }
}
