// What the page says about a file or a change that it couldn't save.
import random
import test_tabs { BrowserTab, css, open_tab, role, wait }
import ./editor { download, go_back, open_file, paste }
import ./fixture { open_drafted, open_with, save_archive }
import ./screen { cover }

with test_tabs

fn issues_to(last: Int) -> Text {
  "issue,setter,puzzle,answer\n1,Siv,Mini,OS\n{last},Siv,Mini,EK"
}

test "a file that isn't saved says which older one a reload brings back, until it does" {
  tab = open_tab("/")
  open_file(tab, "ours.csv", issues_to(12))
  tab.set_storage_full(true)
  open_file(tab, "ours.csv", issues_to(13))
  expect tab.is_visible("ours.csv · issues 1–13")
  for screen in ["Repeats so far", "Coming issues"] {
    tab.click(screen)
    expect not tab.screen().contains("couldn't be saved")
    expect tab.texts(role(:alert))
      == ["ours.csv isn't saved on this device. A reload brings back ours.csv, with issues 1–12."]
    wait(10m)
  }

  tab.reload()
  expect tab.is_visible("ours.csv · issues 1–12") and tab.count(role(:alert)) == 0
}

test "with no older file that can be read, a reload brings back the made-up archive" {
  tab = open_tab("/")
  if each(false, true) { save_archive(tab, "bad.csv", "x") }

  tab.set_storage_full(true)
  open_file(tab, "ours.csv", issues_to(13))
  expect tab.texts(css(".unsaved"))
    == ["ours.csv isn't saved on this device. A reload brings back the made-up archive."]
}

test "another change that can't be saved is still reported, and doesn't call the file unsaved" {
  tab = open_with(issues_to(20))
  tab.set_storage_full(true)
  if each(false, true) {
    tab.click("Put away the notice about issue numbers")
  } else {
    go_back(tab)
  }

  expect tab.screen().contains("Your changes couldn't be saved on this device.")
  expect tab.count(css(".unsaved")) == 0 and tab.count(css(".jumps")) == 0
}

test "putting away an unsaved file's notice hides nothing about the older file" {
  tab = open_with(issues_to(20))
  tab.set_storage_full(true)
  open_file(tab, "ours.csv", issues_to(21))
  tab.click("Put away the notice about issue numbers")
  expect tab.count(css(".jumps")) == 0 and tab.is_visible(css(".unsaved"))
  expect not tab.screen().contains("couldn't be saved")
  tab.reload()
  expect tab.has_text(css(".jumps"), "from 1 to 20")
}

// Returns the open archive as the message would name it.
fn open_archive(tab: BrowserTab) -> Text {
  heading = tab.texts(css("hgroup p"))[0]
  if heading.starts_with("Krysslyktan") { return "the made-up archive" }
  heading.replace(" · ", ", with ")
}

// Nothing here knows when a save fails. The page is judged by a reload, after a drawn run of steps.
test "a file that a reload takes away has said so, and named what comes back, and no other has" {
  set_time_limit(3m)
  var rng = random.new(each(0..40))
  tab = open_with(issues_to(20))
  open_file(tab, "ours.csv", issues_to(20))
  for _ in 0..2 + rng.below(7) {
    tab.set_storage_full(rng.below(2) == 0)
    text = issues_to(20 + rng.below(3))
    match rng.below(6) {
      0 => save_archive(tab, "elsewhere.csv", text)
      1 => if tab.is_visible(css(".jumps")) { tab.click(css(".jumps button")) }
      2 => if open_archive(tab) != "the made-up archive" { go_back(tab) }
      else => open_file(tab, if rng.below(3) == 0 { "theirs.csv" } else { "ours.csv" }, text)
    }
  }

  (before, said) = (open_archive(tab), tab.texts(css(".unsaved")))
  tab.reload()
  after = open_archive(tab)
  if before == after or before == "the made-up archive" {
    expect said == []
  } else {
    expect said == ["{before.cut(',').0} isn't saved on this device. A reload brings back {after}."]
  }

  expect tab.count(css(".unsaved")) == 0
}

test "a change that can't be saved is shown and downloaded, and a reload brings back the last copy" {
  tab = open_drafted()
  tab.set_storage_full(true)
  tab.click("Remove Maja's OS")
  expect cover(tab, 3) == "3 answers drafted · 1 to change"
  expect download(tab).count(";yes;") == 3
  wait(10m)
  expect tab.is_visible("Not saved on this device")
  expect tab.texts(css(".unsaved")) == [
    "Your latest work on ours.csv isn't saved on this device, so download it to keep it. "
      + "A reload brings back ours.csv, with issues 1–2, as it was last saved.",
  ]

  tab.reload()
  tab.click("Coming issues")
  expect cover(tab, 3) == "4 answers drafted · 2 to change" and tab.count(css(".unsaved")) == 0
}

// As above, the page is judged by a reload.
test "work that a reload takes away has said so, and no other has" {
  set_time_limit(3m)
  seed = each(0..16)
  var rng = random.new(u64(seed))
  (tab, issue) = if seed % 2 == 0 { (open_with(issues_to(12)), 13) } else { (open_tab("/"), 152) }
  tab.click("Coming issues")
  var pasted = 0
  for _ in 0..1 + rng.below(5) {
    tab.set_storage_full(rng.below(2) == 0)
    if tab.is_visible("Undo") and rng.below(2) == 0 {
      tab.click("Undo")
    } else {
      // Each paste has twice the lines of the one before, so the count tells the drafts apart.
      paste(tab, issue, "Siv", "Mini", "AL\n".repeat(1 << pasted))
      pasted += 1
    }
  }

  before = cover(tab, issue)
  said = (tab.is_visible(css(".unsaved")), tab.is_visible("Not saved on this device"))
  tab.reload()
  tab.click("Coming issues")
  is_lost = cover(tab, issue) != before
  expect said == (is_lost, is_lost)
}
