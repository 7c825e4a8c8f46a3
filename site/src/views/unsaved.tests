// What the page says about a file that it couldn't save.
import test_tabs { css, open_tab, role, wait }
import ./fixture { open_file }

with test_tabs

fn issues_to(last: Int) -> Text {
  "issue,setter,puzzle,answer\n1,Siv,Mini,OS\n{last},Siv,Mini,EK"
}

test "a file that isn't saved says which older one a reload brings back, until it does" {
  tab = open_tab("/")
  open_file(tab, "ours.csv", issues_to(12))
  tab.set_storage_full(true)
  open_file(tab, "ours.csv", issues_to(13))
  expect tab.is_visible("ours.csv · issues 1–13")
  for screen in ["Repeats so far", "Coming issues"] {
    tab.click(screen)
    expect not tab.screen().contains("couldn't be saved")
    expect tab.texts(role(:alert))
      == ["ours.csv isn't saved on this device. A reload brings back ours.csv, with issues 1–12."]
    wait(10m)
  }

  tab.reload()
  expect tab.is_visible("ours.csv · issues 1–12") and tab.count(role(:alert)) == 0
}

test "with no older file that can be read, a reload brings back the made-up archive" {
  tab = open_tab("/")
  if each(false, true) {
    tab.store(:local, "archive", `{"name":"bad.csv","text":"x"}`)
  }

  tab.set_storage_full(true)
  open_file(tab, "ours.csv", issues_to(13))
  expect tab.texts(css(".unsaved"))
    == ["ours.csv isn't saved on this device. A reload brings back the made-up archive."]
}
