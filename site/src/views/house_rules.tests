import test_tabs { css, open_tab }
import ./editor { filler_rule, press_bar, set_filler }
import ./fixture { open_small }

with test_tabs

test "stricter rules find more repeats, are saved, and can be put back" {
  tab = open_small()
  tab.click("House rules")
  expect tab.texts(css("output")) == ["7 repeats", "2 repeats", "1 repeat"]

  // EMÅN now has to rest for 8, so its gap of 7 counts. So does the picture's gap of 9.
  tab.type("Answer rest", "100")
  tab.type("Clue rest", "4")
  tab.type("Picture rest", "10")
  expect tab.texts(css("output")) == ["8 repeats", "1 repeat", "2 repeats"]
  tab.click("Done")
  tab.reload()
  expect tab.is_visible("Who is behind 8 repeats")

  tab.click("House rules")
  tab.click("Restore the defaults")
  expect tab.texts(css(".setting p")) == [
    "An answer rests for 50% of the usual gap 7 repeats",
    "A clue rests for 12 issues 2 repeats",
    "A picture rests for 6 issues 1 repeat",
  ]
  expect tab.value("Answer rest") == "50"
}

test "two tabs that change the rules keep each other's changes, and their filters" {
  first = open_small()
  second = open_tab("/")
  press_bar(second, "Olle")
  for tab in [first, second] { tab.click("House rules") }
  first.type("Answer rest", "100")
  second.type("Clue rest", "4")
  for tab in [first, second] {
    expect tab.texts(css("output")) == ["8 repeats", "1 repeat", "1 repeat"]
  }

  expect second.texts(css("mark")) == ["Olle"]
}

test "saved rules that are out of range are ignored" {
  tab = open_small()
  tab.store(:local, "rules", `{"answer_percent":100,"clue_rest":0,"picture_rest":6}`)
  tab.reload()
  expect tab.is_visible("Who is behind 7 repeats")
}

test "the filler rule starts at none, is saved, and goes back to none" {
  tab = open_small()
  tab.click("House rules")
  expect tab.texts(css("dialog option"))
    == ["None", "Up to 2 letters", "Up to 3 letters", "Up to 4 letters"]
  expect tab.value(filler_rule) == ""
  tab.click("Done")

  letters = each(2..=4)
  set_filler(tab, letters)
  tab.reload()
  tab.click("House rules")
  expect tab.value(filler_rule) == "{letters}"
  if each(true, false) { tab.click("Restore the defaults") } else { tab.type(filler_rule, "None") }
  expect tab.value(filler_rule) == ""
  tab.reload()
  tab.click("House rules")
  expect tab.value(filler_rule) == ""
}

test "rules that were saved before there was a filler rule keep their values" {
  tab = open_small()
  tab.store(:local, "rules", `{"answer_percent":70,"clue_rest":20,"picture_rest":9}`)
  tab.reload()
  tab.click("House rules")
  fields: List<Text> = ["Answer rest", "Clue rest", "Picture rest", filler_rule]
  expect fields.map(it => tab.value(it)) == ["70", "20", "9", ""]

  tab.type(filler_rule, "Up to 3 letters")
  tab.type("Picture rest", "8")
  tab.reload()
  tab.click("House rules")
  expect fields.map(it => tab.value(it)) == ["70", "20", "8", "3"]
}
