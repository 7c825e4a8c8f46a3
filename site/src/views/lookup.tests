import test_tabs { BrowserTab, css }
import ./fixture { open_small, open_with }

with test_tabs

fn look_up(tab: BrowserTab, text: Str) -> List<Text> {
  tab.type("Look up", text)
  tab.texts(css(".option"))
}

test "looking up AR doesn't find ÅR, nor the other way round" {
  tab = open_small()
  expect look_up(tab, "ar") == ["AR answer, last in 7"]
  expect look_up(tab, "år") == ["ÅR answer, last in 13"]
  expect look_up(tab, "ol") == ["OL has never been used"]
}

test "a word is found by a form, a part or its meaning, and so are clues and pictures" {
  tab = open_small()
  expect look_up(tab, "året") == ["ÅR answer, last in 13"]
  expect look_up(tab, "river")[0] == "EMÅN answer, last in 13"
  expect look_up(tab, "äl") == ["Älg picture, last in 13", "ÄL has never been an answer"]
  expect look_up(tab, "s") == [
    "SAGA answer, last in 12", "KUST answer, last in 11", "Skogsfågel clue, last in 4",
    "Å i Småland clue, last in 2", "S has never been an answer",
  ]
  expect look_up(tab, " ? ") == []
}

test "Enter opens the first match, and does nothing for a word that has never been used" {
  tab = open_small()
  _ = look_up(tab, "zebra")
  tab.press("enter")
  expect tab.count(css("dialog")) == 0

  _ = look_up(tab, "fika")
  tab.press("enter")
  expect tab.texts(css("dialog h2")) == ["FIKA"]
  tab.click("Close")
  expect tab.value("Look up") == ""
}

test "a picture is the same with or without its emoji, to the count and to the lookup" {
  tab = open_with("""
    issue,setter,puzzle,answer,picture
    1,Siv,Mini,EKA,🚣 Roddbåt
    1,Siv,Mini,EK,🌳
    2,Bo,Mini,JOLLE,roddbåt
    2,Bo,Mini,LIND,🌳
    3,Siv,Mini,SNIPA,🚣 Roddbat
    3,Siv,Mini,GRAN,🌲
    """)
  tab.click("Pictures")
  expect tab.is_visible("Who is behind 2 repeats") and tab.is_visible("Issue 2: 2 repeats")
  for typed in ["Roddbåt", "🚣 Roddbåt", "roddbåt ⛵"] {
    expect look_up(tab, typed) == ["🚣 Roddbåt picture, last in 2"]
    tab.press("enter")
    expect tab.count(css("dialog tbody tr")) == 2
    tab.click("Close")
  }

  expect look_up(tab, "🌳") == ["🌳 picture, last in 2"]
  expect look_up(tab, "🚣") == [
    "🚣 Roddbat picture, last in 3",
    "🚣 Roddbåt picture, last in 2",
    "🚣 has never been an answer",
  ]
}
