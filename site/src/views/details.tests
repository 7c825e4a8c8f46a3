import test_tabs { BrowserTab, css, open_tab }
import ./editor { go_back, press_bar }
import ./fixture { open_small, open_with }
import ./screen { drawn_size }

with test_tabs

fn open_details(tab: BrowserTab, title: Str) {
  tab.click(css(".timeline [aria-label='About {title}']"))
}

test "a word's sheet lists every use by everyone, even under a filter" {
  tab = open_small()
  press_bar(tab, "Maja")
  open_details(tab, "EMÅN")
  expect tab.texts(css("dialog tbody tr")) == [
    "13 draft Maja Picture Emån Liten flod 1 issue too soon",
    "12 Olle Classic Emån 7 issues",
    "5 Maja Picture Emån liten flod! 1 issue too soon",
    "4 Siv Picture Emån 2 issues too soon",
    "2 Olle Classic Emån Å i Småland 1 issue too soon",
    "1 Maja Picture Emån Liten flod first use",
  ]
  expect tab.is_visible("It's drafted for 13. The first issue that it can be added to is 17.")
  expect tab.texts(css(".setters li")) == ["Maja 1 repeat", "Olle 1 repeat", "Siv 1 repeat"]

  tab.click("Close")
  expect tab.count(css("dialog")) == 0
  open_details(tab, "ÅR")
  tab.press("escape")
  expect tab.count(css("dialog")) == 0
}

test "one setter's habit is named" {
  tab = open_small()
  open_details(tab, "ORRE")
  expect tab.texts(css("dialog [aria-label=Verdict] p")) == [
    "It's Olle's habit: nobody else has brought it back too soon.",
    "The first issue that it can be added to is 13.",
  ]
  expect tab.texts(css(".setters li")) == ["Olle 2 repeats"]

  shared = open_with("issue,setter,puzzle,answer\n1,Siv,A,OS\n2,Siv,A,OS\n3,Bo,A,OS\n4,Siv,A,OS")
  open_details(shared, "OS")
  expect shared.texts(css("dialog .verdict"))
    == ["It's Siv's habit: 2 of its 3 repeats are theirs."]
}

test "the team's verdict counts each setter once, and a second use in one issue is too soon" {
  tab = open_with(
    "issue,setter,puzzle,answer\n1,Ulf,A,OS\n2,Siv,A,OS\n2,Bo,B,OS\n3,Siv,A,OS\n4,Bo,A,OS"
  )
  open_details(tab, "OS")
  expect tab.texts(css("dialog .verdict"))
    == ["It's the team's habit: 2 setters share its 4 repeats."]
  expect tab.texts(css(".setters li")) == ["Bo 2 repeats", "Siv 2 repeats", "Ulf 0 repeats"]
  expect tab.texts(css("dialog tbody tr"))[2] == "2 Bo B OS same issue too soon"
}

test "ÅR is counted with ÅRET and apart from AR" {
  tab = open_small()
  open_details(tab, "ÅR")
  expect tab.texts(css(".forms > div")) == ["Counted with ÅRET", "Counted apart from AR"]
  tab.click("About AR")
  expect tab.texts(css("dialog tbody tr")) == ["7 Olle Mini Ar first use"]
  expect tab.is_visible("It has never been printed too soon.")
}

test "a star makes a favorite, which outlasts a reload, and a second press takes it back" {
  tab = open_small()
  open_details(tab, "ORRE")
  tab.click("Favorite")
  tab.reload()
  tab.click("Coming issues")
  expect tab.texts(css(".ready .squares")) == ["ORRE"]

  tab.click("About ORRE")
  tab.click("Favorite")
  tab.click("Close")
  expect tab.texts(css(".ready .squares")) == []
  expect tab.has_text(css("[aria-label='Rested favorites']"), "You have no favorites yet.")
}

test "a star in the made-up archive adds to its editor's favorites" {
  tab = open_tab("/")
  open_details(tab, "EMÅN")
  expect tab.attribute("Favorite", "aria-pressed") == "false"
  tab.click("Favorite")
  tab.click("Close")
  tab.click("Coming issues")
  favorites = tab.texts(css("[aria-label='Rested favorites'] .squares"))
  expect favorites.has("EMÅN") and favorites.has("SMULTRON")
}

test "a star in one's own archive isn't carried to the made-up one" {
  tab = open_small()
  open_details(tab, "EMÅN")
  tab.click("Favorite")
  tab.click("Close")
  go_back(tab)
  open_details(tab, "EMÅN")
  expect tab.attribute("Favorite", "aria-pressed") == "false"
}

test "a clue has a sheet too, with no star" {
  tab = open_small()
  tab.click("Clues")
  open_details(tab, "Skogsfågel")
  expect tab.count(css("dialog tbody tr")) == 2 and not tab.is_visible("Favorite")
  expect tab.texts(css(".rule")) == ["By the house rules, a clue rests for 12 issues."]
  expect gaps(tab, "peers") == ["1 gap of 4 issues"]
}

// Returns the tips of the columns that aren't empty.
fn gaps(tab: BrowserTab, side: Str) -> List<Text> {
  List
    .filled_by(25, at => tab.attribute(css(".{side} > :nth-child({at + 1})"), "data-tip") else "")
    .filter(tip => not tip.starts_with("0 gaps"))
}

test "a word's printed gaps are set against those of other words of its length" {
  tab = open_small()
  open_details(tab, "EMÅN")
  expect gaps(tab, "own") == ["2 gaps of 1 issue", "1 gap of 2 issues", "1 gap of 7 issues"]
  expect gaps(tab, "peers")
    == ["1 gap of 1 issue", "1 gap of 2 issues", "3 gaps of 8 issues", "2 gaps of 10 issues"]
  expect tab.texts(css(".rule")) == [
    "Other words of 4 letters usually come back after 8 issues. This one has to rest for 4, which is 50% of that, rounded up.",
  ]
  expect tab.texts(css(".usual")) == ["8"] and tab.count(css(".own .soon")) == 4
  expect [1, 2, 3].map(gap => drawn_size(tab, ".own > :nth-child({gap + 1}) i")) == [100, 50, 0]
}

test "the gap chart's numbers can be read with only a keyboard" {
  tab = open_small()
  open_details(tab, "EMÅN")
  tab.press_in("Show the numbers", "enter")
  expect tab.texts(css("[aria-label=Gaps] tr")) == [
    "Gap EMÅN Other words of 4 letters", "1 issue 2 1", "2 issues 1 1", "7 issues 1 0",
    "8 issues 0 3", "10 issues 0 2",
  ]
}

test "a clue's or a picture's gaps are set against all the others, whatever their length" {
  tab = open_with("""
    issue,setter,puzzle,answer,clue,picture
    1,Siv,Mini,OS,Ko,Ko
    2,Siv,Mini,AL,Ko,Ko
    1,Siv,Mini,EK,Fjällräv,Fjällräv
    8,Siv,Mini,BO,Fjällräv,Fjällräv
    """)
  for kind in ["Clues", "Pictures"] {
    tab.click(kind)
    open_details(tab, "Ko")
    expect gaps(tab, "own") == ["1 gap of 1 issue"] and gaps(tab, "peers") == ["1 gap of 7 issues"]
    tab.click("Close")
  }
}

test "the sheet says when a rest doesn't come from the usual gap" {
  tab = open_small()
  open_details(tab, "ÖL")
  expect tab.has_text(css(".rule"), "rest for 2, which is the least that any word does.")

  alone = open_with("issue,setter,puzzle,answer\n1,Siv,Mini,OS\n2,Siv,Mini,OS\n90,Siv,Mini,OS")
  open_details(alone, "OS")
  expect alone.has_text(css(".rule"), "No other word of its length has come back")
  expect gaps(alone, "own") == ["1 gap of 1 issue", "1 gap of 24 issues or more"]
}

test "whatever a tooltip says is on a button, or in one of the sheet's tables" {
  tab = open_small()
  tab.click(each("Answers", "Clues", "Pictures"))
  mouse_only = css("[data-tip]:not(button, circle, dialog figure span)")
  expect tab.count(mouse_only) == 0
  tab.click(css(".headline .subject"))
  expect tab.count(mouse_only) == 0
  expect tab.count(css("dialog circle")) == tab.count(css("dialog section:last-child tbody tr"))

  tab.press_in("Show the numbers", "enter")
  cells = tab.texts(css("[aria-label=Gaps] tbody :is(th, td)")).chunks(3).list()
  for at, side in ["own", "peers"] {
    expect gaps(tab, side) == cells
      .filter(row => row[at + 1] != "0")
      .map(row => "{row[at + 1]} {if row[at + 1] == "1" { "gap" } else { "gaps" }} of {row[0]}")
  }

  tab.click("Close")
  tab.click("Coming issues")
  expect tab.count(mouse_only) == 0
}
