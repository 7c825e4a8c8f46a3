// Words of 8 letters or more are measured together.
import test_tabs { BrowserTab, css, open_tab }
import ./editor { open_sheet, paste }
import ./fixture { open_with }
import ./screen { bars, cover, repeats }

with test_tabs

// Returns the rest that a word's sheet gives.
fn rest_of(tab: BrowserTab, word: Str) -> Int? {
  open_sheet(tab, word)
  rule = tab.texts(css(".rule"))[0]
  tab.click("Close")
  (try rule.cut_text("has to rest for ").1).cut(',').0.to_int()
}

test "the longest words of the made-up archive rest as long as the other long ones" {
  tab = open_tab("/")
  words: List<Text> = ["PEPPARKAKA", "HÄNGMATTA", "BIBLIOTEK", "SMULTRON", "ASP"]
  expect words.filter_map(word => rest_of(tab, word)) == [8, 8, 8, 9, 3]
  expect repeats(tab) == ["154 repeats", "120 repeats", "16 repeats"]

  tab.click("Coming issues")
  expect [149, 150, 151].map(issue => cover(tab, issue))
    == [6, 5, 6].map(count => "24 answers drafted · {count} to change")
}

test "a long word is warned, though no other has just its length" {
  tab = open_tab("/")
  tab.click("Coming issues")
  for issue in [149, 151] { paste(tab, issue, "Maja", "Mini", "MIDSOMMARSTÅNG") }
  expect cover(tab, 149) == "25 answers drafted · 6 to change"
  expect cover(tab, 151) == "25 answers drafted · 7 to change"
  expect tab.has_text(css(".to-change li", showing: "MIDSOMMARSTÅNG"), "rested 2 of 8")
}

const three_words = """
  issue,setter,puzzle,answer
  1,Siv,Mini,DRAGSPEL
  12,Siv,Mini,PEPPARKAKA
  19,Siv,Mini,TRUMPET
  21,Siv,Mini,DRAGSPEL
  21,Siv,Mini,PEPPARKAKA
  21,Siv,Mini,TRUMPET
  """

test "a long word's sheet sets it against the other long words, and not itself or a shorter one" {
  tab = open_with(three_words)
  expect tab.texts(css(".timeline .subject")) == ["PEPPARKAKA"]
  expect (rest_of(tab, "DRAGSPEL"), rest_of(tab, "PEPPARKAKA")) == (some(5), some(10))

  open_sheet(tab, "PEPPARKAKA")
  expect tab.has_text(css(".rule"), "Other words of 8 letters or more usually come back after 20")
  tab.click("Show the numbers")
  expect tab.texts(css("[aria-label=Gaps] tr"))
    == ["Gap PEPPARKAKA Other words of 8 letters or more", "9 issues 1 0", "20 issues 0 1"]
  tab.click("Close")

  open_sheet(tab, "TRUMPET")
  expect tab.texts(css(".rule"))
    == ["No other word of its length has come back, so it only has to rest for 2 issues."]
}

test "the sheet says when no other long word has come back" {
  tab = open_with(three_words.replace("DRAGSPEL", "DRAG"))
  open_sheet(tab, "PEPPARKAKA")
  expect tab.texts(css(".rule"))
    == ["No other word of 8 letters or more has come back, so it only has to rest for 2 issues."]
}

test "a long form has its shorter word's length, on the sheet and in the chart" {
  tab = open_with("""
    issue,setter,puzzle,answer,form_of
    15,Siv,Mini,BLÅBÄREN,BLÅBÄR
    13,Siv,Mini,LINGON,
    1,Siv,Mini,DRAGSPEL,
    12,Siv,Mini,PEPPARKAKA,
    21,Siv,Mini,BLÅBÄREN,
    21,Siv,Mini,LINGON,
    21,Siv,Mini,DRAGSPEL,
    21,Siv,Mini,PEPPARKAKA,
    """)
  expect bars(tab, "Word length") == ["6 letters 0 0%", "8+ letters 1 25%"]
  expect (rest_of(tab, "BLÅBÄR"), rest_of(tab, "DRAGSPEL")) == (some(4), some(5))
  open_sheet(tab, "BLÅBÄR")
  expect tab.texts(css(".peers small")) == ["Other words of 6 letters · 1 gap"]
}
