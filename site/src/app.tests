import test_tabs { css, open_tab }
import ./views/editor { paste }
import ./views/fixture { open_small, open_with }
import ./views/screen { drawn_size }

with test_tabs

test "the page opens on the made-up archive and its little river" {
  tab = open_tab("/")
  expect tab.is_visible("Krysslyktan, a made-up Swedish crossword magazine · issues 101–148")
  expect tab.texts(css(".headline h2"))[0].starts_with("EMÅN came back too soon")
}

test "the summary names the worst repeat of each kind, and who is behind them all" {
  tab = open_small()
  expect tab.texts(css(".headline > *")) == [
    "Most reused answer",
    "EMÅN came back too soon 3 times",
    "It's the team's habit: 3 setters share its 3 repeats.",
  ]
  expect tab.texts(css(".shares dl div"))
    == ["The team's habits 3", "One setter's habits 2", "One-offs 2"]
  expect tab.is_visible("Who is behind 7 repeats")
  expect ["team", "one-setter", "one-off"].map(it => drawn_size(tab, ".meter [data-blame={it}]"))
    == [3, 2, 2]

  tab.click("Pictures")
  expect tab.texts(css(".headline > *"))
    == ["Most reused picture", "Älg came back too soon once", "It's a one-off, by Siv."]
}

test "both screens and a word's sheet fit a phone, even with long words and names" {
  row = "Anna-Karin Lindqvist,Stora bildkrysset,MIDSOMMARNATTSDRÖMMARNA"
  tab = open_with("issue,setter,puzzle,answer,draft\n1,{row},\n2,{row},\n3,{row},yes")
  tab.resize(360, 740)
  expect not tab.overflows_horizontally(css("html"))
  tab.click("Coming issues")
  expect not tab.overflows_horizontally(css("html"))
  tab.click("About MIDSOMMARNATTSDRÖMMARNA")
  expect not tab.overflows_horizontally(css("dialog"))
}

test "the work on a draft fits a phone, and Undo stays in sight" {
  set_time_limit(2m)
  (setter, word) = ("Anna-Karin Lindqvist-Österberg", "MIDSOMMARNATTSDRÖMMARNASÅTERKOMST")
  tab = open_small()
  tab.resize(each(320, 390), 640)
  tab.click("Coming issues")
  paste(tab, 13, setter, "Stora bildkrysset", "{word};Liten flod;{word}\nOS")
  for part in ["Warnings", "Draft"] {
    tab.click(part)
    expect not tab.overflows_horizontally(css("html, .work-bar, .puzzle, .data-table"))
    undo = tab.bounding_box("Undo")
    expect undo.y >= 0.0 and undo.y + undo.height <= 640.0
  }

  openers: List<Text> = ["Change {setter}'s {word}", "Paste a puzzle", "Mark printed"]
  for opener in openers {
    tab.click(opener)
    expect not tab.overflows_horizontally(css("dialog"))
    tab.click("Cancel")
  }
}

test "all three bar charts are in sight on a phone" {
  tab = open_tab("/")
  tab.resize(390, 800)
  charts = tab.bounding_boxes(css(".chart"))
  expect charts.map(it => it.x >= 0.0 and it.x + it.width <= 390.0) == [true, true, true]
}

// A part that scrolls by itself doesn't make the page overflow, so this looks at each element.
test "at any width, all of the dashboard and its notices are inside the window" {
  set_time_limit(2m)
  row = "Anna-Karin Lindqvist,Stora bildkrysset,MIDSOMMARNATTSDRÖMMARNA,x"
  heading = "Korrekturläsarens_anteckningar_inför_nästa_nummer"
  tab = open_with("issue,setter,puzzle,answer,{heading}\n1,{row}\n2,{row}\n20,Bo,Mini,OS,")
  for width in [320, 360, 390, 540, 640, 641, 760, 900, 1080, 1081, 1280] {
    tab.resize(width, 800)
    boxes = tab.bounding_boxes(css("main *, .notices *"))
    expect (width, boxes.count(it => it.x < 0.0 or it.x + it.width > F64(width))) == (width, 0)
    expect not tab.overflows_horizontally(css(".bar, .notices p"))
  }
}

test "clicking and typing at random breaks nothing" {
  set_time_limit(2m)
  open_small().run_random_steps(120)
}

test "nor does it while there's a draft in sight and a change to undo" {
  set_time_limit(2m)
  tab = open_small()
  tab.click("Coming issues")
  paste(tab, 13, "Bo", "Maxi", "ORRE;Skogsfågel\nOS")
  tab.click("Draft")
  tab.run_random_steps(80)
}
