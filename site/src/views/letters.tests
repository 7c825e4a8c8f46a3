// Rule 1 on the page itself, where a view could merge two letters that the rules keep apart.
import test_tabs { BrowserTab, css }
import ./editor { choose }
import ./fixture { open_with }

with test_tabs

// These are in Swedish order. Each is an answer, a clue, a picture, a setter and a puzzle type.
const names: List<Text> = ["Bar", "Bor", "Bår", "Bär", "Bör"]
const capitals: List<Text> = ["BAR", "BOR", "BÅR", "BÄR", "BÖR"]

// Each is printed in issues 1 and 2 and drafted for 3, in an order that's no alphabet's.
fn open_five() -> BrowserTab {
  var text = "issue,setter,puzzle,answer,clue,picture,draft\n"
  for issue in 1..=3 {
    for it in [3, 4, 0, 2, 1].map(at => names[at]) {
      text.add("{issue},{it},{it},{it},{it},{it},{if issue == 3 { "yes" } else { "" }}\n")
    }
  }

  open_with(text)
}

test "each is looked up, opened, drawn and starred as itself" {
  tab = open_five()
  for at, name in names {
    word = capitals[at]
    tab.type("Look up", name)
    expect tab.texts(css(".option"))
      == ["{word} answer, last in 3", "{name} clue, last in 3", "{name} picture, last in 3"]
    tab.press("enter")
    expect tab.texts(css("dialog h2")) == [word] and tab.count(css("dialog tbody tr")) == 3
    drawn = [2, 3, 4].map(nth => {
      tab.attribute(css("dialog h2 .square:nth-child({nth})"), "data-letter") else ""
    })

    expect drawn.join("") == word
    expect tab.attribute("Favorite", "aria-pressed") == "false"
    tab.click("Favorite")
    expect tab.attribute("Favorite", "aria-pressed") == "true"
    tab.click("Close")
  }
}

test "five such setters and puzzle types each have their own bar, color and note" {
  tab = open_five()
  for chart in ["Setter", "Puzzle type"] {
    expect tab.texts(css("[aria-label='{chart}'] .bar")) == names.map(it => "{it} 1 50%")
    for at, name in names {
      bar = css("[aria-label='{chart}'] .label", text: name)
      tab.click(bar)
      expect tab.texts(css(".timeline .subject")) == [capitals[at]]
      expect tab.count(css(".timeline circle[data-color='{at}']")) == 3
      tab.click(bar)
    }
  }

  tab.click("Coming issues")
  for name in names {
    tab.click("Copy a note for {name}")
    lines = (tab.copied() else "").lines().map(line => Text(line.cut(':').0))
    expect lines[1..] == ["- {name}", "- {name}", "- {name}"]
  }
}

test "what to keep out is in Swedish order, and each opens its own sheet" {
  tab = open_five()
  tab.click("Coming issues")
  choose(tab, 4)
  for noun in ["answer", "clue", "picture"] {
    toggle = "Keep out: 5 {noun}s used in nearby issues"
    titles = if noun == "answer" { capitals } else { names }
    tab.click(toggle)
    expect tab.texts(css(".chip")) == titles
    for title in titles {
      tab.click(css(".chip", text: title))
      expect tab.texts(css("dialog h2")) == [title]
      tab.click("Close")
    }

    tab.click(toggle)
  }
}

test "Asa and Åsa are two setters, though only a capital tells them apart" {
  tab = open_with(
    "issue,setter,puzzle,answer,draft\n1,Asa,A,OS,\n2,Åsa,A,OS,\n3,Asa,B,OS,yes\n3,Åsa,C,OS,yes"
  )
  expect [0, 1].map(color => tab.count(css(".timeline circle[data-color='{color}']"))) == [2, 2]
  tab.click("Coming issues")
  tab.click("Copy a note for Åsa")
  expect (tab.copied() else "").lines()[1..]
    == ["- C: the answer OS. It's in this issue too, and has to rest for 2 issues."]
}
