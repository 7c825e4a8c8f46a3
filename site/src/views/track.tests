import test_tabs { BrowserTab, css }
import ./editor { press_bar }
import ./fixture { open_small, open_with }

with test_tabs

const river = ".timeline li:has([aria-label='About EMÅN'])"

// EMÅN's uses in the small archive, as their dots' tips give them.
const every_use: List<Text> = [
  "Issue 1: Emån by Maja, first use",
  "Issue 2: Emån by Olle, 1 issue after Maja",
  "Issue 4: Emån by Siv, 2 issues after Olle",
  "Issue 5: Emån by Maja, 1 issue after Siv",
  "Issue 12: Emån by Olle, 7 issues after Maja",
  "Draft of issue 13: Emån by Maja, 1 issue after Olle",
]

// Returns the tip of each dot, and expects that the style sheet hides none of them.
fn tips(tab: BrowserTab, track: Str) -> List<Text> {
  List.filled_by(tab.count(css("{track} circle")), at => {
    dot = css("{track} circle:nth-of-type({at + 1})")
    expect tab.is_visible(dot)
    tab.attribute(dot, "data-tip") else ""
  })
}

// Returns the issues whose marks are drawn at full strength. `issues` has one for each mark.
fn in_focus(tab: BrowserTab, mark: Str, issues: [Int]) -> List<Int> {
  expect tab.count(css("{river} {mark}")) == issues.size
  List
    .filled_by(issues.size, at => at)
    .filter(at => tab.count(css("{river} {mark}:nth-of-type({at + 1}):not(.faint)")) == 1)
    .map(at => issues[at])
}

fn expect_river(tab: BrowserTab, dots: [Int], arcs: [Int]) {
  expect tips(tab, river) == every_use
  expect in_focus(tab, "circle", [1, 2, 4, 5, 12, 13]) == dots
  expect in_focus(tab, ".arc", [2, 4, 5, 13]) == arcs

  // The word's sheet isn't filtered at all.
  tab.click(css("{river} .subject"))
  expect tips(tab, "dialog .track") == every_use
  expect tab.count(css("dialog circle.faint")) == 0 and tab.count(css("dialog tbody tr")) == 6
  tab.click("Close")
}

test "a filter of setter keeps every dot, and the use that each repeat follows stays in focus" {
  tab = open_small()
  press_bar(tab, "Siv")
  expect_river(tab, [2, 4], [4])
}

test "a filter of puzzle type keeps the dots of the other types" {
  tab = open_small()
  press_bar(tab, "Classic")
  expect_river(tab, [1, 2, 12], [2])
  press_bar(tab, "Classic")
  press_bar(tab, "Picture")
  expect_river(tab, [1, 2, 4, 5, 13], [4, 5])
}

test "a filter of issues keeps the dots before and after them" {
  tab = open_small()
  tab.click("Issue 4: 2 repeats")
  expect_river(tab, [2, 4], [4])
  tab.type("Last issue", "12")
  tab.type("First issue", "5")
  expect_river(tab, [4, 5, 12], [5])
}

test "a filter of length keeps every dot, and so do all four filters together" {
  tab = open_small()
  press_bar(tab, "4 letters")
  expect_river(tab, [1, 2, 4, 5, 12, 13], [2, 4, 5])
  press_bar(tab, "Maja")
  press_bar(tab, "Picture")
  tab.type("First issue", "3")
  expect_river(tab, [4, 5], [5])
}

// A clue's uses can differ in length, since it may lead to another answer.
test "a clue's and a picture's earlier use stays, though the filter admits nothing about it" {
  tab = open_with(
    "issue,setter,puzzle,answer,clue,picture\n1,Bo,Mini,Ob,Flod,Älv\n3,Siv,Maxi,Emån,Flod,Älv"
  )
  for label in ["4 letters", "Siv", "Maxi"] {
    press_bar(tab, label)
    for kind in ["Clues", "Pictures"] {
      tab.click(kind)
      expect tips(tab, ".timeline")
        == ["Issue 1: Ob by Bo, first use", "Issue 3: Emån by Siv, 2 issues after Bo"]
      expect tab.count(css(".track .faint")) == 0
    }
  }
}
