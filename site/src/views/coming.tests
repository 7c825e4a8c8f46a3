import test_tabs { BrowserTab, css, open_tab }
import ./editor { choose, open_file }
import ./fixture { little_river, open_small, open_with, save_stars }
import ./screen { cover, drawn_size, notes }

with test_tabs

fn items(tab: BrowserTab, list: Str) -> List<Text> { tab.texts(css("[aria-label='{list}'] li")) }

test "each coming issue says how much of its draft should change" {
  tab = open_small()
  tab.click("Coming issues")
  expect tab.texts(css(".cover")) == [
    "Issue 13 3 answers drafted · 3 to change",
    "Issue 14 1 answer drafted · 0 to change",
    "Issue 15 No draft yet",
    "Issue 16 No draft yet",
  ]
}

test "an entry with three warnings is one to change, and two that are alike are two" {
  row = "Siv,Mini,OS,Lukt,Rök"
  tab = open_with("issue,setter,puzzle,answer,clue,picture,draft\n1,{row},\n2,{row},ja\n2,{row},ja")
  tab.click("Coming issues")
  expect tab.texts(css(".cover b")) == ["2 to change"]
}

test "a coming issue lists its tired answers, recycled clues and returning pictures" {
  tab = open_small()
  tab.click("Coming issues")
  expect items(tab, "Tired answers") == [
    "ÅR Året in Mini Siv, same issue as Maja rested 0 of 2 Let stand",
    "EMÅN Emån in Picture Maja, 1 issue after Olle rested 1 of 4 Let stand",
  ]
  expect items(tab, "Recycled clues")
    == ["Liten flod Emån in Picture Maja, 8 issues after their own rested 8 of 12 Let stand"]
  expect drawn_size(tab, "[aria-label='Recycled clues'] .gauge i") == 66
  expect items(tab, "Returning pictures")
    == ["Älg År in Picture Maja, 1 issue after Siv rested 1 of 6 Let stand"]

  choose(tab, 14)
  expect items(tab, "Tired answers") == []
  expect tab.is_visible("No answer drafted for this issue comes too soon.")
}

test "an issue with no draft says what to keep out of it" {
  tab = open_small()
  tab.click("Coming issues")
  choose(tab, 15)
  tab.click("Keep out: 2 answers used in nearby issues")
  expect tab.texts(css(".chip")) == ["EMÅN", "TORG"]
}

test "favorites are offered once they've rested, and not just before another draft has them" {
  tab = open_small()
  save_stars(tab, ["SAGA", "FIKA", "TORG", "EMÅN", "KUST"])
  tab.click("Coming issues")
  expect tab.texts(css(".ready li"))
    == ["FIKA Rested 4 issues since 9, and needs 2", "KUST Rested 2 issues since 11, and needs 2"]
  expect tab.texts(css(".resting li")) == [
    "SAGA Used in 12, so it's free from 14",
    "TORG Drafted for 14, so it's free from 16",
    "EMÅN a small river Already in this draft",
  ]

  choose(tab, 14)
  expect tab.texts(css(".ready .squares")) == ["FIKA", "KUST", "SAGA"]
}

test "a favorite that's only in a distant draft comes first, and a resting one isn't offered" {
  tab = open_with(
    "issue,setter,puzzle,answer,draft\n1,Siv,Mini,OS,\n9,Siv,Mini,EK,\n13,Siv,Mini,ÖL,yes"
  )
  save_stars(tab, ["OS", "ÖL"])
  tab.click("Coming issues")
  expect tab.texts(css(".ready li"))
    == ["ÖL Not used before", "OS Rested 9 issues since 1, and needs 2"]

  save_stars(tab, ["EK"])
  expect tab.is_visible("None of your favorites has rested long enough.")
}

test "a favorite that isn't ready names the draft that keeps it waiting longer" {
  tab = open_with("issue,setter,puzzle,answer,draft\n9,Siv,Mini,OS,\n12,Siv,Mini,OS,yes")
  save_stars(tab, ["OS"])
  tab.click("Coming issues")
  expect tab.texts(css(".resting li")) == ["OS Used in 9 and drafted for 12, so it's free from 14"]
}

test "the issue chart leads to a coming issue" {
  tab = open_small()
  expect tab.is_visible("Plan issue 13: 2 too soon in its draft")
  tab.click("Plan issue 14: 0 too soon in its draft")
  expect tab.texts(css("[aria-selected=true] .number")) == ["Issue 14"]
}

test "a setter's note has their own warnings, including those that a colleague's use causes" {
  tab = open_small()
  tab.click("Coming issues")
  expect notes(tab) == ["Maja", "Siv"]
  tab.click("Copy a note for Maja")
  expect tab.copied() == """
    Maja, could you change these in issue 13?
    - Picture: the answer Emån. It's in issue 12, and has to rest for 4 issues.
    - Picture: the clue “Liten flod” for Emån. It's in issue 5, and has to rest for 12 issues.
    - Picture: the picture “Älg” for År. It's in issue 12, and has to rest for 6 issues.
    """
  tab.click("Copy a note for Siv")
  expect tab.copied() == """
    Siv, could you change these in issue 13?
    - Mini: the answer Året. It's in this issue too, and has to rest for 2 issues.
    """

  choose(tab, 14)
  expect tab.count(css(".notes")) == 0
}

test "a clue that's only a sign is recycled like any other, but a lone dash is no clue" {
  tab = open_with("""
    issue,setter,puzzle,answer,clue,picture,draft
    1,Siv,Mini,OCH,&,-,
    1,Siv,Mini,PARAGRAF,§,-,
    4,Bo,Mini,SAMT,&,-,yes
    4,Bo,Mini,PROCENT,%,-,yes
    """)
  tab.click("Coming issues")
  choose(tab, 4)
  expect items(tab, "Recycled clues")
    == ["& SAMT in Mini Bo, 3 issues after Siv rested 3 of 12 Let stand"]
  expect items(tab, "Returning pictures") == []

  tab.type("Look up", "&")
  expect tab.texts(css(".option")) == ["& clue, last in 4"]
}

test "a clue that isn't written yet is never recycled, and its setter isn't asked about it" {
  tab = open_with("""
    issue,setter,puzzle,answer,clue,draft
    1,Siv,Mini,EKA,Får,
    2,Bo,Mini,AL,?,yes
    2,Bo,Mini,EK,?,yes
    2,Bo,Mini,ASK,???,yes
    2,Bo,Mini,ALM,? ? ?,yes
    2,Bo,Mini,OCH,&,yes
    2,Bo,Mini,SAMT,&,yes
    2,Bo,Mini,BAGGE,Får?,yes
    """)
  tab.click("Coming issues")
  expect items(tab, "Recycled clues").size == 2
  tab.click("Copy a note for Bo")
  expect (tab.copied() else "").lines()[1..].sorted() == [
    "- Mini: the clue “&” for SAMT. It's in this issue too, and has to rest for 12 issues.",
    "- Mini: the clue “Får?” for BAGGE. It's in issue 1, and has to rest for 12 issues.",
  ]
}

test "the README's file gives the headline, the count and the note that it shows" {
  tab = open_tab("/")
  open_file(tab, "ours.csv", little_river)
  expect tab.texts(css(".headline > *"))[1..]
    == ["EMÅN came back too soon twice", "It's the team's habit: 2 setters share its 2 repeats."]

  tab.click("Coming issues")
  expect cover(tab, 4) == "2 answers drafted · 1 to change" and notes(tab) == ["Maja"]
  tab.click("Copy a note for Maja")
  expect tab.copied() == """
    Maja, could you change these in issue 4?
    - Mini: the answer EMÅN. It's in issue 3, and has to rest for 2 issues.
    """
}
