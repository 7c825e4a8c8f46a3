import test_tabs { BrowserTab, css, open_tab, role }
import ./editor { open_file, press_bar }
import ./fixture { open_with, save_archive, small_archive }

with test_tabs

fn open_issues(issues: [Int]) -> BrowserTab {
  open_with("issue,setter,puzzle,answer\n" + issues.map(it => "{it},Maja,Mini,OS").join("\n"))
}

test "issues that are numbered by year get a notice on both screens, and their gap stays 89" {
  draft = each("", "yes")
  tab = open_with("""
    issue,setter,puzzle,answer,draft
    2511,Maja,Mini,OS,
    2512,Maja,Mini,EMÅN,
    2601,Maja,Mini,EMÅN,{draft}
    """)
  expect tab.is_visible("Who is behind 0 repeats")
  for screen in ["Coming issues", "Repeats so far"] {
    tab.click(screen)
    expect tab.texts(css(".jumps p")) == [
      "The issue numbers jump from 2512 to 2601, which is counted as 89 issues. "
        + "This file has 1 jump of more than 12 issues, so repeats may be missed. "
        + "Use running numbers, which don't start over each year.",
    ]
  }
}

test "the notice names the first jump and counts them all, and a step of 12 is none" {
  expect open_issues([1, 13, 26, 39]).has_text(
    css(".jumps"),
    "from 13 to 26, which is counted as 13 issues. This file has 2 jumps of",
  )
  expect open_issues([1, 13]).count(role(:alert)) == 0
}

test "the made-up archive gets no notice, and nor does its download" {
  tab = open_tab("/")
  expect tab.count(role(:alert)) == 0
  tab.click("Archive")
  tab.click("Download the example")
  opened = open_with(tab.downloads()[0].text(), name: "archive.csv")
  expect opened.is_visible("archive.csv · issues 101–148") and opened.count(role(:alert)) == 0
}

fn misheaded(last_issue: Int) -> Text {
  """
    issue,setter,puzzle,answer,Drafts,Form of,Notes,
    1,Maja,Mini,ÅR,,,,
    {last_issue},Olle,Mini,ÅRET,yes,ÅR,,x
    """
}

test "the ignored columns that have anything in them are named on both screens, and not guessed" {
  tab = open_with(misheaded(2), name: "ours.csv")
  expect tab.is_visible("ours.csv · issues 1–2") and tab.is_visible("Who is behind 0 repeats")
  for screen in ["Coming issues", "Repeats so far"] {
    tab.click(screen)
    expect tab.texts(css("[role=alert] p")) == [
      "These columns are ignored, so the figures may be wrong: “Drafts”, “Form of”, column 8. "
        + "The headings that are read are issue, setter, puzzle, answer, clue, picture, draft, "
        + "form_of, meaning, let_stand.",
    ]
  }

  one = open_with("issue,setter,puzzle,answer, SIDA ,Clue\n1,Siv,Mini,OS,4,Lukt")
  expect one.has_text(role(:alert), "This column is ignored, so the figures may be wrong: “SIDA”.")
}

fn shown(tab: BrowserTab) -> List<Text> {
  notices: List<Text> = ["jumps", "ignored_columns"]
  notices.filter(it => tab.is_visible(css(".{it}")))
}

test "each notice stays away through a reload and in other tabs, until a file is next opened" {
  (topic, left) = each(("columns", "jumps"), ("issue numbers", "ignored_columns"))
  (tab, other) = (open_tab("/"), open_tab("/"))
  open_file(tab, "ours.csv", misheaded(20))
  expect shown(tab) == ["jumps", "ignored_columns"]
  tab.click("Put away the notice about {topic}")
  expect shown(tab) == [left] and shown(other) == [left]
  tab.reload()
  expect shown(tab) == [left]

  open_file(tab, "ours.csv", "A file that's refused isn't opened.")
  tab.click("Close")
  expect shown(tab) == [left]
  open_file(tab, "ours.csv", misheaded(20))
  expect shown(tab) == ["jumps", "ignored_columns"] and shown(other) == shown(tab)
}

test "putting a notice away doesn't undo another tab's file, or hide what's wrong with that" {
  tab = open_with(misheaded(20))
  save_archive(tab, "newer.csv", misheaded(30), is_heard: false)
  tab.click("Put away the notice about columns")
  tab.reload()
  expect tab.is_visible("newer.csv · issues 1–30") and shown(tab) == ["jumps", "ignored_columns"]
}

fn both_screens(tab: BrowserTab) -> List<Text> {
  tab.click("Coming issues")
  coming = tab.texts(css("main"))
  tab.click("Repeats so far")
  coming + tab.texts(css("main"))
}

test "a notice changes no figure and no filter, whether it's shown or put away" {
  text = "{small_archive}\n27,Siv,Mini,Öl,,,yes,,"
  plain = open_with(text)
  press_bar(plain, "Olle")
  expect shown(plain) == ["jumps"]
  figures = both_screens(plain)
  plain.close()

  tab = open_with(text.replace("\n", ",x\n") + ",x")
  press_bar(tab, "Olle")
  for topic in ["columns", "issue numbers"] {
    expect both_screens(tab) == figures
    tab.click("Put away the notice about {topic}")
  }

  expect shown(tab) == [] and both_screens(tab) == figures
}
