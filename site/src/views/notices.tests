import test_tabs { BrowserTab, css, open_tab, role }
import ./fixture { open_with }

with test_tabs

fn open_issues(issues: [Int]) -> BrowserTab {
  open_with("issue,setter,puzzle,answer\n" + issues.map(it => "{it},Maja,Mini,OS").join("\n"))
}

test "issues that are numbered by year get a notice on both screens, and their gap stays 89" {
  draft = each("", "yes")
  tab = open_with("""
    issue,setter,puzzle,answer,draft
    2511,Maja,Mini,OS,
    2512,Maja,Mini,EMÅN,
    2601,Maja,Mini,EMÅN,{draft}
    """)
  expect tab.is_visible("Who is behind 0 repeats")
  for screen in ["Coming issues", "Repeats so far"] {
    tab.click(screen)
    expect tab.texts(css(".jumps p")) == [
      "The issue numbers jump from 2512 to 2601, which is counted as 89 issues. "
        + "This file has 1 jump of more than 12 issues, so repeats may be missed. "
        + "Use running numbers, which don't start over each year.",
    ]
  }
}

test "the notice names the first jump and counts them all, and a step of 12 is none" {
  expect open_issues([1, 13, 26, 39]).has_text(
    css(".jumps"),
    "from 13 to 26, which is counted as 13 issues. This file has 2 jumps of",
  )
  expect open_issues([1, 13]).count(role(:alert)) == 0
}

test "the made-up archive gets no notice, and nor does its download" {
  tab = open_tab("/")
  expect tab.count(role(:alert)) == 0
  tab.click("Archive")
  tab.click("Download the example")
  opened = open_with(tab.downloads()[0].text())
  expect opened.is_visible("small.csv · issues 101–148") and opened.count(role(:alert)) == 0
}

fn misheaded(last_issue: Int) -> Text {
  """
    issue,setter,puzzle,answer,Drafts,Form of,Notes,
    1,Maja,Mini,ÅR,,,,
    {last_issue},Olle,Mini,ÅRET,yes,ÅR,,x
    """
}

test "the ignored columns that have anything in them are named on both screens, and not guessed" {
  tab = open_with(misheaded(2))
  expect tab.is_visible("small.csv · issues 1–2") and tab.is_visible("Who is behind 0 repeats")
  for screen in ["Coming issues", "Repeats so far"] {
    tab.click(screen)
    expect tab.texts(css("[role=alert] p")) == [
      "These columns are ignored, so the figures may be wrong: “Drafts”, “Form of”, column 8. "
        + "The headings that are read are issue, setter, puzzle, answer, clue, picture, draft, "
        + "form_of, meaning.",
    ]
  }

  one = open_with("issue,setter,puzzle,answer, SIDA ,Clue\n1,Siv,Mini,OS,4,Lukt")
  expect one.has_text(role(:alert), "This column is ignored, so the figures may be wrong: “SIDA”.")
}
