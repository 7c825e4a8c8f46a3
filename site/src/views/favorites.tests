// Stars outlast the file that they were given in, since an editor opens a newer one for each issue.
import test_tabs { BrowserTab, css }
import ./editor { press_star }
import ./fixture { open_with, save_archive, save_stars }

with test_tabs

const header = "issue,setter,puzzle,answer,form_of\n9,Siv,Mini,EK,\n"

fn listed(tab: BrowserTab) -> List<Text> { tab.texts(css("[aria-label='Rested favorites'] li")) }

test "a star follows its word when a newer file lists that as a form of another" {
  tab = open_with("{header}1,Siv,Mini,ÅRET,")
  tab.click("Coming issues")
  press_star(tab, "året")
  save_archive(tab, "newer.csv", "{header}1,Siv,Mini,ÅRET,ÅR")
  expect listed(tab) == ["ÅR Rested 9 issues since 1, and needs 2"]

  press_star(tab, "år")
  expect listed(tab) == []
}

test "a favorite that a newer file doesn't have is still listed, and its star can be removed" {
  tab = open_with("{header}1,Siv,Mini,SMULTRON,")
  tab.click("Coming issues")
  press_star(tab, "smultron")
  save_archive(tab, "newer.csv", header)
  expect listed(tab) == ["SMULTRON Remove star"]
  expect tab.texts(css("[aria-label='Rested favorites'] > :is(p, h3)")) == ["Not in this archive"]

  tab.click("Remove star from SMULTRON")
  expect listed(tab) == []
  expect tab.has_text(css("[aria-label='Rested favorites']"), "You have no favorites yet.")
}

// What a file has for a word: no row, a row, or a row that lists it under ÅR or under TID.
type Row = absent | unlisted | under_year | under_time
type Word = Int where 0 <= it < 3
type Step = press(Word) | open(first: Row, second: Row, has_year: Bool)
type Steps = List<Step> where it.size <= 8

const words: List<Text> = ["ÅRET", "ÅREN", "ÅR"]

table form_of(row: Row) -> Str {
  :under_year => "ÅR"
  :under_time => "TID"
  else        => ""
}

fn file_of(rows: [Row]) -> Text {
  var text = Text(header)
  for at, row in rows {
    if row != :absent { text.add("1,Siv,Mini,{words[at]},{form_of(row)}\n") }
  }

  text
}

fn counted_as(form: Str, rows: [Row]) -> Text {
  at = words.find_where(word => word == form) else return form
  if form_of(rows[at]).is_empty() { form } else { form_of(rows[at]) }
}

test "whatever files are opened, each starred word is listed once until it's unstarred" (
  steps: Steps,
) {
  set_time_limit(5m)
  var rows: List<Row> = [:unlisted, :unlisted, :unlisted]
  var stars: List<Text> = ["ÅRET", "ÅREN"]
  tab = open_with(file_of(rows))
  save_stars(tab, ["ÅRET", "ÅREN"])
  tab.click("Coming issues")
  for step in steps {
    match step {
      :open(first, second, has_year) => {
        rows = [first, second, if has_year { :unlisted } else { :absent }]
        save_archive(tab, "newer.csv", file_of(rows))
      }
      :press(at) => if rows[at] != :absent {
        press_star(tab, words[at])
        word = counted_as(words[at], rows)
        others = stars.filter(star => counted_as(star, rows) != word)
        stars = if others == stars { stars + [word] } else { others }
      }
    }

    expect tab.texts(css("[aria-label='Rested favorites'] .squares")).sorted()
      == Set.of(stars.map(star => counted_as(star, rows))).keys().sorted()
  }
}
