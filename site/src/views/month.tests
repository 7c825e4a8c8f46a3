// Takes drawn archives through drawn runs of work. After each step the page is compared with the
// slow count in model.tests, and at the end with a page that has opened its download.
import random { Rng }
import test_tabs { BrowserTab, css, open_blank_tab }
import ../archive { Kind }
import ../sheet
import ./editor { choose, download, mark_printed, paste, set_filler }
import ./fixture { open_model, save_archive, save_stars }
import ./model { Model, Row, last_issue }
import ./screen { cover, filler, list_of, notes }

with test_tabs

const runs = 12

// These runs come after the others, and change the filler rule between their steps.
const runs_with_filler = 6
const steps_in_a_run = 14

fn first_coming(slow: Model) -> Int {
  (slow.rows.filter(row => row.is_printed()).map(row => row.issue).max() else 0) + 1
}

fn paste_rows(tab: BrowserTab, edit slow: Model, edit rng: Rng, issue: Int) {
  first = Row.drawn(edit rng, issue)
  second = Row { ..Row.drawn(edit rng, issue), setter: first.setter, puzzle: first.puzzle }
  lines = [first, second].map(row => Kind.all.map(kind => row.typed(kind)).join(";"))
  paste(tab, issue, first.setter, first.puzzle.lower_ascii(), lines.join("\n"))
  slow.rows += [first, second]
}

fn is_same_puzzle(one: Row, other: Row) -> Bool {
  (one.issue, one.setter, one.puzzle) == (other.issue, other.setter, other.puzzle)
}

fn change_row(tab: BrowserTab, edit slow: Model, edit rng: Rng, at: Int) {
  row = copy slow.rows[at]
  puzzle = "section[aria-label='{row.setter}, {row.puzzle}']"
  line = "{puzzle} tbody tr:nth-of-type({slow.rows[..=at].count(it => is_same_puzzle(it, row))})"
  tab.click("Draft")
  match rng.below(5) {
    0 => {
      tab.click(css("{puzzle} header button"))
      slow.rows.retain(it => not is_same_puzzle(it, row))
    }
    1 => {
      tab.click(css("{line} [aria-label^=Remove]"))
      _ = slow.rows.remove(at)
    }
    else => {
      texts = Row { ..Row.drawn(edit rng, row.issue), picture: row.picture }
      tab.click(css("{line} [aria-label^=Change]"))
      tab.type("Answer", texts.typed(:answer))
      tab.type("Clue", texts.typed(:clue))
      tab.click("Save")
      slow.rewrite(at, texts)
    }
  }

  tab.click("Warnings")
}

// Returns all that letting a warning stand must leave alone.
fn uses_and_figures(tab: BrowserTab) -> List<Text> {
  coming =
    tab.texts(css(".checklist .rested")).sorted() + tab.texts(css(".keep-out, .ready, .resting"))
  tab.click("Repeats so far")
  repeats = tab.texts(css("main"))
  tab.click("Coming issues")
  coming + repeats
}

fn toggle_stand(tab: BrowserTab, edit slow: Model, edit rng: Rng, issue: Int) {
  kind = Kind.all[rng.below(3)]
  warnings = slow.warnings(kind, issue)
  chosen = rng.choice(warnings) else return
  place = warnings.filter(it => it.is_standing == chosen.is_standing).find(chosen)
    else panic("it's listed")
  list = if chosen.is_standing { ".standing" } else { ".to-change" }
  before = uses_and_figures(tab)
  tab.click(css("{list_of(kind)} {list} li:nth-child({place + 1}) .choices > button"))
  expect uses_and_figures(tab) == before
  edit stands = slow.rows[chosen.at].stands
  if chosen.is_standing { _ = stands.swap_remove(kind) } else { stands[kind] = chosen.gap }
}

fn expect_figures(tab: BrowserTab, slow: Model, issue: Int) {
  for coming in first_coming(slow)..=last_issue {
    count = slow.rows.count(row => row.issue == coming)
    drafted = "{count.with_noun("answer", "answers")} drafted · {slow.to_change(coming)} to change"
    expect cover(tab, coming) == if count == 0 { "No draft yet" } else { drafted }
  }

  if issue < first_coming(slow) { return }
  choose(tab, issue)
  count = filler(tab).map(it => it.cut(' ').0.to_int() else panic("it starts with a number"))
  expect count == if slow.filler(issue) == 0 { none } else { some(slow.filler(issue)) }
  open_rows = Kind.all.flat_map(kind => slow.warnings(kind, issue)).filter(it => not it.is_standing)
  expect Set.of(notes(tab)) == Set.of(open_rows.map(it => slow.rows[it.at].setter))
  for kind in Kind.all {
    kept_out = slow.keep_out(kind, issue).size
    label = "Keep out: {kept_out.with_noun(kind.noun, "{kind.noun}s")} used in nearby issues"
    expect tab.texts(css("{list_of(kind)} .keep-out")).first()
      == if kept_out == 0 { none } else { some(label) }
    for (list, is_standing) in [(".to-change", false), (".standing", true)] {
      listed = slow.warnings(kind, issue).filter(it => it.is_standing == is_standing)
      expect tab.texts(css("{list_of(kind)} {list} .top small"))
        == listed.map(it => "{slow.rows[it.at].typed(:answer)} in {slow.rows[it.at].puzzle}")
      expect tab.texts(css("{list_of(kind)} {list} .rested"))
        == listed.map(it => "rested {it.gap} of {slow.rest(kind, it.subject)}")
    }
  }
}

// Returns what every screen shows, and every note.
fn everything(tab: BrowserTab, issues: [Int]) -> List<Text> {
  var seen = List<Text>()
  tab.click("Repeats so far")
  for kind in Kind.all {
    tab.click(kind.label)
    seen += tab.texts(css("main"))
  }

  tab.click("Coming issues")
  for issue in issues {
    choose(tab, issue)
    for part in ["Draft", "Warnings"] {
      tab.click(part)
      seen += tab.texts(css("main"))
    }

    for setter in notes(tab) {
      tab.click("Copy a note for {setter}")
      seen.push(tab.copied() else panic("nothing was copied"))
    }
  }

  seen
}

test "after any work, the page has the slow count's figures, and those of its own download" {
  set_time_limit(5m)
  seed = u64(each(0..runs + runs_with_filler))
  var slow = Model.drawn(seed), rng = random.new(seed), earlier = List<Model>()
  tab = open_model(slow)
  save_stars(tab, ["ÅR", "OST"])
  tab.click("Coming issues")
  for _ in 0..steps_in_a_run {
    if seed >= runs and rng.below(3) == 0 {
      slow.filler_up_to = [none, some(2), some(2), some(3), some(4)][rng.below(5)]
      set_filler(tab, slow.filler_up_to)
    }

    before = copy slow
    issue = min(last_issue, first_coming(slow) + rng.below(2))
    choose(tab, issue)
    drafts = List.filled_by(slow.rows.size, at => at).filter(at => slow.rows[at].issue == issue)
    next_to_print = slow.rows.filter(row => not row.is_printed()).map(row => row.issue).min()
    step = rng.below(12)
    match step {
      0..=2 => paste_rows(tab, edit slow, edit rng, issue)
      3..=5 => if rng.choice(drafts) is some(at) { change_row(tab, edit slow, edit rng, at) }
      6..=9 => toggle_stand(tab, edit slow, edit rng, issue)
      10 => if next_to_print == issue and issue < last_issue {
        mark_printed(tab, issue)
        for at in drafts { slow.rows[at].was_marked_printed = true }
      }
      else => if earlier.pop() is some(undone) {
        tab.click("Undo")
        slow = Model { ..undone, filler_up_to: slow.filler_up_to }
      }
    }

    if step <= 10 and slow != before { earlier.push(before) }
    expect_figures(tab, slow, issue)
  }

  other = open_blank_tab(browser: "another")
  save_archive(other, "download.csv", download(tab))
  for key in ["rules", "favorites"] { other.store(:local, key, tab.stored(:local, key) else "") }
  other.visit("/")
  issues = List.filled_by(3, ahead => first_coming(slow) + ahead)
  expect everything(tab, issues) == everything(other, issues)

  for _ in earlier { tab.click("Undo") }
  expect sheet.parse(download(tab)) == sheet.parse(Model.drawn(seed).csv())
}
