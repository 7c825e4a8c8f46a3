// Reads back what the page shows, for the page tests to share.
import test_tabs { BrowserTab, css }
import ../archive { Kind }

pub fn is_made_up(tab: BrowserTab) -> Bool { tab.has_text(css("hgroup"), "Krysslyktan") }

// Returns how many answers, clues and pictures have been repeated.
pub fn repeats(tab: BrowserTab) -> List<Text> {
  tab.click("House rules")
  counts = tab.texts(css("dialog output"))
  tab.click("Done")
  counts
}

// Returns what an issue's cover says below its number.
pub fn cover(tab: BrowserTab, issue: Int) -> Text {
  tab.texts(css(".cover"))
    .filter_map(it => it.strip_prefix("Issue {issue} ").map(rest => Text(rest)))[0]
}

// Returns the subjects that the chosen issue's three lists ask to have changed.
pub fn warned(tab: BrowserTab) -> List<Text> { tab.texts(css(".to-change .subject")) }

// Returns those whose warnings stand.
pub fn standing(tab: BrowserTab) -> List<Text> { tab.texts(css(".standing .subject")) }

// Returns the setters that there's a note for.
pub fn notes(tab: BrowserTab) -> List<Text> { tab.texts(css(".notes button")) }

// Returns what the chosen issue says of its filler, if anything.
pub fn filler(tab: BrowserTab) -> Text? { tab.texts(css(".filler")).first() }

pub fn drafted(tab: BrowserTab) -> List<Text> { tab.texts(css(".puzzle tbody tr")) }

// Returns what the work bar says that Undo would take back.
pub fn last_change(tab: BrowserTab) -> Text? {
  Text(try (try tab.texts(css(".last")).first()).strip_prefix("Last change: "))
}

// Returns the heading and the sentence of the question about dropping changes.
pub fn question(tab: BrowserTab) -> List<Text> { tab.texts(css(".question :is(h2, p)")) }

// Returns each bar of a chart, as its label, its repeats and their share of its uses.
pub fn bars(tab: BrowserTab, chart: Str) -> List<Text> {
  tab.texts(css("[aria-label='{chart}'] .bar"))
}

// Returns the selector of one of the three lists.
pub table list_of(kind: Kind) -> Str {
  :answer  => "[aria-label='Tired answers']"
  :clue    => "[aria-label='Recycled clues']"
  :picture => "[aria-label='Returning pictures']"
}

// Returns the one number in an element's style, such as a bar's height in percent, rounded down.
pub fn drawn_size(tab: BrowserTab, selector: Str) -> Int {
  style = tab.attribute(css(selector), "style") else panic("{selector} has no style")
  number = (style.cut(':').1 else "").replace("%", "").replace(";", "")
  number.cut('.').0.trim().to_int() else panic("{style} has no number")
}
