// What the dashboard is showing: which kind of repeat, and through which filter.
import widgets/range_slider { Range }
import ./archive { Kind }
import ./current
import ./desk
import ./filter { Filter, Span, toggle }
import ./tally

live all_issues = Range { low: desk.axis.first, high: desk.axis.last_published }

pub var kind = Kind.answer

var setters = List<Text>()
var puzzles = List<Text>()
var bands = List<Int>()
var issues = @all_issues

pub live filter = Filter {
  setters: @setters,
  puzzles: @puzzles,
  bands: @bands,
  issues: if @issues != @all_issues {
    Span { first: @issues.low, last: @issues.high }
  } else {
    none
  },
}

pub live is_filtered = @filter != Filter {}

pub live histories = desk.histories(@kind)
pub live lines = @filter.timeline(@histories)
pub live charts = tally.charts(@histories, @filter)

pub fn show(chosen: Kind) { @kind = chosen }

pub fn toggle_setter(setter: Text) { toggle(edit @setters, setter) }

pub fn toggle_puzzle(puzzle: Text) { toggle(edit @puzzles, puzzle) }

pub fn toggle_band(band: Int) { toggle(edit @bands, band) }

pub fn toggle_issue(issue: Int) {
  alone = Range { low: issue, high: issue }
  @issues = if @issues == alone { @all_issues } else { alone }
}

pub fn clear_filter() {
  (@setters, @puzzles, @bands, @issues) = ([], [], [], @all_issues)
}

// Another archive has other setters and issues. It may have been opened in another tab.
task follow_archive {
  restart on desk.archive

  if current.is_worked_on {
    // A choice that has lost its last entry has no bar left to take it back with.
    @setters.retain(it => desk.setters.has(it))
    @puzzles.retain(it => desk.puzzles.has(it))
    @bands.retain(it => desk.bands.has(it))
  } else {
    clear_filter()
  }
}

task follow_printing {
  restart on @all_issues

  @issues = @all_issues
}

// This view is here because only a var's own file can tie a control to it.
pub view IssueSlider() {
  <range_slider.Slider
    aria-label="Issues"
    low_label="First issue"
    high_label="Last issue"
    min={@all_issues.low}
    max={@all_issues.high}
    value={edit @issues}
  />
}
