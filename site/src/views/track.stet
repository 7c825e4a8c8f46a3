// One subject's uses along the issues. Every use is drawn whatever the filter says, and those that
// have no part in a counted repeat are only fainter.
import ../axis { Axis }
import ../desk
import ../filter { Filter }
import ../history { History, Use }
import ../wording
import ./setter { color_of }

const height = 46
const baseline = 28

pub view Track(history: History, filter: Filter) {
  live axis = desk.axis
  live coming = @axis.left(@axis.last_published + 1)

  <svg class="track" height={height} role="img" aria-label={describe(history)}>
    <rect class="coming" x="{@coming}%" width="{100.0 - @coming}%" height={height}/>
    for tick in @axis.ticks() {
      <line class="tick" x1="{@axis.middle(tick)}%" x2="{@axis.middle(tick)}%" y1="0" y2={height}/>
    }
    <line class="rail" x1="0" x2="100%" y1={baseline} y2={baseline}/>
    // A path can't be given in percent, so the arcs are in a drawing that's stretched to fit.
    <svg viewBox="0 0 100 {height}" preserveAspectRatio="none">
      for at, use in history.uses if use.is_too_soon key at {
        <path class="arc" class.faint={not filter.counts(use)} d={arc(@axis, use)}/>
      }
    </svg>
    for at, use in history.uses key at {
      <circle
        class.draft={use.entry.is_draft}
        class.faint={not is_in_focus(history, at, filter)}
        cx="{@axis.middle(use.entry.issue)}%"
        cy={baseline + drop(history, at)}
        r="4.5"
        data-color={color_of(use.entry.setter, desk.setters)}
        data-tip={tip(use)}
      />
    }
  </svg>
}

// The earlier use of a counted repeat is in focus too, even if the filter wouldn't let it through.
fn is_in_focus(history: History, at: Int, filter: Filter) -> Bool {
  filter.admits(history.uses[at])
    or (history.uses.get(at + 1) is some(next) and filter.counts(next))
}

// Uses that share an issue hang one below another, and closer together if there are many.
fn drop(history: History, at: Int) -> Int {
  issue = history.uses[at].entry.issue
  first = history.uses.partition_point(use => use.entry.issue < issue)
  last = history.uses.partition_point(use => use.entry.issue <= issue) - 1
  if at == first { 0 } else { min(10 * (at - first), 13 * (at - first) / (last - first)) }
}

fn arc(axis: Axis, use: Use) -> Text {
  gap = use.gap() else panic("a first use is never too soon")
  (from, to) = (axis.middle(use.entry.issue - gap), axis.middle(use.entry.issue))
  (start, end) = (from.to_fixed(2), to.to_fixed(2))
  if gap == 0 { return "M{start} {baseline + 10}V{baseline - 14}" }
  top = baseline - min(18 + 3 * gap, 32)
  "M{start} {baseline}C{start} {top} {end} {top} {end} {baseline}"
}

fn tip(use: Use) -> Text {
  entry = use.entry
  place = if entry.is_draft { "Draft of issue" } else { "Issue" }
  "{place} {entry.issue}: {entry.answer} by {entry.setter}, {wording.since(use)}"
}

fn describe(history: History) -> Text {
  "Used in issues {history.uses.map(use => "{use.entry.issue}").join(", ")}"
}
