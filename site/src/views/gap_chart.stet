// A subject's gaps stand on a line, and those of its peers hang below it.
import ../comparison
import ../desk
import ../history { History }
import ../length_band { band_of, longest_band }
import ../wording
import ./gap_table { GapTable }

pub view GapChart(history: History) {
  live gaps = comparison.compare(history, desk.histories(history.kind))
  live peers = if history.kind == :answer {
    "Other words of {wording.band_phrase(band_of(history.subject))}"
  } else {
    "Other {history.kind.noun}s"
  }

  <section aria-label="Gaps">
    <h3 class="eyebrow">"Issues between uses"</h3>
    <p class="rule">{rule(history, @peers, desk.rules.answer_percent)}</p>
    <figure>
      <Bars counts={@gaps.own} rest={history.rest} label={history.title()} class="own"/>
      <div class="scale" aria-hidden="true">
        for gap in 0..@gaps.own.size {
          <span class.soon={gap < history.rest} class.usual={history.usual == gap}>
            {scale_label(gap, @gaps.own.size - 1, history.usual == gap)}
          </span>
        }
      </div>
      <Bars counts={@gaps.peers} rest={history.rest} label={@peers} class="peers"/>
    </figure>
    <GapTable gaps={@gaps} own_label={history.title()} peers_label={@peers}/>
  </section>
}

view Bars(counts: List<Int>, rest: Int, label: Str, ...div) {
  live tallest = max(1, counts.max() else 0)

  <div
    role="img"
    aria-label="{label}: {counts[..rest].sum()} of {counts.sum()} gaps are under {rest} issues"
    ...
  >
    for gap, count in counts key gap {
      <span class.soon={gap < rest} data-tip={tip(gap, count, gap == counts.size - 1)}>
        <i style.height="{100 * count / @tallest}%"></i>
      </span>
    }
    <small>"{label} · {counts.sum().with_noun("gap", "gaps")}"</small>
  </div>
}

fn rule(history: History, peers: Str, percent: Int) -> Text {
  rest = wording.issues(history.rest)
  if history.kind != :answer {
    return "By the house rules, a {history.kind.noun} rests for {rest}."
  }

  band = band_of(history.subject)
  length: Text = if band == longest_band { wording.band_phrase(band) } else { "its length" }
  usual = history.usual
    else return "No other word of {length} has come back, so it only has to rest for {rest}."
  share = if (usual * percent).ceil_div(100) < history.rest {
    "the least that any word does"
  } else {
    "{percent}% of that, rounded up"
  }

  "{peers} usually come back after {wording.issues(usual)}. This one has to rest for {history.rest}, which is {share}."
}

fn scale_label(gap: Int, last: Int, is_usual: Bool) -> Text {
  if gap == last { return "{gap}+" }
  step = 2 * last.ceil_div(30)
  if is_usual or (gap % step == 0 and gap + step <= last) { "{gap}" } else { "" }
}

fn tip(gap: Int, count: Int, is_last: Bool) -> Text {
  "{count.with_noun("gap", "gaps")} of {wording.gap_column(gap, is_last)}"
}
