// The charts of setter, word length and puzzle type. Pressing a bar filters by it.
import ../dashboard
import ../desk
import ../tally { Bar }
import ../wording
import ./setter { color_of }

pub view Facets() {
  live charts = dashboard.charts
  live filter = dashboard.filter

  <div class="charts">
    <Chart title="Setter" has_choice={not @filter.setters.is_empty()}>
      for setter in desk.setters {
        <BarButton
          label={setter}
          bar={@charts.setters.get(setter) else Bar {}}
          among={@charts.setters.values()}
          aria-pressed={@filter.setters.has(setter)}
          data-color={color_of(setter, desk.setters)}
          on.click={dashboard.toggle_setter(setter)}
        />
      }
    </Chart>
    <Chart title="Word length" has_choice={not @filter.bands.is_empty()}>
      for band in desk.bands {
        <BarButton
          label={wording.band_label(band)}
          bar={@charts.bands.get(band) else Bar {}}
          among={@charts.bands.values()}
          aria-pressed={@filter.bands.has(band)}
          on.click={dashboard.toggle_band(band)}
        />
      }
    </Chart>
    <Chart title="Puzzle type" has_choice={not @filter.puzzles.is_empty()}>
      for puzzle in desk.puzzles {
        <BarButton
          label={puzzle}
          bar={@charts.puzzles.get(puzzle) else Bar {}}
          among={@charts.puzzles.values()}
          aria-pressed={@filter.puzzles.has(puzzle)}
          on.click={dashboard.toggle_puzzle(puzzle)}
        />
      }
    </Chart>
  </div>
  <p class="key">
    <span><i class="own"></i>"After their own use"</span>
    <span><i class="colleague"></i>"After a colleague's"</span>
  </p>
}

view Chart(title: Str, has_choice: Bool, children: view()) {
  <section class="chart" class.has-choice={has_choice} aria-label={title}>
    <header>
      <h3 class="eyebrow">{title}</h3>
      <small>"Repeats · % of uses"</small>
    </header>
    children()
  </section>
}

view BarButton(label: Str, bar: Bar, among: [Bar], ...button) {
  live longest = F64(max(1, among.map(it => it.repeats()).max() else 0))

  <button class="plain bar" data-tip={wording.bar(bar)} ...>
    <span class="label">{label}</span>
    <span class="fill">
      <i class="own" style.width="{100.0 * F64(bar.after_own) / @longest}%"></i>
      <i class="colleague" style.width="{100.0 * F64(bar.after_colleague) / @longest}%"></i>
    </span>
    <b>{bar.repeats()}</b>
    <small>"{bar.percent()}%"</small>
  </button>
}
