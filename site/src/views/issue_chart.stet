// The chart of repeats in each issue, which is also the timeline's axis.
import ../dashboard { IssueSlider }
import ../desk
import ../filter { Filter }
import ../history { History }
import ../navigation
import ../plan/too_soon { warnings }
import ../tally { Bar }
import ../wording

pub view IssueChart() {
  live axis = desk.axis
  live bars = dashboard.charts.issues
  live drafted =
    desk.coming_issues.map(issue => too_soon_in(issue, dashboard.histories, dashboard.filter))
  live tallest = (@bars.values().map(bar => bar.repeats()) + @drafted + [1]).max() else 1

  <section class="issue-chart along-issues" aria-label="Issue">
    <header>
      <h3 class="eyebrow">"Issue"</h3>
      <p>"Repeats in each issue. Press a bar, or drag the handles."</p>
    </header>
    <div>
      <div class="bars">
        for issue in @axis.first..=@axis.last_published {
          <Column issue={issue} bar={@bars.get(issue) else Bar {}} tallest={@tallest}/>
        }
        for at, issue in desk.coming_issues key issue {
          <ComingColumn issue={issue} count={@drafted[at]} tallest={@tallest}/>
        }
      </div>
      <Ticks/>
      <div class="slider" style.width="{@axis.left(@axis.last_published + 1)}%"><IssueSlider/></div>
    </div>
    <p class="ahead">
      "Striped bars are drafts."
      <button class="link" on.click={navigation.plan_issue(@axis.last_published + 1)}>
        "Plan issue {@axis.last_published + 1}"
      </button>
    </p>
  </section>
}

pub view Ticks() {
  <div class="ticks" aria-hidden="true">
    for tick in desk.axis.ticks() { <span style.left="{desk.axis.middle(tick)}%">{tick}</span> }
  </div>
}

view Column(issue: Int, bar: Bar, tallest: Int) {
  live span = dashboard.filter.issues
  live is_chosen = @span is some(it) and it.first <= issue <= it.last

  <button
    class="plain column"
    class.outside={@span is not none and not @is_chosen}
    aria-label="Issue {issue}: {wording.repeats(bar.repeats())}"
    aria-pressed={@is_chosen}
    data-tip="Issue {issue}: {wording.bar(bar)}"
    on.click={dashboard.toggle_issue(issue)}
  >
    <i class="colleague" style.height="{100.0 * F64(bar.after_colleague) / F64(tallest)}%"></i>
    <i style.height="{100.0 * F64(bar.after_own) / F64(tallest)}%"></i>
  </button>
}

view ComingColumn(issue: Int, count: Int, tallest: Int) {
  live label = "Plan issue {issue}: {count} too soon in its draft"

  <button
    class="plain column coming"
    aria-label={@label}
    data-tip={@label}
    on.click={navigation.plan_issue(issue)}
  >
    <i style.height="{100.0 * F64(count) / F64(tallest)}%"></i>
  </button>
}

// This counts filler too, since that's a repeat once it's printed.
fn too_soon_in(issue: Int, histories: [History], filter: Filter) -> Int {
  any_issue = Filter { ..filter, issues: none }
  warnings(histories, issue, none).count(warning => any_issue.admits(warning.use))
}
