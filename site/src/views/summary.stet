// The top of the dashboard, which names the worst repeat and says who is behind them all.
import ../dashboard
import ../tally
import ../wording
import ./subject { SubjectLink }

pub view Summary() {
  <section class="summary" aria-label="Summary">
    <Headline/>
    <Shares/>
  </section>
}

view Headline() {
  <div class="headline">
    <p class="eyebrow">
      "Most reused {dashboard.kind.noun}"
      if dashboard.is_filtered { " · {wording.filter(dashboard.filter)}" }
    </p>
    if dashboard.lines.first() is some(worst) {
      <h2>
        <SubjectLink history={worst.history}/>
        <span>" came back too soon " <em>{wording.times(worst.repeats)}</em></span>
      </h2>
      <p class="verdict">
        if dashboard.is_filtered { <span class="muted">"Without the filters: "</span> }
        {wording.verdict(worst.history)}
      </p>
    } else {
      <h2>"Nothing came back too soon"</h2>
    }
  </div>
}

view Shares() {
  live shares = tally.shares(dashboard.lines)

  <div class="shares">
    <p class="eyebrow">"Who is behind {wording.repeats(@shares.total())}"</p>
    <div class="meter" aria-hidden="true">
      <span data-blame="team" style.flex-grow={@shares.team}></span>
      <span data-blame="one-setter" style.flex-grow={@shares.one_setter}></span>
      <span data-blame="one-off" style.flex-grow={@shares.one_off}></span>
    </div>
    <dl>
      <div data-blame="team"><dt>"The team's habits"</dt><dd>{@shares.team.with_commas()}</dd></div>
      <div data-blame="one-setter">
        <dt>"One setter's habits"</dt><dd>{@shares.one_setter.with_commas()}</dd>
      </div>
      <div data-blame="one-off"><dt>"One-offs"</dt><dd>{@shares.one_off.with_commas()}</dd></div>
    </dl>
  </div>
}
