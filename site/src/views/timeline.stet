// A line for each subject that came back too soon.
import ../dashboard
import ../desk
import ../filter { Line }
import ./setter { Culprit }
import ./subject { SubjectLink }
import ./track { Track }

const lines_at_a_time = 15

pub view Timeline() {
  <section class="timeline" aria-label="Timeline of repeats">
    if dashboard.lines.is_empty() {
      <p class="nothing">"No {dashboard.kind.noun} came back too soon here."</p>
    } else {
      <Lines key={dashboard.kind}/>
    }
    <Legend/>
  </section>
}

view Lines() {
  var shown = lines_at_a_time
  live left = dashboard.lines.size - @shown

  <ol tabindex="-1">
    for line in dashboard.lines.first_items(@shown) key line.history.subject { <Row line={line}/> }
  </ol>
  if @left > 0 {
    <button class="more ghost" on.click={@shown += lines_at_a_time}>
      "Show {min(@left, lines_at_a_time)} more of {dashboard.lines.size}"
    </button>
  }
}

view Row(line: Line) {
  live history = line.history

  <li class="along-issues">
    <div class="name">
      <SubjectLink history={@history}/>
      if @history.kind == :answer {
        <small>{desk.archive.lexicon.meaning_of(@history.subject)}</small>
      }
    </div>
    <Track history={@history} filter={dashboard.filter}/>
    <div class="count"><b>"{line.repeats}×"</b> <Culprit history={@history}/></div>
  </li>
}

view Legend() {
  <p class="legend">
    <span><i class="dot"></i>"A use, in its setter's color"</span>
    <span><i class="bow"></i>"Too soon"</span>
    <span><i class="bow faint"></i>"Too soon, but filtered out or not printed yet"</span>
    <span><i class="dot draft"></i>"In a draft"</span>
  </p>
}
