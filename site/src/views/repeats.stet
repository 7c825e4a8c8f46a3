// The dashboard of what the magazine has already printed.
import icons { Icon }
import ../archive { Kind }
import ../dashboard
import ../wording
import ./facets { Facets }
import ./issue_chart { IssueChart }
import ./summary { Summary }
import ./timeline { Timeline }

pub view Repeats() {
  <div class="repeats">
    <Summary/>
    <div class="board">
      <aside aria-label="Charts that filter the timeline"><Facets/></aside>
      <div class="sheet">
        <Toolbar/>
        <IssueChart/>
        <Timeline/>
      </div>
    </div>
  </div>
}

view Toolbar() {
  <div class="toolbar" tabindex="-1">
    <div class="segmented" role="group" aria-label="What to look at">
      for kind in Kind.all {
        <button aria-pressed={kind == dashboard.kind} on.click={dashboard.show(kind)}>
          {kind.label}
        </button>
      }
    </div>
    if not dashboard.is_filtered {
      <p class="scope muted">
        "Each dot is a use, and each red arc a repeat that came too soon. Press any bar to filter."
      </p>
    } else {
      <p class="scope">
        <mark>{wording.filter(dashboard.filter)}</mark>
        <small>" Gaps still count everyone's uses."</small>
      </p>
      <button class="ghost small" on.click={dashboard.clear_filter()}>
        <Icon name={icons.x}/>
        "Clear filters"
      </button>
    }
  </div>
}
