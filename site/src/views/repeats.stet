// The dashboard of what the magazine has already printed.
import ../archive { Kind }
import ../dashboard
import ./summary { Summary }
import ./timeline { Timeline }

pub view Repeats() {
  <div class="repeats">
    <div class="segmented" role="group" aria-label="What to look at">
      for kind in Kind.all {
        <button aria-pressed={kind == dashboard.kind} on.click={dashboard.show(kind)}>
          {kind.label}
        </button>
      }
    </div>
    <Summary/>
    <Timeline/>
  </div>
}
