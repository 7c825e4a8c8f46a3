// The bar at the foot of the window, which stays in reach however long the list above it is.
import icons { Icon }
import widgets/toasts
import ../current
import ../downloads
import ../safety
import ../work

pub view WorkBar() {
  live has_news = work.last_change is not none
    or current.has_changes_to_download
    or (safety.is_unsaved and current.is_worked_on)

  fn undo() {
    work.undo() catch refusal { toasts.show(refusal.reason, kind: :error) }
  }

  if @has_news {
    <section class="work-bar sheet" aria-label="Your changes">
      <div class="state" role="status">
        if safety.is_unsaved { <p class="danger">"Not saved on this device"</p> }
        if current.has_changes_to_download { <p>"Changes not downloaded"</p> }
        if work.last_change is some(summary) { <p class="last muted">"Last change: {summary}"</p> }
      </div>
      if current.has_changes_to_download {
        <button
          class="ghost"
          aria-label="Download my changes"
          on.click={downloads.download_open_file()}
        >
          <Icon name={icons.download}/>
          <span class="wide-only">"Download"</span>
        </button>
      }
      if work.last_change is not none {
        <button on.click={undo()}><Icon name={icons.undo_2}/>"Undo"</button>
      }
    </section>
  }
}
