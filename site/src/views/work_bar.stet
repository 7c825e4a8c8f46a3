// The bar at the foot of the window, which stays in reach however long the list above it is.
import icons { Icon }
import widgets/toasts
import ../desk

pub view WorkBar() {
  live has_news = desk.last_change is not none
    or desk.has_changes_to_download
    or (desk.is_unsaved and desk.is_worked_on)

  fn undo() {
    desk.undo() catch refusal { toasts.show(refusal.reason, kind: :error) }
  }

  if @has_news {
    <section class="work-bar sheet" aria-label="Your changes">
      <div class="state" role="status">
        if desk.is_unsaved { <p class="danger">"Not saved on this device"</p> }
        if desk.has_changes_to_download { <p>"Changes not downloaded"</p> }
        if desk.last_change is some(summary) { <p class="last muted">"Last change: {summary}"</p> }
      </div>
      if desk.has_changes_to_download {
        <button class="ghost" aria-label="Download my changes" on.click={desk.download()}>
          <Icon name={icons.download}/>
          <span class="wide-only">"Download"</span>
        </button>
      }
      if desk.last_change is not none {
        <button on.click={undo()}><Icon name={icons.undo_2}/>"Undo"</button>
      }
    </section>
  }
}
