// The bar at the foot of the window, which stays in reach however long the list above it is.
import icons { Icon }
import widgets/toasts
import ../desk

pub view WorkBar() {
  fn undo() {
    desk.undo() catch refusal { toasts.show(refusal.reason, kind: :error) }
  }

  if desk.last_change is not none or desk.is_unsaved and desk.is_worked_on {
    <section class="work-bar sheet" aria-label="Your changes">
      <div class="state" role="status">
        if desk.is_unsaved { <p class="danger">"Not saved on this device"</p> }
        if desk.last_change is some(summary) { <p class="last muted">"Last change: {summary}"</p> }
      </div>
      if desk.last_change is not none {
        <button on.click={undo()}><Icon name={icons.undo_2}/>"Undo"</button>
      }
    </section>
  }
}
