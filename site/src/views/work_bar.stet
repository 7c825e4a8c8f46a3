// The bar at the foot of the window, which stays in reach however long the list above it is.
import icons { Icon }
import widgets/toasts
import ../desk

pub view WorkBar() {
  fn undo() {
    desk.undo() catch refusal { toasts.show(refusal.reason, kind: :error) }
  }

  if desk.last_change is some(summary) {
    <section class="work-bar sheet" aria-label="Your changes">
      <p class="last" role="status">"Last change: {summary}"</p>
      <button on.click={undo()}><Icon name={icons.undo_2}/>"Undo"</button>
    </section>
  }
}
