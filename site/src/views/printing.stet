// The button that marks an issue printed, and its question.
import icons { Icon }
import widgets/dialog
import ../desk
import ./entry { change_or_explain }

pub view Printing(issue: Int) {
  var is_asking = false

  fn mark_printed() {
    @is_asking = false
    change_or_explain(:print(issue))
  }

  <button on.click={@is_asking = true}><Icon name={icons.printer}/>"Mark printed"</button>
  if @is_asking {
    <dialog.AlertDialog class="panel" aria-label="Mark printed" on.close={@is_asking = false}>
      <h2>"Mark issue {issue} printed?"</h2>
      <p>
        "{desk.to_change(issue).with_noun("entry is", "entries are")} still to change. "
        "Once it's printed, whatever comes too soon counts as a repeat, even if you let it stand, "
        "and its entries can't be changed."
      </p>
      <footer>
        <button on.click={@is_asking = false}>"Cancel"</button>
        <button class="primary" on.click={mark_printed()}>"Mark issue {issue} printed"</button>
      </footer>
    </dialog.AlertDialog>
  }
}
