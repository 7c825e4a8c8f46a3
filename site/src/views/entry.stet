// The buttons for changing or removing a drafted entry, and the dialog that changes it.
import icons { Icon }
import widgets/dialog
import widgets/toasts
import ../archive { Entry }
import ../drafting { Change }
import ../paste { Texts }
import ../work

var editing: Entry? = none

pub fn change_or_explain(change: Change) {
  work.change(change) catch refusal { toasts.show(refusal.reason, kind: :error) }
}

// A button that makes its change at once. That brings the next row's button under the pointer, so
// the second half of a double click is ignored.
pub view ChangeButton(change: Change, children: view(), ...button) {
  <button on.click={if event.click_count < 2 { change_or_explain(change) }} ...>
    children()
  </button>
}

pub view EntryButtons(entry: Entry) {
  <span class="entry-buttons">
    <button
      class="ghost small icon"
      aria-label="Change {entry.setter}'s {entry.answer}"
      on.click={@editing = entry}
    >
      <Icon name={icons.pencil}/>
    </button>
    <ChangeButton
      class="ghost small icon"
      aria-label="Remove {entry.setter}'s {entry.answer}"
      change={:remove(entry)}
    >
      <Icon name={icons.trash_2}/>
    </ChangeButton>
  </span>
}

pub view EntryDialog() {
  if @editing is some(entry) { <Editor entry={entry} key={entry.row}/> }
}

view Editor(entry: Entry) {
  var typed = Texts { answer: entry.answer, clue: entry.clue, picture: entry.picture }
  var problem: Text? = none

  fn save() {
    work.change(:rewrite(entry, @typed)) catch refusal {
      @problem = refusal.reason
      return
    }

    @editing = none
  }

  <dialog.Dialog class="panel" aria-label="Change an entry" on.close={@editing = none}>
    <h2>"Change an entry"</h2>
    <p>"{entry.setter} · {entry.puzzle} · issue {entry.issue}"</p>
    <form on.submit={save()}>
      <label>"Answer" <input lang="sv" autocomplete="off" value={edit @typed.answer}/></label>
      <label>"Clue" <input lang="sv" autocomplete="off" value={edit @typed.clue}/></label>
      <label>"Picture" <input lang="sv" autocomplete="off" value={edit @typed.picture}/></label>
      if @problem is some(message) { <p class="alert danger" role="alert">{message}</p> }
      <footer>
        <button type="button" on.click={@editing = none}>"Cancel"</button>
        <button class="primary">"Save"</button>
      </footer>
    </form>
  </dialog.Dialog>
}
