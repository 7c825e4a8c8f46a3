// The dialog for pasting a puzzle into a coming issue.
import widgets/combobox
import widgets/dialog
import ../desk
import ../spelling { spell }
import ../work

pub view PasteDialog(issue: Int, on.close) {
  var setter = ""
  var puzzle = ""
  var text = ""
  var problem: Text? = none

  fn add() {
    work.change(:paste(issue, @setter, @puzzle, @text)) catch refusal {
      @problem = "Nothing was added. {refusal.reason}"
      return
    }

    on.close()
  }

  // Unlike a plain Dialog, this doesn't close at a stray tap outside it, which would lose the text.
  <dialog.AlertDialog role="dialog" class="panel" aria-label="Paste a puzzle" on.close={on.close()}>
    <h2>"Paste a puzzle into issue {issue}"</h2>
    <form on.submit={add()}>
      <div class="names">
        <NameField label="Setter" names={desk.setters} name={edit @setter}/>
        <NameField label="Puzzle type" names={desk.puzzles} name={edit @puzzle}/>
      </div>
      <label>
        "Entries"
        <textarea
          aria-label="Entries"
          lang="sv"
          wrap="off"
          placeholder="EMÅN;Liten flod\nÄLG;;Älg"
          value={edit @text}
        ></textarea>
        <small>
          "One on each line: the answer, then any clue and picture, with tabs or semicolons between."
        </small>
      </label>
      if @problem is some(message) { <p class="alert danger" role="alert">{message}</p> }
      <footer>
        <button type="button" on.click={on.close()}>"Cancel"</button>
        <button class="primary">"Add to the draft"</button>
      </footer>
    </form>
  </dialog.AlertDialog>
}

view NameField(label: Str, names: List<Text>, edit name: Text) {
  <label>
    {label}
    <combobox.Combobox
      aria-label={label}
      placeholder="Choose or type"
      text={@name}
      options={names.filter(it => spell(it).contains(spell(@name)))}
      on.input={@name = value}
      on.pick={@name = value}
    >
      view row(option) { {option} }
    </combobox.Combobox>
  </label>
}
