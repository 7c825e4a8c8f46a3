// The dialog for opening an archive of one's own, and for downloading the one that's open.
import icons { Icon }
import uploads
import widgets/dialog
import widgets/toasts
import ../current
import ../desk
import ../downloads
import ../safety
import ../sheet { Unreadable }
import ../work

const columns: List<(Text, Text)> = [
  ("issue", "The running number, such as 148"),
  ("setter, puzzle", "Who set it, and in which type of puzzle"),
  ("answer", "As it stands in the grid"),
  ("clue, picture", "Optional: the clue, or the picture's subject"),
  ("draft", "Optional: “yes” in a coming issue"),
  ("form_of, meaning", "Optional: the word to count it as, and what that means"),
  ("let_stand", "Optional: the page keeps the warnings that you let stand here"),
]

// The archive that's to take the open one's place.
type Next = file(name: Text, text: Text) | made_up

// Names the archives whose changes would be lost by opening a file or going back.
live at_stake: List<Text> = [
  if current.has_changes_to_download { some(current.name) } else { none },
  if safety.has_other_changes { some("the saved copy of {safety.stored.name}") } else { none },
].filter_map(it => it)

pub view ArchiveDialog(on.close) {
  var problem: Text? = none
  var asked_about: Next? = none

  action open(files: List<File>) {
    restart if running

    file = files.first() else return
    name = Files.name(file)
    text = await Files.read_text(file) else {
      @problem = "{name} isn't UTF-8 text. Save it as “CSV UTF-8”, so that å, ä and ö stay intact."
      return
    }

    await leave_for(:file(name, text))
  }

  // `agreed` has the archives whose changes may be dropped. A file that can't be opened drops
  // nothing, so it's refused without the question.
  fn leave_for(next: Next, take agreed: List<Text> = []) {
    safety.catch_up()
    if @at_stake.all(it => agreed.has(it)) {
      await switch_to(next)
      return
    }

    if next is :file(name, text) {
      _ = sheet.parse(text) catch refusal { return refuse(name, refusal) }
    }

    (@asked_about, @problem) = (next, none)
  }

  fn switch_to(next: Next) {
    @asked_about = none
    match next {
      :made_up => work.close_file()
      :file(name, text) => {
        work.open_file(name, text) catch refusal { return refuse(name, refusal) }
        toasts.show(
          "Opened {name}, with {desk.archive.entries.size.with_noun("answer", "answers")}."
        )
      }
    }

    await on.close()
  }

  fn refuse(name: Str, refusal: Unreadable) { @problem = "{name} wasn't opened. {refusal.reason}" }

  <dialog.Dialog class="panel" aria-label="Archive" on.close={on.close()}>
    <h2>"Check your own magazine"</h2>
    <p>
      "Open a CSV file that has a row for each answer, and these columns. It stays in this browser."
    </p>
    <dl>
      for (names, meaning) in columns key names { <dt><code>{names}</code></dt><dd>{meaning}</dd> }
    </dl>
    <uploads.DropZone class="drop" on.files={open(value)}>
      <uploads.FileButton
        class="primary"
        accept=".csv,.tsv,.txt"
        multiple={false}
        on.files={open(value)}
      >
        "Choose a file"
      </uploads.FileButton>
      "or drop it here"
    </uploads.DropZone>
    if @problem is some(message) { <p class="alert danger" role="alert">{message}</p> }
    <footer>
      <button class="ghost" on.click={downloads.download_open_file()}>
        <Icon name={icons.download}/>
        if current.is_example { "Download the example" } else { "Download" }
      </button>
      if not current.is_example {
        <button class="ghost" on.click={await leave_for(:made_up)}>
          "Back to the made-up archive"
        </button>
      }
      <button on.click={on.close()}>"Close"</button>
    </footer>
  </dialog.Dialog>
  if @asked_about is some(next) {
    <Question
      next={next}
      on.accept={await leave_for(next, agreed: @at_stake)}
      on.cancel={@asked_about = none}
    />
  }
}

// It stays open after a download, so that nothing is dropped before the editor has seen the file
// arrive.
view Question(next: Next, on.accept, on.cancel) {
  live drops_changes = not @at_stake.is_empty()
  live step: Text = if next is :file(name, _) {
    "open {name}"
  } else if current.is_made_up {
    "reset it"
  } else {
    "go back to the made-up archive"
  }

  <dialog.AlertDialog class="panel question" aria-label="Drop your changes?" on.close={on.cancel()}>
    if @drops_changes {
      <h2>"Drop your changes?"</h2>
      <p>
        "You haven't downloaded your changes to {@at_stake.join(", or to ")}. They'll be lost if you {@step}."
      </p>
    } else {
      <h2>"Your changes are downloaded"</h2>
      <p>"Check that the file has arrived before you {@step}."</p>
    }
    <footer>
      <button on.click={on.cancel()}>"Cancel"</button>
      <button class.primary={@drops_changes} on.click={downloads.download_at_stake()}>
        <Icon name={icons.download}/>"Download first"
      </button>
      <button class={if @drops_changes { "danger" } else { "primary" }} on.click={on.accept()}>
        if @drops_changes { "Drop my changes" } else { "Go on" }
      </button>
    </footer>
  </dialog.AlertDialog>
}
