// The dialog for opening an archive of one's own, and for downloading the one that's open.
import icons { Icon }
import uploads
import widgets/dialog
import widgets/toasts
import ../desk

const columns: List<(Text, Text)> = [
  ("issue", "The running number, such as 148"),
  ("setter, puzzle", "Who set it, and in which type of puzzle"),
  ("answer", "As it stands in the grid"),
  ("clue, picture", "Optional: the clue, or the picture's subject"),
  ("draft", "Optional: “yes” in a coming issue"),
  ("form_of, meaning", "Optional: the word to count it as, and what that means"),
  ("let_stand", "Optional: the page keeps the warnings that you let stand here"),
]

pub view ArchiveDialog(on.close) {
  var problem: Text? = none

  action open(files: List<File>) {
    restart if running

    file = files.first() else return
    name = Files.name(file)
    text = await Files.read_text(file) else {
      @problem = "{name} isn't UTF-8 text. Save it as “CSV UTF-8”, so that å, ä and ö stay intact."
      return
    }

    desk.open_file(name, text) catch refusal {
      @problem = "{name} wasn't opened. {refusal.reason}"
      return
    }

    toasts.show("Opened {name}, with {desk.archive.entries.size.with_noun("answer", "answers")}.")
    await on.close()
  }

  fn go_back() {
    desk.close_file()
    on.close()
  }

  <dialog.Dialog class="panel" aria-label="Archive" on.close={on.close()}>
    <h2>"Check your own magazine"</h2>
    <p>
      "Open a CSV file that has a row for each answer, and these columns. It stays in this browser."
    </p>
    <dl>
      for (names, meaning) in columns key names { <dt><code>{names}</code></dt><dd>{meaning}</dd> }
    </dl>
    <uploads.DropZone class="drop" on.files={open(value)}>
      <uploads.FileButton
        class="primary"
        accept=".csv,.tsv,.txt"
        multiple={false}
        on.files={open(value)}
      >
        "Choose a file"
      </uploads.FileButton>
      "or drop it here"
    </uploads.DropZone>
    if @problem is some(message) { <p class="alert danger" role="alert">{message}</p> }
    <footer>
      <button class="ghost" on.click={desk.download()}>
        <Icon name={icons.download}/>
        if desk.is_made_up { "Download the example" } else { "Download" }
      </button>
      if not desk.is_made_up {
        <button class="ghost" on.click={go_back()}>"Back to the made-up archive"</button>
      }
      <button on.click={on.close()}>"Close"</button>
    </footer>
  </dialog.Dialog>
}
