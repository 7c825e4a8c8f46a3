// Buttons that copy each setter's part of a coming issue's warnings, to paste into a message.
import icons { Icon }
import widgets/toasts
import ../desk
import ../plan/too_soon { Warning }
import ../wording
import ./setter { Setter }

pub view Notes(issue: Int, warnings: List<Warning>) {
  live setters = desk.setters.filter(name => warnings.any(it => it.use.entry.setter == name))

  if not @setters.is_empty() {
    <div class="notes">
      <span class="muted">"Copy a note for"</span>
      for name in @setters {
        <button
          class="small"
          aria-label="Copy a note for {name}"
          on.click={copy_note(name, note(name, issue, warnings))}
        >
          <Setter name={name}/>
          <Icon name={icons.clipboard}/>
        </button>
      }
    </div>
  }
}

action copy_note(setter: Text, text: Text) {
  queue if running

  if await Clipboard.write(text) {
    toasts.show("The note for {setter} is copied.")
  } else {
    toasts.show("This browser wouldn't copy the note.", kind: :error)
  }
}

fn note(setter: Str, issue: Int, warnings: [Warning]) -> Text {
  lines = warnings.filter(it => it.use.entry.setter == setter).map(it => line(it))
  "{setter}, could you change these in issue {issue}?\n{lines.join("\n")}"
}

fn line(warning: Warning) -> Text {
  (history, entry) = (warning.history, warning.use.entry)
  what = match history.kind {
    :answer => "the answer {entry.answer}"
    :clue => "the clue “{entry.clue}” for {entry.answer}"
    :picture => "the picture “{entry.picture}” for {entry.answer}"
  }

  previous = warning.use.previous else panic("a first use is never too soon")
  where_else = if previous.issue == entry.issue {
    "this issue too"
  } else {
    "issue {previous.issue}"
  }

  "- {entry.puzzle}: {what}. It's in {where_else}, and has to rest for {wording.issues(history.rest)}."
}
