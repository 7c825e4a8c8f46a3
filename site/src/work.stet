// What the editor does to the open archive: switching to another, changing it and undoing that.
import page
import widgets/toasts
import ./current { Revision }
import ./drafting { Change, Refused }
import ./own_file { Notice, OwnFile }
import ./patch { Patch }
import ./safety
import ./sheet

// A change that took the text from the version `before` to the version `after`.
data Step { summary: Text, back: Patch, before: Text, after: Text }

var steps = List<Step>()

// A step can only be undone from the version that it made, so Undo stops at another tab's work.
live last_step: Step? = if @steps.last() is some(it) and it.after == current.file.version {
  it
} else {
  none
}

pub live last_change: Text? = @last_step?.summary

// Fails, and leaves the open archive alone, if the text can't be read.
pub fn open_file(name: Str, text: Str) {
  _ = sheet.parse(text)
  switch_to(OwnFile { name, text })
}

pub fn close_file() { switch_to(OwnFile {}) }

fn switch_to(next: OwnFile) {
  @steps = []
  safety.cover_nothing()
  current.replace_with(next)
  report_unsaved_step()
}

// Fails, and leaves everything as it was, if the change is refused.
pub fn change(chosen: Change) {
  if current.why_unreadable is not none {
    fail Refused { reason: "It would replace {current.file.name}. Forget that file first." }
  }

  revised = drafting.revise(current.contents, chosen)
  if revised.grid == current.contents.grid { return }
  text = revised.grid.write()
  step = Step {
    summary: chosen.summary(),
    back: patch.between(text, current.text_to_read),
    before: current.file.version,
    after: page.uuid(),
  }

  save(Revision { text, outcome: :readable(revised) }, step.after)
  @steps.push(step)
}

pub fn undo() {
  step = copy (@last_step else return)
  text = step.back.apply(current.file.text)
  save(Revision { text, outcome: current.read(text) }, step.before)
  _ = @steps.pop()
}

fn save(take revision: Revision, version: Text) {
  safety.cover_open_file()
  current.revise(revision, version)
}

pub fn put_away(notice: Notice) {
  current.put_away(notice)
  report_unsaved_step()
}

// A file or a change that isn't saved has a notice that stays, and so needs no toast.
fn report_unsaved_step() {
  if safety.is_step_unsaved {
    toasts.show("Your changes couldn't be saved on this device.", kind: :error)
  }
}
