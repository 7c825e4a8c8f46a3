// What the editor has to know about their file before trusting its figures.
import unicode
import ../archive { Jump, longest_step }
import ../current
import ../desk
import ../own_file { Notice, OwnFile }
import ../safety
import ../sheet { Column }
import ../spare
import ../wording
import ../work

pub view Notices() {
  live jumps = desk.archive.jumps()
  live ignored_columns = current.contents.ignored_columns()

  <div class="notices" tabindex="-1">
    if current.why_unreadable is some(reason) {
      <div class="unreadable alert warning" role="alert">
        <p>"{current.file.name} can't be read, so this is the made-up archive. {reason}"</p>
        <button class="small" on.click={work.close_file()}>"Forget this file"</button>
      </div>
    }
    if safety.is_unsaved { <Unsaved/> }
    if spare.is_copy_missing {
      <div class="no-spare alert danger" role="alert">
        <p>
          "Your work isn't saved safely on this device, and a crash could lose it. Download the archive to keep it."
        </p>
      </div>
    }
    if @jumps.first() is some(first) {
      <Doubt notice={:jumps} topic="issue numbers" text={about_jumps(first, @jumps.size)}/>
    }
    if not @ignored_columns.is_empty() {
      <Doubt notice={:ignored_columns} topic="columns" text={about_columns(@ignored_columns)}/>
    }
  </div>
}

view Unsaved() {
  // This reads the stored file, so it's kept apart from what each change alters.
  live older = describe(safety.stored)

  <div class="unsaved alert danger" role="alert">
    <p>
      if current.is_worked_on {
        "Your latest work on {current.name} isn't saved on this device, so download it to keep it. "
        "A reload brings back {@older}, as it was last saved."
      } else {
        "{current.name} isn't saved on this device. A reload brings back {@older}."
      }
    </p>
  </div>
}

fn describe(file: OwnFile) -> Text {
  if file.is_made_up { return "the made-up archive" }

  // An old text's apostrophes change none of its issues, so this spares the time that
  // `old_files.text_of` takes to rewrite it.
  :readable(it) = current.read(file.text) else return "the made-up archive"
  "{file.name}, with issues {it.archive.first_issue}–{it.archive.last_published}"
}

view Doubt(notice: Notice, topic: Str, text: Str) {
  if not current.file.put_away.has(notice) {
    <div class="{notice.name} alert warning" role="alert">
      <p>{text}</p>
      <button
        class="small"
        aria-label="Put away the notice about {topic}"
        on.click={work.put_away(notice)}
      >
        "Put away"
      </button>
    </div>
  }
}

fn about_jumps(first: Jump, count: Int) -> Text {
  "The issue numbers jump from {first.before} to {first.after}, "
    + "which is counted as {wording.issues(first.after - first.before)}. "
    + "This file has {count.with_noun("jump", "jumps")} of more than {longest_step} issues, "
    + "so repeats may be missed. Use running numbers, which don't start over each year."
}

fn about_columns(ignored: [Column]) -> Text {
  names = ignored.map(it => {
    heading = unicode.trim(it.heading)
    if heading.is_empty() { "column {it.number}" } else { "“{heading}”" }
  })

  subject = if ignored.size == 1 { "This column is" } else { "These columns are" }
  "{subject} ignored, so the figures may be wrong: {names.join(", ")}. "
    + "The headings that are read are {sheet.known_headings.join(", ")}."
}
