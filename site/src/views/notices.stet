// What the editor has to know about their file before trusting its figures.
import unicode
import ../archive { Jump, longest_step }
import ../desk
import ../own_file { Notice }
import ../sheet { Column }
import ../spare
import ../wording

pub view Notices() {
  <div class="notices" tabindex="-1">
    if desk.saved_file_problem is some(message) {
      <div class="unreadable alert warning" role="alert">
        <p>{message}</p>
        <button class="small" on.click={desk.close_file()}>"Forget this file"</button>
      </div>
    }
    if desk.unsaved_file_problem is some(message) {
      <div class="unsaved alert danger" role="alert"><p>{message}</p></div>
    }
    if spare.is_copy_missing {
      <div class="no-spare alert danger" role="alert">
        <p>
          "Your work isn't saved safely on this device, and a crash could lose it. Download the archive to keep it."
        </p>
      </div>
    }
    if desk.jumps.first() is some(first) {
      <Doubt notice={:jumps} topic="issue numbers" text={about_jumps(first, desk.jumps.size)}/>
    }
    if not desk.ignored_columns.is_empty() {
      <Doubt notice={:ignored_columns} topic="columns" text={about_columns(desk.ignored_columns)}/>
    }
  </div>
}

view Doubt(notice: Notice, topic: Str, text: Str) {
  if not desk.notices_put_away.has(notice) {
    <div class="{notice.name} alert warning" role="alert">
      <p>{text}</p>
      <button
        class="small"
        aria-label="Put away the notice about {topic}"
        on.click={desk.put_away(notice)}
      >
        "Put away"
      </button>
    </div>
  }
}

fn about_jumps(first: Jump, count: Int) -> Text {
  "The issue numbers jump from {first.before} to {first.after}, "
    + "which is counted as {wording.issues(first.after - first.before)}. "
    + "This file has {count.with_noun("jump", "jumps")} of more than {longest_step} issues, "
    + "so repeats may be missed. Use running numbers, which don't start over each year."
}

fn about_columns(ignored: [Column]) -> Text {
  names = ignored.map(it => {
    heading = unicode.trim(it.heading)
    if heading.is_empty() { "column {it.number}" } else { "“{heading}”" }
  })

  subject = if ignored.size == 1 { "This column is" } else { "These columns are" }
  "{subject} ignored, so the figures may be wrong: {names.join(", ")}. "
    + "The headings that are read are {sheet.known_headings.join(", ")}."
}
