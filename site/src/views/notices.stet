// What the editor has to know about their file before trusting its figures.
import ../archive { Jump, longest_step }
import ../desk
import ../wording

pub view Notices() {
  if desk.saved_file_problem is some(message) {
    <div class="unreadable alert warning" role="alert">
      <p>{message}</p>
      <button class="small" on.click={desk.close_file()}>"Forget this file"</button>
    </div>
  }
  if desk.jumps.first() is some(first) {
    <div class="jumps alert warning" role="alert">
      <p>{about_jumps(first, desk.jumps.size)}</p>
    </div>
  }
}

fn about_jumps(first: Jump, count: Int) -> Text {
  "The issue numbers jump from {first.before} to {first.after}, "
    + "which is counted as {wording.issues(first.after - first.before)}. "
    + "This file has {count.with_noun("jump", "jumps")} of more than {longest_step} issues, "
    + "so repeats may be missed. Use running numbers, which don't start over each year."
}
