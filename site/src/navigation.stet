// Where in the page the editor is.
import ./archive { Kind }
import ./desk

pub table Screen | label: Str {
  repeats        | "Repeats so far"
  coming         | "Coming issues"
}

pub var screen = Screen.repeats

// What's shown of the coming issue.
pub table Part | label: Str {
  warnings     | "Warnings"
  draft        | "Draft"
}

pub var part = Part.warnings

var chosen_issue = 0

// The next issue stands in until one is chosen, or if another archive doesn't have the chosen one.
pub live coming_issue = if desk.coming_issues.has(@chosen_issue) {
  @chosen_issue
} else {
  desk.archive.last_published + 1
}

// This is the subject whose sheet is open. Its history is looked up, so that it follows the rules.
var opened: (Kind, Text)? = none

pub live opened_history = if @opened is some((kind, subject)) {
  desk.histories(kind).first_where(history => history.subject == subject)
} else {
  none
}

pub fn open(kind: Kind, subject: Text) { @opened = (kind, subject) }

pub fn close() { @opened = none }

task follow_archive {
  restart on desk.archive

  close()
}

pub fn go_to(next: Screen) { @screen = next }

pub fn show(next: Part) { @part = next }

pub fn plan_issue(issue: Int) { (@screen, @chosen_issue) = (:coming, issue) }
