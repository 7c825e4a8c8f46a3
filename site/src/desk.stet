// What the editor has open: an archive and the house rules, and all that's measured from them.
import browser
import json { Json }
import page
import storage
import widgets/toasts
import ./archive { Kind }
import ./axis { Axis }
import ./drafting { Change, Refused }
import ./filter { length_band }
import ./history { History }
import ./old_files
import ./own_file { Notice, OwnFile }
import ./patch { Patch }
import ./plan { Warning }
import ./rest { HouseRules }
import ./sample/magazine
import ./sample/spreadsheet
import ./sheet { Contents }
import ./slots
import ./spelling
import ./stars

data Favorites { words: List<Text> = [] }
Favorites is Json

// A file is only saved if it can be read, but a later version may be stricter.
type Saved = nothing | readable(Contents) | unreadable(reason: Text)

// A slot keeps a value that it couldn't save. `stored_file` is never set, so it has just what's on
// the device, whichever tab put it there.
live own_file = storage.slot(slots.archive, OwnFile {}, shows_notice: false)
live stored_file = storage.slot(slots.archive, OwnFile {})

data Work { text: Text, saved: Saved }

// What this tab last changed the text to. That has been read already, to see that it can be.
var latest: Work? = none

// A change that took the text from the version `before` to the version `after`.
data Step { summary: Text, back: Patch, before: Text, after: Text }

var steps = List<Step>()

// A step can only be undone from the version that it made, so Undo stops at another tab's work.
live last_step: Step? = if @steps.last() is some(it) and it.after == @own_file.value.version {
  it
} else {
  none
}

pub live last_change: Text? = @last_step?.summary

// The text has a value of its own, so that putting a notice away doesn't read the file again.
live own_text = @own_file.value.text
live text_to_read = old_files.text_of(@own_file.value)

live saved: Saved = if @latest is some(it) and it.text == @own_text {
  it.saved
} else {
  read_saved(@text_to_read)
}

// Whether this tab has changed the archive, and not opened it or had it from another tab.
pub live is_worked_on = @latest is some(it) and it.text == @own_text

pub live is_made_up = @saved is not :readable(_) or @own_file.value.is_made_up
pub live name: Text = if @is_made_up { magazine.name } else { @own_file.value.name }
live contents = if @saved is :readable(own) { own } else { spreadsheet.contents() }
pub live archive = @contents.archive
pub live stands = @contents.stands

pub live has_changes_to_download = @own_file.value.has_changes_to_download()

// A saved text that this tab's work is built on, or that it has downloaded for another tab.
var held_text: Text? = none

// After a failed save, the stored archive is no longer the open one, and may have changes of its
// own.
live has_other_changes = @stored_file.value.has_changes_to_download()
  and @stored_file.value.text != @own_text
  and @held_text != @stored_file.value.text

// Names the archives whose changes would be lost by opening a file or going back.
pub live at_stake: List<Text> = [
  if @has_changes_to_download { some(@name) } else { none },
  if @has_other_changes { some("the saved copy of {@stored_file.value.name}") } else { none },
].filter_map(it => it)

// Whether this is the made-up archive as everyone first sees it.
pub live is_example = @saved is not :readable(_) and not @has_changes_to_download

pub live saved_file_problem: Text? = if @saved is :unreadable(reason) {
  "{@own_file.value.name} can't be read, so this is the made-up archive. {reason}"
} else {
  none
}

pub live is_unsaved = @own_file.has_failed
  and if @is_made_up {
    @is_worked_on and @own_text != @stored_file.value.text
  } else {
    @name != @stored_file.value.name or @own_text != @stored_file.value.text
  }

// This reads the stored file, so it's kept apart from what each change alters.
live stored_archive = describe(@stored_file.value)

pub live unsaved_file_problem: Text? = if not @is_unsaved {
  none
} else if @is_worked_on {
  "Your latest work on {@name} isn't saved on this device, so download it to keep it. "
    + "A reload brings back {@stored_archive}, as it was last saved."
} else {
  "{@name} isn't saved on this device. A reload brings back {@stored_archive}."
}

pub live ignored_columns = @contents.ignored_columns()
pub live jumps = @archive.jumps()
pub live notices_put_away = @own_file.value.put_away

pub live axis = Axis.of(@archive)
pub live coming_issues = @archive.coming_issues()
pub live setters = spelling.sorted_names(@archive.entries.map(entry => entry.setter))
pub live puzzles = spelling.sorted_names(@archive.entries.map(entry => entry.puzzle))
pub live lengths = Set.of(@answers.map(word => length_band(word.uses[0]))).keys().sorted()

live saved_rules = storage.slot(slots.rules, HouseRules {})
pub live rules = @saved_rules.value

pub live answers = history.measure(@archive, :answer, @rules)
pub live clues = history.measure(@archive, :clue, @rules)
pub live pictures = history.measure(@archive, :picture, @rules)

// The made-up editor's favorites don't follow anyone into their own archive.
live made_up_stars = storage.slot(slots.made_up_stars, Favorites { words: magazine.favorites })
live own_stars = storage.slot(slots.own_stars, Favorites {})
live saved_stars = if @is_made_up { @made_up_stars.value } else { @own_stars.value }
pub live favorites = stars.favorites(@saved_stars.words, @archive.lexicon)

pub fn histories(kind: Kind) -> List<History> {
  match kind {
    :answer => @answers
    :clue => @clues
    :picture => @pictures
  }
}

// Returns an issue's warnings of all three kinds.
pub fn warnings(issue: Int) -> List<Warning> {
  up_to = @rules.filler_up_to
  plan.warnings(@answers, issue, up_to)
    + plan.warnings(@clues, issue, up_to)
    + plan.warnings(@pictures, issue, up_to)
}

// Returns those that don't stand.
pub fn open_warnings(issue: Int) -> List<Warning> {
  warnings(issue).filter(it => not it.is_standing(@stands))
}

pub fn to_change(issue: Int) -> Int { plan.entries_warned(open_warnings(issue)) }

pub fn set_rules(chosen: HouseRules) { @saved_rules.set(chosen) }

pub fn toggle_favorite(word: Text) {
  lexicon = @archive.lexicon
  if @is_made_up {
    @made_up_stars.change(it => stars.toggle(edit it.words, word, lexicon))
  } else {
    @own_stars.change(it => stars.toggle(edit it.words, word, lexicon))
  }
}

// A tab that was frozen may not have heard of another's latest save.
pub fn catch_up() {
  @own_file.read_again()
  @stored_file.read_again()
}

// Fails, and leaves the open archive alone, if the text can't be read.
pub fn open_file(file_name: Str, text: Str) {
  _ = sheet.parse(text)
  (@latest, @steps, @held_text) = (none, [], none)
  @own_file.set(OwnFile { name: file_name, text })
  report_failed_save()
}

pub fn close_file() {
  (@latest, @steps, @held_text) = (none, [], none)
  @own_file.set(OwnFile {})
  report_failed_save()
}

// Fails, and leaves everything as it was, if the change is refused.
pub fn change(chosen: Change) {
  if @saved is :unreadable(_) {
    fail Refused { reason: "It would replace {@own_file.value.name}. Forget that file first." }
  }

  revised = drafting.revise(@contents, chosen)
  if revised.grid == @contents.grid { return }
  text = revised.grid.write()
  step = Step {
    summary: chosen.summary(),
    back: patch.between(text, @text_to_read),
    before: @own_file.value.version,
    after: page.uuid(),
  }

  save_work(Work { text, saved: :readable(revised) }, step.after)
  @steps.push(step)
}

pub fn undo() {
  step = copy (@last_step else return)
  text = step.back.apply(@own_text)
  save_work(Work { text, saved: read_saved(text) }, step.before)
  _ = @steps.pop()
}

fn save_work(take work: Work, version: Text) {
  (seen, text, was_made_up) = (@own_text, work.text, @is_made_up)
  if not @is_unsaved { @held_text = seen }
  is_current = @own_file.change(it => {
    if it.text != seen { return false }
    (it.text, it.version, it.keeps_apostrophes) = (text, version, true)
    if was_made_up { (it.name, it.is_made_up) = (magazine.name, true) }
    true
  })

  if not is_current {
    fail Refused { reason: "Another tab has just changed the archive. Look again, and try again." }
  }

  @latest = work
}

pub fn download() {
  Files.download(File([@contents.grid.download()], download_name(@is_made_up, @name)))
  if not @has_changes_to_download { return }
  version = @own_file.value.version
  @own_file.change(it => if it.version == version { it.downloaded = version })
}

// Downloads each archive that's at stake, or else the open one.
pub fn download_at_stake() {
  if @has_changes_to_download or not @has_other_changes { download() }
  if not @has_other_changes { return }
  other = copy @stored_file.value
  text = match read_saved(old_files.text_of(other)) {
    :nothing => spreadsheet.contents().grid.download()
    :readable(it) => it.grid.download()
    :unreadable(_) => other.text
  }

  Files.download(File([text], download_name(other.is_made_up, other.name)))
  @held_text = other.text
}

fn download_name(is_made_up: Bool, name: Str) -> Text {
  if is_made_up { "archive.csv" } else { name }
}

pub fn put_away(notice: Notice) {
  // Another tab may have saved a file whose notices haven't been seen.
  seen = @own_text
  @own_file.change(it => if it.text == seen { it.put_away.push(notice) })
  report_failed_save()
}

// A file that isn't saved has a notice of its own.
fn report_failed_save() {
  if @own_file.has_failed and not @is_unsaved and @own_file.value != @stored_file.value {
    toasts.show("Your changes couldn't be saved on this device.", kind: :error)
  }
}

// An old text's apostrophes change none of its issues, so this spares the time that
// `old_files.text_of` takes to rewrite it.
fn describe(file: OwnFile) -> Text {
  if file.is_made_up { return "the made-up archive" }
  :readable(it) = read_saved(file.text) else return "the made-up archive"
  "{file.name}, with issues {it.archive.first_issue}–{it.archive.last_published}"
}

fn read_saved(text: Str) -> Saved {
  if text.is_empty() { return :nothing }
  :readable(sheet.read_contents(text) catch refusal { return :unreadable(refusal.reason) })
}
