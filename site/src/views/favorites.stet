// The starred words that are ready for a coming issue, those that aren't yet, and those that
// the archive doesn't have.
import ../desk
import ../history { History }
import ../plan/favorites { absent_favorites, rested_favorites, resting_favorites }
import ../plan/room { is_in_issue, last_use_before, next_free_issue, uses_in_the_way }
import ../wording
import ./checklist { Checklist, Item, ShortItem }
import ./subject { Squares }

pub view Favorites(issue: Int) {
  live rested = rested_favorites(desk.answers, desk.favorites, issue)
  live resting = resting_favorites(desk.answers, desk.favorites, issue)
  live absent = absent_favorites(desk.answers, desk.favorites)

  <Checklist title="Rested favorites" count={@rested.size} is_good={true}>
    if not @rested.is_empty() {
      <ul class="ready">
        for word in @rested key word.subject { <Favorite word={word} note={away(word, issue)}/> }
      </ul>
    } else if desk.favorites.is_empty() {
      <p>"You have no favorites yet. Look up a word and star it, and it'll be listed here."</p>
    } else if not @resting.is_empty() {
      <p>"None of your favorites has rested long enough."</p>
    }
    if not @resting.is_empty() {
      <h3 class="eyebrow">"Not ready"</h3>
      <ul class="resting">
        for word in @resting key word.subject {
          <Favorite word={word} note={obstacle(word, issue)}/>
        }
      </ul>
    }
    if not @absent.is_empty() {
      <h3 class="eyebrow">"Not in this archive"</h3>
      <ul>
        for word in @absent { <AbsentFavorite word={word}/> }
      </ul>
    }
  </Checklist>
}

// This word has no sheet, which is where a star is usually taken back.
view AbsentFavorite(word: Text) {
  <ShortItem>
    <Squares word={word}/>
    <button
      class="ghost small"
      aria-label="Remove star from {word}"
      on.click={desk.toggle_favorite(word)}
    >
      "Remove star"
    </button>
  </ShortItem>
}

view Favorite(word: History, note: Str) {
  <Item history={word} aside={desk.archive.lexicon.meaning_of(word.subject)}>{note}</Item>
}

fn away(word: History, issue: Int) -> Text {
  last = last_use_before(word, issue) else return "Not used before"
  "Rested {wording.issues(issue - last.entry.issue)} since {last.entry.issue}, and needs {word.rest}"
}

fn obstacle(word: History, issue: Int) -> Text {
  if is_in_issue(word, issue) { return "Already in this draft" }
  entries = uses_in_the_way(word, issue).map(use => use.entry)
  drafts = Set.of(entries.filter(it => it.is_draft).map(it => "{it.issue}")).keys().join(", ")
  reason = match entries.last_where(it => not it.is_draft) {
    none => "Drafted for {drafts}"
    some(printed) if drafts.is_empty() => "Used in {printed.issue}"
    some(printed) => "Used in {printed.issue} and drafted for {drafts}"
  }

  "{reason}, so it's free from {next_free_issue(word, issue)}"
}
