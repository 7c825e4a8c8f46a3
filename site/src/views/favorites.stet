// The starred words that are ready for a coming issue, and those that aren't yet.
import ../desk
import ../history { History }
import ../plan
import ../wording
import ./checklist { Checklist, Item }

pub view Favorites(issue: Int) {
  live rested = plan.rested_favorites(desk.answers, desk.favorites, issue)
  live resting = plan.resting_favorites(desk.answers, desk.favorites, issue)

  <Checklist title="Rested favorites" count={@rested.size} is_good={true}>
    if not @rested.is_empty() {
      <ul class="ready">
        for word in @rested key word.subject { <Favorite word={word} note={away(word, issue)}/> }
      </ul>
    } else if @resting.is_empty() {
      <p>"You have no favorites yet. Look up a word and star it, and it'll be listed here."</p>
    } else {
      <p>"None of your favorites has rested long enough."</p>
    }
    if not @resting.is_empty() {
      <h3 class="eyebrow">"Not ready"</h3>
      <ul class="resting">
        for word in @resting key word.subject {
          <Favorite word={word} note={obstacle(word, issue)}/>
        }
      </ul>
    }
  </Checklist>
}

view Favorite(word: History, note: Str) {
  <Item history={word} aside={desk.archive.lexicon.meaning_of(word.subject)}>{note}</Item>
}

fn away(word: History, issue: Int) -> Text {
  last = plan.last_use_before(word, issue) else return "Not used before"
  "Rested {wording.issues(issue - last.entry.issue)} since {last.entry.issue}, and needs {word.rest}"
}

fn obstacle(word: History, issue: Int) -> Text {
  if plan.is_in_issue(word, issue) { return "Already in this draft" }
  nearest =
    word.uses.min_by(use => (use.entry.issue - issue).abs()) else panic("a history has uses")
  verb = if nearest.entry.is_draft { "Drafted for" } else { "Used in" }
  "{verb} {nearest.entry.issue}, so it's free from {plan.next_free_issue(word, issue)}"
}
