// The sheet that has everything about one answer, clue or picture subject.
import icons { Icon }
import widgets/dialog
import ../blame
import ../desk
import ../filter { Filter }
import ../history { History }
import ../navigation
import ../plan/room { next_free_issue }
import ../spelling
import ../wording
import ./gap_chart { GapChart }
import ./issue_chart { Ticks }
import ./setter { Setter }
import ./subject { Subject, SubjectLink }
import ./track { Track }
import ./uses_table { UsesTable }

pub view Details(history: History) {
  <dialog.Sheet
    side={:right}
    class="details"
    aria-label={history.title()}
    on.close={navigation.close()}
  >
    <div class="body" key={history.subject}>
      <Heading history={history}/>
      if history.kind == :answer { <Forms word={history.subject}/> }
      <section aria-label="Verdict">
        <p class="verdict">{wording.verdict(history)}</p>
        <p class="outlook">{outlook(history, desk.archive.last_published + 1)}</p>
        <div><Track history={history} filter={Filter {}}/> <Ticks/></div>
        <Setters history={history}/>
      </section>
      <GapChart history={history}/>
      <section>
        <h3 class="eyebrow">"Every use"</h3>
        <UsesTable history={history}/>
      </section>
    </div>
  </dialog.Sheet>
}

view Heading(history: History) {
  live is_favorite = desk.favorites.has(history.subject)

  <header>
    <h2 tabindex="-1" autofocus><Subject history={history}/></h2>
    if history.kind == :answer {
      <button
        class="star"
        aria-pressed={@is_favorite}
        on.click={desk.toggle_favorite(history.subject)}
      >
        <Icon name={icons.star}/>
        "Favorite"
      </button>
    }
    <button class="ghost icon" aria-label="Close" on.click={navigation.close()}>
      <Icon name={icons.x}/>
    </button>
  </header>
}

view Forms(word: Str) {
  live meaning = desk.archive.lexicon.meaning_of(word)
  live forms = desk.archive.lexicon.forms_of(word)
  live look_alikes = desk.answers.filter(other => spelling.look_alike(other.subject, word))

  <dl class="forms">
    if not @meaning.is_empty() {
      <div><dt class="eyebrow">"Means"</dt><dd>{@meaning}</dd></div>
    }
    if @forms.size > 1 {
      <div><dt class="eyebrow">"Counted with"</dt><dd lang="sv">{@forms[1..].join(", ")}</dd></div>
    }
    if not @look_alikes.is_empty() {
      <div>
        <dt class="eyebrow">"Counted apart from"</dt>
        <dd class="row">
          for other in @look_alikes key other.subject { <SubjectLink history={other}/> }
        </dd>
      </div>
    }
  </dl>
}

// This is the key to the track's colors, with each setter's share of the repeats.
view Setters(history: History) {
  live repeaters = blame.repeaters(history)

  <ul class="setters">
    for name in desk.setters if history.uses.any(use => use.entry.setter == name) {
      <li>
        <Setter name={name}/> <small>
          " {wording.repeats(@repeaters.count(it => it == name))}"
        </small>
      </li>
    }
  </ul>
}

fn outlook(history: History, next_issue: Int) -> Text {
  drafts = Set.of(history.uses.filter(use => use.entry.is_draft).map(use => "{use.entry.issue}"))
  free = "The first issue that it can be added to is {next_free_issue(history, next_issue)}."
  if drafts.is_empty() { free } else { "It's drafted for {drafts.keys().join(", ")}. {free}" }
}
