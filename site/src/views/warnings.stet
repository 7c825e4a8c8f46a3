// What comes too soon in a coming issue's draft, and what else should stay out of it.
import ../archive { Kind }
import ../history { History }
import ../navigation
import ../plan { Warning }
import ../wording
import ./checklist { Checklist, Item }
import ./entry { EntryButtons }
import ./setter { Setter }

table title(kind: Kind) -> Str {
  :answer  => "Tired answers"
  :clue    => "Recycled clues"
  :picture => "Returning pictures"
}

pub view Warnings(kind: Kind, histories: List<History>, issue: Int) {
  live warnings = plan.warnings(histories, issue)

  <Checklist title={title(kind)} count={@warnings.size} is_good={@warnings.is_empty()}>
    if @warnings.is_empty() {
      <p>"No {kind.noun} drafted for this issue comes too soon."</p>
    } else {
      <ul class="to-change">
        for at, warning in @warnings key at { <Row warning={warning}/> }
      </ul>
    }
    <KeepOut kind={kind} histories={plan.keep_out(histories, issue)}/>
  </Checklist>
}

view Row(warning: Warning) {
  live entry = warning.use.entry
  live gap = warning.gap()
  live rest = warning.history.rest

  <Item history={warning.history} aside="{@entry.answer} in {@entry.puzzle}">
    <span><Setter name={@entry.setter}/>", {wording.since(warning.use)}"</span>
    <span class="rested">
      <span class="gauge"><i style.width="{100 * @gap / @rest}%"></i></span>
      "rested {@gap} of {@rest}"
    </span>
    <span class="choices"><EntryButtons entry={@entry}/></span>
  </Item>
}

// There can be hundreds of these, so they're only drawn when they're asked for.
view KeepOut(kind: Kind, histories: List<History>) {
  var is_open = false

  if not histories.is_empty() {
    <div class="keep-out">
      <button class="link" aria-expanded={@is_open} on.click={@is_open = not @is_open}>
        "Keep out: {histories.size.with_noun(kind.noun, "{kind.noun}s")} used in nearby issues"
      </button>
      if @is_open {
        <div class="chips" lang="sv">
          for history in histories key history.subject {
            <button class="plain chip" on.click={navigation.open(kind, history.subject)}>
              {history.title()}
            </button>
          }
        </div>
      }
    </div>
  }
}
