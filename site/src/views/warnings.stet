// What comes too soon in a coming issue's draft, and what else should stay out of it.
import ../archive { Kind }
import ../desk
import ../history { History }
import ../navigation
import ../plan/room { keep_out }
import ../plan/too_soon { Check, Warning }
import ../wording
import ./checklist { Checklist, Item }
import ./entry { ChangeButton, EntryButtons }
import ./setter { Setter }

table title(kind: Kind) -> Str {
  :answer  => "Tired answers"
  :clue    => "Recycled clues"
  :picture => "Returning pictures"
}

pub view Warnings(kind: Kind, issue: Int, check: Check, has_filler: Bool) {
  live open = check.open.filter(it => it.history.kind == kind)
  live standing = check.standing.filter(it => it.history.kind == kind)
  live kept_out = keep_out(desk.histories(kind), issue, desk.rules.filler_up_to)

  <Checklist title={title(kind)} count={@open.size} is_good={@open.is_empty()}>
    if @open.is_empty() {
      no = if has_filler { "Filler aside, no" } else { "No" }
      other = if @standing.is_empty() { "" } else { "other " }
      <p>"{no} {other}{kind.noun} drafted for this issue comes too soon."</p>
    } else {
      <ul class="to-change" class.long={@open.size > 50}>
        for at, warning in @open key at { <Row warning={warning} is_standing={false}/> }
      </ul>
    }
    if not @standing.is_empty() {
      <h3 class="eyebrow">"Let stand"</h3>
      <ul class="standing">
        for at, warning in @standing key at { <Row warning={warning} is_standing={true}/> }
      </ul>
    }
    <KeepOut kind={kind} histories={@kept_out}/>
  </Checklist>
}

view Row(warning: Warning, is_standing: Bool) {
  live entry = warning.use.entry
  live gap = warning.gap()
  live rest = warning.history.rest
  live kind = warning.history.kind
  live verb = if is_standing { "Take back" } else { "Let stand" }

  <Item history={warning.history} aside="{@entry.answer} in {@entry.puzzle}">
    <span><Setter name={@entry.setter}/>", {wording.since(warning.use)}"</span>
    <span class="rested">
      <span class="gauge"><i style.width="{100 * @gap / @rest}%"></i></span>
      "rested {@gap} of {@rest}"
    </span>
    <span class="choices">
      <ChangeButton
        class="small"
        aria-label="{@verb}: the {@kind.noun} of {@entry.setter}'s {@entry.answer}"
        change={
          if is_standing { :take_back(@entry, @kind) } else { :let_stand(@entry, @kind, @gap) }
        }
      >
        {@verb}
      </ChangeButton>
      <EntryButtons entry={@entry}/>
    </span>
  </Item>
}

// There can be hundreds of these, so they're only drawn when they're asked for.
view KeepOut(kind: Kind, histories: List<History>) {
  var is_open = false

  if not histories.is_empty() {
    <div class="keep-out">
      <button class="link" aria-expanded={@is_open} on.click={@is_open = not @is_open}>
        "Keep out: {histories.size.with_noun(kind.noun, "{kind.noun}s")} used in nearby issues"
      </button>
      if @is_open {
        <div class="chips" lang="sv">
          for history in histories key history.subject {
            <button class="plain chip" on.click={navigation.open(kind, history.subject)}>
              {history.title()}
            </button>
          }
        </div>
      }
    </div>
  }
}
