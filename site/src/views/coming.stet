// The screen for planning a coming issue.
import icons { Icon }
import widgets/tabs
import ../desk
import ../navigation { Part }
import ../plan/filler { filler_entries }
import ../plan/too_soon { Check }
import ./draft { Draft }
import ./entry { EntryDialog }
import ./favorites { Favorites }
import ./notes { Notes }
import ./paste_dialog { PasteDialog }
import ./printing { Printing }
import ./warnings { Warnings }

pub view Coming() {
  live issue = navigation.coming_issue
  live check = desk.check(@issue)

  <tabs.Tabs
    id="issues"
    class="covers"
    aria-label="Coming issue"
    items={desk.coming_issues}
    selected={@issue}
    on.select={navigation.plan_issue(value)}
  >
    view label(number) { <Cover issue={number}/> }
  </tabs.Tabs>
  <tabs.Panel id="issues">
    <div class="work">
      <tabs.Tabs
        id="parts"
        class="parts"
        aria-label="Part of the issue"
        items={Part.all}
        selected={navigation.part}
        on.select={navigation.show(value)}
      >
        view label(part) { {part.label} }
      </tabs.Tabs>
      <Actions issue={@issue} key={@issue}/>
    </div>
    <tabs.Panel id="parts">
      match navigation.part {
        :warnings => <Lists issue={@issue} check={@check}/>
        :draft => <Draft issue={@issue} check={@check}/>
      }
    </tabs.Panel>
  </tabs.Panel>
  <EntryDialog/>
}

view Lists(issue: Int, check: Check) {
  live filler = filler_entries(desk.archive, issue, desk.rules.filler_up_to)
  live has_filler = @filler > 0

  if @has_filler and desk.rules.filler_up_to is some(letters) {
    <p class="filler muted">
      "{@filler.with_noun("filler entry", "filler entries")}, of up to {letters} letters, "
      if @filler == 1 { "isn't checked." } else { "aren't checked." }
    </p>
  }
  <Notes issue={issue} warnings={check.open}/>
  <div class="lists">
    <div class="pile">
      <Warnings kind={:answer} issue={issue} check={check} has_filler={@has_filler}/>
    </div>
    <div class="pile">
      <Warnings kind={:clue} issue={issue} check={check} has_filler={@has_filler}/>
      <Warnings kind={:picture} issue={issue} check={check} has_filler={@has_filler}/>
    </div>
    <div class="pile"><Favorites issue={issue}/></div>
  </div>
}

view Actions(issue: Int) {
  var is_pasting = false

  <div class="actions">
    <button class="primary" on.click={@is_pasting = true}>
      <Icon name={icons.clipboard_paste}/>
      "Paste a puzzle"
    </button>
    if desk.archive.next_to_print() == issue { <Printing issue={issue}/> }
  </div>
  if @is_pasting {
    <PasteDialog issue={issue} on.close={@is_pasting = false}/>
  }
}

view Cover(issue: Int) {
  live drafted = desk.archive.entries.count(entry => entry.issue == issue)
  live to_fix = desk.to_change(issue)

  <div class="cover">
    <div class="number">"Issue {issue}"</div>
    if @drafted == 0 {
      <div class="muted">"No draft yet"</div>
    } else {
      <div class="muted">
        "{@drafted.with_noun("answer", "answers")} drafted · "
        <b class.clear={@to_fix == 0}>"{@to_fix} to change"</b>
      </div>
    }
  </div>
}
