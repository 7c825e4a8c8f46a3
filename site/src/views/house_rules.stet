// The dialog where the editor says how soon is too soon, and what's filler.
import widgets/dialog
import ../desk
import ../history { History }
import ../length_band { longest_band }
import ../rest { FillerLength, FixedRest, HouseRules, Percent }
import ../wording

pub view HouseRulesDialog(on.close) {
  live rules = desk.rules

  <dialog.Dialog class="panel" aria-label="House rules" on.close={on.close()}>
    <h2>"How soon is too soon?"</h2>
    <p>
      "A gap is counted in whole issues, from the last use by anyone in any puzzle. "
      "The same issue and the next one are always too soon."
    </p>
    <Rule
      title="An answer rests for {@rules.answer_percent}% of the usual gap"
      histories={desk.answers}
    >
      <input
        type="range"
        aria-label="Answer rest"
        min="10"
        max="100"
        step="5"
        value={@rules.answer_percent}
        on.input={set_answer_percent(value)}
      />
      <small>
        "The usual gap is the median for the other words of its length, so a short word may return sooner than a long one. Words of {wording.band_phrase(longest_band)} count as one length."
      </small>
    </Rule>
    <Rule title="A clue rests for {wording.issues(@rules.clue_rest)}" histories={desk.clues}>
      <input
        type="range"
        aria-label="Clue rest"
        min="2"
        max="36"
        value={@rules.clue_rest}
        on.input={set_clue_rest(value)}
      />
    </Rule>
    <Rule
      title="A picture rests for {wording.issues(@rules.picture_rest)}"
      histories={desk.pictures}
    >
      <input
        type="range"
        aria-label="Picture rest"
        min="2"
        max="36"
        value={@rules.picture_rest}
        on.input={set_picture_rest(value)}
      />
    </Rule>
    <div class="setting">
      <label>
        <b>"Answers that count as filler"</b>
        <select value={@rules.filler_up_to} on.change={set_filler_up_to(value)}>
          <option value="">"None"</option>
          for letters in 2..=4 { <option value="{letters}">"Up to {letters} letters"</option> }
        </select>
      </label>
      <small>
        "Filler gets no warnings in a coming issue. It's still a repeat if it's printed too soon."
      </small>
    </div>
    <footer>
      <button class="ghost" on.click={desk.set_rules(HouseRules {})}>"Restore the defaults"</button>
      <button class="primary" on.click={on.close()}>"Done"</button>
    </footer>
  </dialog.Dialog>
}

view Rule(title: Str, histories: List<History>, children: view()) {
  live repeats = histories.sum(history => history.uses.count(use => use.is_repeat()))

  <div class="setting">
    <p><b>{title}</b> <output>{wording.repeats(@repeats)}</output></p>
    children()
  </div>
}

fn set_answer_percent(answer_percent: Percent) {
  desk.set_rules(HouseRules { ..desk.rules, answer_percent })
}

fn set_clue_rest(clue_rest: FixedRest) { desk.set_rules(HouseRules { ..desk.rules, clue_rest }) }

fn set_picture_rest(picture_rest: FixedRest) {
  desk.set_rules(HouseRules { ..desk.rules, picture_rest })
}

fn set_filler_up_to(filler_up_to: FillerLength?) {
  desk.set_rules(HouseRules { ..desk.rules, filler_up_to })
}
