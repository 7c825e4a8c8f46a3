// The field for looking up any answer, clue or picture subject.
import widgets/combobox
import ../desk
import ../navigation
import ../search { Match }
import ../spelling { spell }

type Option = known(Match) | unused(spelled: Text)

pub view Lookup() {
  var typed = ""
  live everything = desk.answers + desk.clues + desk.pictures
  live matches = search.find(@everything, desk.archive.lexicon, @typed)

  // Without this line, a list of near misses could be taken to mean that the word has been used.
  live unused: List<Option> = if spell(@typed).is_empty() or @matches.any(it => it.is_exact) {
    []
  } else {
    [:unused(spell(@typed))]
  }

  fn pick(option: Option) {
    :known(found) = option else return
    navigation.open(found.kind, found.subject)
    @typed = ""
  }

  <combobox.Combobox
    class="lookup"
    aria-label="Look up"
    placeholder="Look up a word, clue or picture"
    mode={:auto_highlight}
    text={@typed}
    options={@matches.map(it => Option.known(it)) + @unused}
    disabled={@unused}
    on.input={@typed = value}
    on.pick={pick(value)}
  >
    view row(option) {
      match option {
        :known(it) => <div class="option">
          <div lang="sv">{it.title}</div><small>"{it.kind.noun}, last in {it.last_issue}"</small>
        </div>
        :unused(spelled) => <div class="option">
          "{spelled} has never been {if @matches.is_empty() { "used" } else { "an answer" }}"
        </div>
      }
    }
  </combobox.Combobox>
}
