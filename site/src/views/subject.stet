import ../history { History }
import ../navigation

// A subject that opens its sheet.
pub view SubjectLink(history: History) {
  <button
    class="plain subject"
    aria-label="About {history.title()}"
    on.click={navigation.open(history.kind, history.subject)}
  >
    <Subject history={history}/>
  </button>
}

// An answer is drawn in crossword squares, and a clue or a picture as it was written.
pub view Subject(history: History) {
  if history.kind == :answer {
    <Squares word={history.subject}/>
  } else {
    <span class="phrase" class.clue={history.kind == :clue} lang="sv">{history.title()}</span>
  }
}

// A screen reader gets the whole word, and not one letter at a time.
pub view Squares(word: Str) {
  <span class="squares" lang="sv">
    <span class="sr-only">{word}</span>
    for at, letter in word.chars.list() key at {
      <span class="square" aria-hidden="true" data-letter="{letter}"></span>
    }
  </span>
}
