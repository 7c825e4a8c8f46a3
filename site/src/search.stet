// Finds subjects by what someone has typed. An a never finds an å or an ä, nor an o an ö.
import ./archive { Kind }
import ./history { History }
import ./lexicon { Lexicon }
import ./spelling { picture_words, spell, spell_phrase, spell_picture }

const most_matches = 8

pub data Match { kind: Kind, subject: Text, title: Text, last_issue: Int, is_exact: Bool }

// An exact match comes first, and then answers before clues and pictures. A word is also found by a
// listed form and by its meaning, and a picture by its emoji alone.
pub fn find(histories: [History], lexicon: Lexicon, typed: Str) -> List<Match> {
  // Nothing is found but by the very letters that were typed, so an a never finds an å or an ä.
  claim every it in result {
    any history in histories {
      history.kind == it.kind
        and history.subject == it.subject
        and is_found_by(typed, history, lexicon)
    }
  }

  // The page says that a word has never been used if no match is exact.
  claim if not spell_phrase(typed).is_empty() {
    result.any(it => it.is_exact) == histories.any(history => is_named_by(typed, history, lexicon))
  }

  claim spell_phrase(typed).is_empty()
    or result.size == min(8, histories.count(history => is_found_by(typed, history, lexicon)))

  (phrase, picture) = (spell_phrase(typed), spell_picture(typed))
  if phrase.is_empty() { return [] }
  word = lexicon.word_of(phrase)
  has_no_words = picture_words(typed) is none

  var matches = List<Match>()
  for at, history in histories {
    invariant matches.any(it => it.is_exact)
      == histories[..at].any(done => is_named_by(typed, done, lexicon))
    invariant matches.size == histories[..at].count(done => is_found_by(typed, done, lexicon))
    invariant every it in matches {
      any done in histories[..at] {
        done.kind == it.kind and done.subject == it.subject and is_found_by(typed, done, lexicon)
      }
    }

    (kind, subject) = (history.kind, history.subject)
    wanted = if kind == :picture { picture } else { phrase }
    is_exact = subject == if kind == :answer { word } else { wanted }
    is_meant = kind == :answer and means(lexicon.meaning_of(subject), wanted)
    is_drawn = has_no_words and is_drawn_with(phrase, history)
    if is_exact or is_meant or is_drawn or subject.contains(wanted) {
      last_issue = history.uses[history.uses.size - 1].entry.issue
      matches.push(Match { kind, subject, title: history.title(), last_issue, is_exact })
    }
  }

  matches.sort_by(it => {
    (
      not it.is_exact,
      Int(it.kind),
      not it.subject.starts_with(if it.kind == :picture { picture } else { phrase }),
      spelling.sort_key(it.subject),
    )
  })

  // An exact match sorts first, so it's never among those that are left out.
  prove if matches.any(it => it.is_exact) { matches[0].is_exact }
  matches.first_items(most_matches).list()
}

// Only whole words of a meaning count, or "ar" would find ÅR by way of "year".
fn means(meaning: Str, wanted: Str) -> Bool {
  spell(meaning) == wanted or meaning.words().list().any(part => spell(part) == wanted)
}

// A picture's subject leaves out its emoji, so they're looked for in what its setters wrote.
fn is_drawn_with(symbols: Str, history: History) -> Bool {
  history.kind == :picture and history.uses.any(use => spell(use.entry.picture).contains(symbols))
}

spec fn spelled_as(kind: Kind, typed: Str) -> Text {
  if kind == :picture { spell_picture(typed) } else { spell_phrase(typed) }
}

spec fn is_named_by(typed: Str, history: History, lexicon: Lexicon) -> Bool {
  spelled = spelled_as(history.kind, typed)
  if history.kind == :answer and lexicon.words.has(spelled) {
    lexicon.words.get(spelled) == history.subject
  } else {
    spelled == history.subject
  }
}

spec fn is_found_by(typed: Str, history: History, lexicon: Lexicon) -> Bool {
  spelled = spelled_as(history.kind, typed)
  is_named_by(typed, history, lexicon)
    or history.subject.contains(spelled)
    or (history.kind == :answer and means(lexicon.meaning_of(history.subject), spelled))
    or (picture_words(typed) is none and is_drawn_with(spelled, history))
}
