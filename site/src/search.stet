// Finds subjects by what someone has typed. An a never finds an å or an ä, nor an o an ö.
import ./archive { Kind }
import ./history { History }
import ./lexicon { Lexicon }
import ./spelling { spell, spell_phrase }

const most_matches = 8

pub data Match { kind: Kind, subject: Text, title: Text, last_issue: Int, is_exact: Bool }

// An exact match comes first, and then answers before clues and pictures. A word is also found by a
// listed form, and by its meaning.
pub fn find(histories: [History], lexicon: Lexicon, typed: Str) -> List<Match> {
  // Nothing is found but by the very letters that were typed, so an a never finds an å or an ä.
  claim every it in result {
    any history in histories {
      history.kind == it.kind
        and history.subject == it.subject
        and is_found_by(spell_phrase(typed), history, lexicon)
    }
  }

  // The page says that a word has never been used if no match is exact.
  claim if not spell_phrase(typed).is_empty() {
    result.any(it => it.is_exact)
      == histories.any(history => is_named_by(spell_phrase(typed), history, lexicon))
  }

  claim spell_phrase(typed).is_empty()
    or result.size
      == min(8, histories.count(history => is_found_by(spell_phrase(typed), history, lexicon)))

  wanted = spell_phrase(typed)
  if wanted.is_empty() { return [] }
  word = lexicon.word_of(wanted)

  var matches = List<Match>()
  for at, history in histories {
    invariant matches.any(it => it.is_exact)
      == histories[..at].any(done => is_named_by(wanted, done, lexicon))
    invariant matches.size == histories[..at].count(done => is_found_by(wanted, done, lexicon))

    (kind, subject) = (history.kind, history.subject)
    is_exact = subject == if kind == :answer { word } else { wanted }
    is_meant = kind == :answer and means(lexicon.meaning_of(subject), wanted)
    if is_exact or is_meant or subject.contains(wanted) {
      last_issue = history.uses[history.uses.size - 1].entry.issue
      matches.push(Match { kind, subject, title: history.title(), last_issue, is_exact })
    }
  }

  matches.sort_by(it => {
    (
      not it.is_exact,
      Int(it.kind),
      not it.subject.starts_with(wanted),
      spelling.sort_key(it.subject),
    )
  })

  // An exact match sorts first, so it's never among those that are left out.
  prove if matches.any(it => it.is_exact) { matches[0].is_exact }
  matches.first_items(most_matches).list()
}

// Only whole words of a meaning count, or "ar" would find ÅR by way of "year".
fn means(meaning: Str, wanted: Str) -> Bool {
  spell(meaning) == wanted or meaning.words().list().any(part => spell(part) == wanted)
}

spec fn is_named_by(spelled: Str, history: History, lexicon: Lexicon) -> Bool {
  if history.kind == :answer and lexicon.words.has(spelled) {
    lexicon.words.get(spelled) == history.subject
  } else {
    spelled == history.subject
  }
}

spec fn is_found_by(spelled: Str, history: History, lexicon: Lexicon) -> Bool {
  is_named_by(spelled, history, lexicon)
    or history.subject.contains(spelled)
    or (history.kind == :answer and means(lexicon.meaning_of(history.subject), spelled))
}
