// Finds subjects by what someone has typed. An a never finds an å or an ä, nor an o an ö.
import ./archive { Kind }
import ./history { History }
import ./lexicon { Lexicon }
import ./spelling { spell }

const most_matches = 8

pub data Match { kind: Kind, subject: Text, title: Text, last_issue: Int, is_exact: Bool }

// An exact match comes first, and then answers before clues and pictures. A word is also found by a
// listed form, and by its meaning.
pub fn find(histories: [History], lexicon: Lexicon, typed: Str) -> List<Match> {
  wanted = spell(typed)
  if wanted.is_empty() { return [] }
  word = lexicon.word_of(wanted)

  var matches = List<Match>()
  for history in histories {
    (kind, subject) = (history.kind, history.subject)
    is_exact = subject == if kind == :answer { word } else { wanted }
    is_meant = kind == :answer and means(lexicon.meaning_of(subject), wanted)
    if is_exact or is_meant or subject.contains(wanted) {
      last_issue = history.uses[history.uses.size - 1].entry.issue
      matches.push(Match { kind, subject, title: history.title(), last_issue, is_exact })
    }
  }

  matches.sort_by(it => {
    (
      not it.is_exact,
      Int(it.kind),
      not it.subject.starts_with(wanted),
      spelling.sort_key(it.subject),
    )
  })

  matches.first_items(most_matches).list()
}

// Only whole words of a meaning count, or "ar" would find ÅR by way of "year".
fn means(meaning: Str, wanted: Str) -> Bool {
  spell(meaning) == wanted or meaning.words().list().any(part => spell(part) == wanted)
}
