// Everything that the magazine has printed, and what's drafted for its coming issues.
import ./lexicon { Lexicon }
import ./spelling { differ_by_a_vowel, spell, spell_phrase, spell_picture }

// The charts have a column for each issue, so one archive can't span more than this.
pub const max_issues = 600

// This many coming issues can be planned, even if they have no drafts yet.
const issues_ahead = 4

// Neighboring issues that are further apart than this may not have running numbers.
pub const longest_step = 12

// An issue's running number. It doesn't start over each year, so a difference is a count of issues.
pub type Issue = Int where 1 <= it <= 1_000_000

// One answer in one puzzle. It has a written clue, a picture or both, and the other is empty.
// `row` counts from the first below the file's headings, and tells two entries apart that are
// alike.
pub data Entry {
  issue: Issue,
  setter: Text,
  puzzle: Text,
  answer: Text,
  clue: Text = "",
  picture: Text = "",
  is_draft: Bool = false,
  row: Size = 0,
}

// The things that can be reused.
pub table Kind | label: Str | noun: Str {
  answer       | "Answers"  | "answer"
  clue         | "Clues"    | "clue"
  picture      | "Pictures" | "picture"
}

pub fn Entry.text(self, kind: Kind) -> Str {
  match kind {
    :answer => @answer
    :clue => @clue
    :picture => @picture
  }
}

pub type Archive {
  pub readonly entries: List<Entry>,
  pub readonly lexicon: Lexicon,
  pub readonly first_issue: Issue,
  pub readonly last_published: Issue,
}
  claim @entries.is_sorted_by(entry => entry.issue)
  claim every entry in @entries { entry.is_draft == (entry.issue > @last_published) }
  claim @entries.any(entry => entry.issue == @last_published)
  claim not @entries.is_empty() and @entries[0].issue == @first_issue
  claim every entry in @entries { entry.issue - @first_issue < max_issues }

pub type Problem = nothing_published | early_draft(draft: Int, published: Int) | too_long

// The entries may come in any order. Those of one issue keep theirs, as the order of its pages.
pub fn Archive.new(entries: [Entry], take lexicon: Lexicon) -> Archive {
  claim if succeeds {
    is_permutation(result.entries, entries) and result.lexicon == old lexicon
  }

  // The order within an issue decides whose use is the repeat.
  claim if succeeds {
    keeps_ties(result.entries, entries, (a, b) => a.issue < b.issue)
  }

  // No archive is refused without a reason.
  claim succeeds == can_be_archived(entries)

  sorted = entries.sorted_by(entry => entry.issue)
  latest = sorted.last_where(entry => not entry.is_draft) else fail Problem.nothing_published
  last_published = latest.issue
  if sorted.first_where(entry => entry.is_draft and entry.issue <= last_published) is some(draft) {
    fail Problem.early_draft(draft.issue, last_published)
  }

  first_issue = sorted[0].issue
  if sorted[sorted.size - 1].issue - first_issue >= max_issues { fail Problem.too_long }
  Archive { entries: sorted, lexicon, first_issue, last_published }
}

// Something is published, every draft comes after all that is, and the issues fit the charts.
spec fn can_be_archived(entries: [Entry]) -> Bool {
  entries.any(entry => not entry.is_draft) and every one in entries {
    every other in entries {
      other.issue - one.issue < 600
        and if other.is_draft and not one.is_draft { one.issue < other.issue }
    }
  }
}

// The last issue that can be planned.
pub fn Archive.last_issue(self) -> Int {
  max(@last_published + issues_ahead, @entries.last()?.issue else 0)
}

pub fn Archive.coming_issues(self) -> List<Int> {
  claim result.size >= 4 and every at, issue in result { issue == @last_published + 1 + at }

  // A draft's warnings are only shown if its issue can be chosen.
  claim every entry in @entries { result.has(entry.issue) == entry.is_draft }

  issues = List.filled_by(@last_issue() - @last_published, ahead => @last_published + 1 + ahead)
  prove every entry in @entries {
    if entry.is_draft { issues.get(entry.issue - @last_published - 1) == entry.issue }
  }

  issues
}

// The earliest issue that has a draft, which is the only one that can be marked printed.
pub fn Archive.next_to_print(self) -> Issue? {
  claim if result is some(issue) {
    @entries.any(entry => entry.is_draft and entry.issue == issue)
      and every entry in @entries { not entry.is_draft or issue <= entry.issue }
  } else {
    @entries.all(entry => not entry.is_draft)
  }

  @entries.first_where(entry => entry.is_draft)?.issue
}

// Two issues that have rows, with none between them, and that are more than `longest_step` apart.
pub data Jump { before: Issue, after: Issue }

// Returns every jump, printed or drafted, with the earliest first.
pub fn Archive.jumps(self) -> List<Jump> {
  claim every jump in result { is_jump(jump.before, jump.after, @entries) }
  claim every one in @entries {
    every other in @entries {
      if is_jump(one.issue, other.issue, @entries) {
        result.any(jump => jump.before == one.issue and jump.after == other.issue)
      }
    }
  }

  claim every at in 1..result.size { result[at - 1].before < result[at].before }

  var jumps = List<Jump>()
  for at in 1..@entries.size {
    invariant every one in @entries {
      every other in @entries {
        if is_jump(one.issue, other.issue, @entries) and other.issue <= @entries[at - 1].issue {
          jumps.any(jump => jump.before == one.issue and jump.after == other.issue)
        }
      }
    }

    (before, after) = (@entries[at - 1].issue, @entries[at].issue)
    if after - before > longest_step { jumps.push(Jump { before, after }) }
  }

  jumps
}

spec fn is_jump(before: Int, after: Int, entries: [Entry]) -> Bool {
  after - before > 12
    and entries.any(entry => entry.issue == before)
    and entries.any(entry => entry.issue == after)
    and not entries.any(entry => before < entry.issue < after)
}

// Returns what `entry` counts as a use of. That's empty if it has no clue, or no picture.
pub fn Archive.subject(self, kind: Kind, entry: Entry) -> Text {
  spec spelled = match kind {
    :answer => spell(entry.answer)
    :clue => spell_phrase(entry.clue)
    :picture => spell_picture(entry.picture)
  }

  claim if kind == :answer and @lexicon.words.has(spelled) {
    @lexicon.words.get(spelled) == result
  } else {
    result == spelled
  }

  match kind {
    :answer => @lexicon.word_of(spell(entry.answer))
    :clue => spell_phrase(entry.clue)
    :picture => spell_picture(entry.picture)
  }
}

// All the forms of a word have that word's length, so that they stay together in every chart.
pub fn Archive.word_length(self, entry: Entry) -> Int { @subject(:answer, entry).char_count() }

// An entry's answer, clue or picture subject, as its setter wrote it.
spec fn written(kind: Kind, entry: Entry) -> Text {
  match kind {
    :answer => entry.answer
    :clue => entry.clue
    :picture => entry.picture
  }
}

// Whether two entries are as "Får" is to "Far". The word list may join two such answers, as it does
// MAN and MÄN, but nothing can join two clues or two pictures.
pub spec fn Archive.must_keep_apart(self, kind: Kind, one: Entry, other: Entry) -> Bool {
  (this, that) = (written(kind, one), written(kind, other))
  differ_by_a_vowel(this, that)
    and not (kind == :answer and @lexicon.joins(spell(this), spell(that)))
}

pub proof fn subjects_stay_apart(archive: Archive, kind: Kind, one: Entry, other: Entry) {
  require archive.must_keep_apart(kind, one, other)
  claim archive.subject(kind, one) != archive.subject(kind, other)

  spelling.spellings_stay_apart(written(kind, one), written(kind, other))
}
