// Measures the gaps between the uses of each answer, clue and picture subject. This always sees the
// whole magazine. Filters come later, and can only choose among the uses that are measured here.
import ./archive { Archive, Entry, Kind }
import ./length_band { band_of_length }
import ./median_proof { all_within, has_usual_from, others_within, usual_is_of_the_others }
import ./peers { is_median }
import ./rest { Gap, HouseRules }

// The use just before another, by any setter and in any puzzle.
pub data Previous { issue: Int, setter: Text }

pub data Use { entry: Entry, word_length: Int, previous: Previous?, is_too_soon: Bool }

// This is 0 in the same issue, and 1 in the next. A first use has none.
pub fn Use.gap(self) -> Int? {
  claim if @previous is some(it) { result == @entry.issue - it.issue } else { result is none }

  @entry.issue - (try @previous).issue
}

// A clue's or a picture's use has the band of its answer.
pub fn Use.band(self) -> Int { band_of_length(@word_length) }

// A repeat is a use that came too soon, and was printed.
pub fn Use.is_repeat(self) -> Bool { @is_too_soon and not @entry.is_draft }

pub fn Use.follows_own(self) -> Bool { @previous is some(it) and it.setter == @entry.setter }

// Every use of one subject, drafts included, with the oldest first. `usual` is the gap that the
// other words in its length band have, and is only known for an answer.
pub type History {
  pub readonly kind: Kind,
  pub readonly subject: Text,
  pub readonly uses: List<Use>,
  pub readonly usual: Gap?,
  pub readonly rest: Int,
}
  claim not @uses.is_empty() and @uses[0].previous is none
  claim @uses.is_sorted_by(use => use.entry.issue)
  claim every at in 1..@uses.size {
    @uses[at].previous is some(it)
      and it.issue == @uses[at - 1].entry.issue
      and it.setter == @uses[at - 1].entry.setter
  }
  // A use is too soon exactly if anyone at all used the subject less than its rest before.
  claim every at, use in @uses {
    use.is_too_soon == any earlier in 0..at { use.entry.issue - @uses[earlier].entry.issue < @rest }
  }

// The subject as people read it. A clue or a picture is shown as it was first written.
pub fn History.title(self) -> Str {
  match @kind {
    :answer => @subject
    :clue => @uses[0].entry.clue
    :picture => @uses[0].entry.picture
  }
}

pub fn History.published(self) -> List<Use> { @uses.filter(use => not use.entry.is_draft) }

pub fn History.published_gaps(self) -> List<Int> {
  claim result == printed_gaps_before(@uses.size, self)

  proof gaps_are_of_neighbors(self, @uses.size)
  @published().filter_map(use => use.gap())
}

// How long after the use before it each printed use came, among the first `end` uses.
spec fn printed_gaps_before(end: Int, history: History) -> [Int] {
  require 1 <= end <= history.uses.size

  range_list(1, end)
    .filter(at => not history.uses[at].entry.is_draft)
    .map(at => history.uses[at].entry.issue - history.uses[at - 1].entry.issue)
}

proof fn gaps_are_of_neighbors(history: History, end: Int) {
  require 1 <= end <= history.uses.size
  claim history.uses[..end].filter(use => not use.entry.is_draft).filter_map(use => use.gap())
    == printed_gaps_before(end, history)

  if end > 1 { gaps_are_of_neighbors(history, end - 1) }
}

// The charts' "after their own use" means that the same setter had the use just before.
pub proof fn own_use_is_the_one_before(history: History, at: Size) {
  require at < history.uses.size
  claim history.uses[at].follows_own()
    == (at > 0 and history.uses[at - 1].entry.setter == history.uses[at].entry.setter)
}

// Returns a history for each subject of this kind that the archive has.
pub fn measure(archive: Archive, kind: Kind, rules: HouseRules) -> List<History> {
  claim every history in result { is_complete(history, archive, kind) and history.rest >= 2 }
  claim every entry in archive.entries {
    archive.subject(kind, entry).is_empty()
      or result.any(history => history.subject == archive.subject(kind, entry))
  }

  claim result.all_distinct(history => history.subject)
  claim every history in result {
    history.kind == kind
      and not history.subject.is_empty()
      and rules.requires(kind, history.usual, history.rest)
  }

  claim every history in result {
    every use in history.uses {
      use.word_length == archive.subject(:answer, use.entry).char_count()
    }
  }

  // An answer's usual gap is the median of the printed gaps of the words that it's measured
  // against.
  claim if kind == :answer {
    every word in result {
      is_median(word.usual, limit => others_within(limit, word, result))
    }
  } else {
    every history in result { history.usual is none }
  }

  groups = archive.entries.group_by(entry => archive.subject(kind, entry))
  gathered = if kind == :answer { peers.gaps_by_band(groups) } else { Map() }
  var histories = List<History>()
  for subject, entries in groups {
    invariant every done, _ in groups {
      _rest.has(done) or done.is_empty() or histories.any(history => history.subject == done)
    }

    invariant histories.all_distinct(history => history.subject)
    invariant every history in histories { not _rest.has(history.subject) }
    invariant every history in histories { kind == :answer or history.usual is none }
    invariant every history in histories { has_usual_from(gathered, history) }

    // The words that are done and those that are left have all the gaps of each band.
    invariant every band: Int {
      every limit: Int {
        band == 0
          or all_within(limit, band, histories)
              + peers.in_band_within(limit, band, _rest.entry_list())
            == peers.in_band_within(limit, band, groups.entry_list())
      }
    }

    if subject.is_empty() { continue }
    usual = peers.usual_for(subject, entries, gathered)
    histories.push(History(archive, kind, subject, entries, usual, rules.rest(kind, usual)))
  }

  prove if kind == :answer {
    every word in histories {
      is_median(word.usual, limit => others_within(limit, word, histories))
    }
  } by {
    usual_is_of_the_others(histories, gathered)
  }

  histories
}

// Whether a history has all of its subject's entries, and no others.
spec fn is_complete(history: History, archive: Archive, kind: Kind) -> Bool {
  history.uses.map(use => use.entry)
    == archive.entries.filter(entry => archive.subject(kind, entry) == history.subject)
}

fn History.new(
  archive: Archive,
  kind: Kind,
  subject: Str,
  entries: [Entry],
  usual: Gap?,
  needed: Int,
) -> History {
  require not entries.is_empty() and entries.is_sorted_by(entry => entry.issue)
  claim result.uses.map(use => use.entry) == entries
  claim result.subject == subject and result.rest == needed
  claim result.kind == kind and result.usual == usual
  claim every use in result.uses {
    use.word_length == archive.subject(:answer, use.entry).char_count()
  }

  uses = List.filled_by(entries.size, at => {
    entry = entries[at]
    previous = entries.get(at - 1).map(it => Previous { issue: it.issue, setter: it.setter })
    is_too_soon = previous is some(it) and entry.issue - it.issue < needed
    Use { entry, word_length: archive.word_length(entry), previous, is_too_soon }
  })

  History { kind, subject, uses, usual, rest: needed }
}

// "Får" is never counted as a use of "Far", whether they're answers, clues or pictures.
pub proof fn no_history_mixes_swedish_letters(
  source: Archive,
  kind: Kind,
  history: History,
  one: Size,
  other: Size,
) {
  require is_complete(history, source, kind)
  require every entry in source.entries { source.subject(kind, entry) returns _ }
  require one < history.uses.size and other < history.uses.size
  claim not source.must_keep_apart(kind, history.uses[one].entry, history.uses[other].entry)

  (this, that) = (history.uses[one].entry, history.uses[other].entry)
  prove history.uses.map(use => use.entry)[one] == this
  prove history.uses.map(use => use.entry)[other] == that
  prove source.subject(kind, this) == history.subject
  prove source.subject(kind, that) == history.subject
  if source.must_keep_apart(kind, this, that) {
    archive.subjects_stay_apart(source, kind, this, that)
  }
}
