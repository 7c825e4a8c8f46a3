// Gathers the gaps of the words of each length, to find what's usual for one of them. The claims
// describe a collection of gaps by how many of them are within each limit.
import ./archive { Entry, max_issues }
import ./rest { Gap }

// Words of this many letters or more are too few to tell apart, so they count as one length. They
// share one bar of the length chart too.
pub const longest_band = 8

pub fn length_of(word: Str) -> Int { min(word.char_count(), longest_band) }

// Returns the sorted gaps of all the words of each length.
pub fn gaps_by_length(words: Map<Text, List<Entry>>) -> Map<Int, List<Gap>> {
  claim every _, of_one_length in result { of_one_length.is_sorted() }
  claim every length: Int {
    every limit: Int {
      gathered_within(limit, length, result) == of_length_within(limit, length, words.entry_list())
    }
  }

  var gaps = Map<Int, List<Gap>>()
  for word, entries in words {
    invariant every length: Int {
      every limit: Int {
        gathered_within(limit, length, gaps) + of_length_within(limit, length, _rest.entry_list())
          == of_length_within(limit, length, words.entry_list())
      }
    }

    gaps.get_or_insert(length_of(word), []).append(published_gaps(entries))
  }

  spec unsorted = gaps
  for _, edit of_one_length in gaps {
    invariant every length: Int {
      every limit: Int {
        gathered_within(limit, length, gaps) == gathered_within(limit, length, unsorted)
      }
    }

    of_one_length.sort()
  }

  gaps
}

pub fn usual_for(word: Str, entries: [Entry], gathered: Map<Int, List<Gap>>) -> Gap? {
  proved require every _, gaps in gathered { gaps.is_sorted() }
  claim gathered.has(length_of(word)) or result is none
  claim is_median(
    result,
    limit => gathered_within(limit, length_of(word), gathered) - printed_within(limit, entries),
  )

  rest.usual_gap(try gathered.get(length_of(word)), published_gaps(entries))
}

// Drafts are left out of what's usual, since they're about to be judged by it.
fn published_gaps(entries: [Entry]) -> List<Gap> {
  claim every limit: Int {
    result.count(gap => gap <= limit) == printed_within(limit, entries)
  }

  issues = entries.filter(entry => not entry.is_draft).map(entry => entry.issue)
  List.filled_by(max(0, issues.size - 1), at => issues[at + 1] - issues[at])
}

// Fewer than half of the gaps are below the median, and at least half are within it. It's none if
// there are no gaps. Every gap is within `max_issues`.
pub spec fn is_median(median: Gap?, within: fn(Int) -> Int) -> Bool {
  match median {
    none => within(max_issues) <= 0
    some(gap) => 2 * within(gap - 1) < within(max_issues) <= 2 * within(gap)
  }
}

// How many of one word's printed gaps are at most `limit`.
pub spec fn printed_within(limit: Int, entries: [Entry]) -> Int {
  printed = entries.filter(entry => not entry.is_draft)
  range_list(1, printed.size).count(at => printed[at].issue - printed[at - 1].issue <= limit)
}

pub spec fn of_length_within(limit: Int, length: Int, words: [MapEntry<Text, List<Entry>>]) -> Int {
  words.sum(it => if length_of(it.key) == length { printed_within(limit, it.value) } else { 0 })
}

pub spec fn gathered_within(limit: Int, length: Int, gathered: Map<Int, List<Gap>>) -> Int {
  (gathered.get(length) else []).count(gap => gap <= limit)
}
