// Gathers the gaps of the words in each band, to find what's usual for one of them. The claims
// describe a collection of gaps by how many of them are within each limit.
import ./archive { Entry, max_issues }
import ./length_band { band_of }
import ./rest { Gap }

// Rule 4: a word of 8 letters or more is measured against all the others of 8 or more, and a
// shorter one against the others of its length.
pub spec fn is_measured_against(word: Str, other: Str) -> Bool {
  other != word
    and if word.char_count() >= 8 {
      other.char_count() >= 8
    } else {
      other.char_count() == word.char_count()
    }
}

// Returns the sorted gaps of all the words in each band.
pub fn gaps_by_band(words: Map<Text, List<Entry>>) -> Map<Int, List<Gap>> {
  claim every _, of_one_band in result { of_one_band.is_sorted() }
  claim every band: Int {
    every limit: Int {
      gathered_within(limit, band, result) == in_band_within(limit, band, words.entry_list())
    }
  }

  var gaps = Map<Int, List<Gap>>()
  for word, entries in words {
    invariant every band: Int {
      every limit: Int {
        gathered_within(limit, band, gaps) + in_band_within(limit, band, _rest.entry_list())
          == in_band_within(limit, band, words.entry_list())
      }
    }

    gaps.get_or_insert(band_of(word), []).append(published_gaps(entries))
  }

  spec unsorted = gaps
  for _, edit of_one_band in gaps {
    invariant every band: Int {
      every limit: Int {
        gathered_within(limit, band, gaps) == gathered_within(limit, band, unsorted)
      }
    }

    of_one_band.sort()
  }

  gaps
}

pub fn usual_for(word: Str, entries: [Entry], gathered: Map<Int, List<Gap>>) -> Gap? {
  proved require every _, gaps in gathered { gaps.is_sorted() }
  claim gathered.has(band_of(word)) or result is none
  claim is_median(
    result,
    limit => gathered_within(limit, band_of(word), gathered) - printed_within(limit, entries),
  )

  rest.usual_gap(try gathered.get(band_of(word)), published_gaps(entries))
}

// Drafts are left out of what's usual, since they're about to be judged by it.
fn published_gaps(entries: [Entry]) -> List<Gap> {
  claim every limit: Int {
    result.count(gap => gap <= limit) == printed_within(limit, entries)
  }

  issues = entries.filter(entry => not entry.is_draft).map(entry => entry.issue)
  List.filled_by(max(0, issues.size - 1), at => issues[at + 1] - issues[at])
}

// Fewer than half of the gaps are below the median, and at least half are within it. It's none if
// there are no gaps. Every gap is within `max_issues`.
pub spec fn is_median(median: Gap?, within: fn(Int) -> Int) -> Bool {
  match median {
    none => within(max_issues) <= 0
    some(gap) => 2 * within(gap - 1) < within(max_issues) <= 2 * within(gap)
  }
}

// How many of one word's printed gaps are at most `limit`.
pub spec fn printed_within(limit: Int, entries: [Entry]) -> Int {
  printed = entries.filter(entry => not entry.is_draft)
  range_list(1, printed.size).count(at => printed[at].issue - printed[at - 1].issue <= limit)
}

pub spec fn in_band_within(limit: Int, band: Int, words: [MapEntry<Text, List<Entry>>]) -> Int {
  words.sum(it => if band_of(it.key) == band { printed_within(limit, it.value) } else { 0 })
}

pub spec fn gathered_within(limit: Int, band: Int, gathered: Map<Int, List<Gap>>) -> Int {
  (gathered.get(band) else []).count(gap => gap <= limit)
}
