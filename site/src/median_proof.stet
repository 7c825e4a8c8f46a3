// The argument that `history.measure` gives each word the median of the other words' gaps. The code
// gathers a whole band's gaps once and leaves out the word's own, and this shows that to be the
// same. Nothing here runs.
import ./archive
import ./history { History }
import ./length_band { band_of }
import ./peers { is_measured_against, is_median, printed_within }
import ./rest { Gap }

// How many printed gaps of at most `limit` the words that this one is measured against have.
pub spec fn others_within(limit: Int, word: History, words: [History]) -> Int {
  words.sum(other => {
    if is_measured_against(word.subject, other.subject) { own_within(limit, other) } else { 0 }
  })
}

pub spec fn all_within(limit: Int, band: Int, words: [History]) -> Int {
  words.sum(word => if band_of(word.subject) == band { own_within(limit, word) } else { 0 })
}

spec fn own_within(limit: Int, word: History) -> Int {
  printed_within(limit, word.uses.map(use => use.entry))
}

pub spec fn has_usual_from(gathered: Map<Int, List<Gap>>, word: History) -> Bool {
  band = band_of(word.subject)
  is_median(
    word.usual,
    limit => peers.gathered_within(limit, band, gathered) - own_within(limit, word),
  )
}

// Taking a word's own gaps from all those of its band leaves the other words' gaps.
pub proof fn usual_is_of_the_others(words: [History], gathered: Map<Int, List<Gap>>) {
  require words.all_distinct(word => word.subject)
  require every word in words {
    not word.subject.is_empty() and has_usual_from(gathered, word)
  }

  require every band: Int {
    every limit: Int {
      band == 0 or peers.gathered_within(limit, band, gathered) == all_within(limit, band, words)
    }
  }

  claim every word in words {
    is_median(word.usual, limit => others_within(limit, word, words))
  }

  prove every at, word in words {
    is_median(word.usual, limit => others_within(limit, word, words))
  } by {
    prove band_of(word.subject) > 0
    others_are_all_but_one(words, at, archive.max_issues)
    if word.usual is some(gap) {
      // A median is also settled by the gaps that are within it, and those that are below it.
      others_are_all_but_one(words, at, gap)
      others_are_all_but_one(words, at, gap - 1)
    }
  }
}

proof fn others_are_all_but_one(words: [History], at: Int, limit: Int) {
  require words.all_distinct(word => word.subject) and 0 <= at < words.size
  claim others_within(limit, words[at], words)
    == all_within(limit, band_of(words[at].subject), words) - own_within(limit, words[at])
}
