// Filler is left out of a draft's check. It's still a use, so it can make another entry too soon.
import ../archive { Archive }
import ../rest { FillerLength }

pub fn is_filler(word_length: Int, filler_up_to: FillerLength?) -> Bool {
  filler_up_to is some(most) and word_length <= most
}

// Whether a word is longer than any filler. With the rule at none, they all are.
pub spec fn is_checked(word_length: Int, filler_up_to: FillerLength?) -> Bool {
  match filler_up_to {
    none => true
    some(most) => word_length > most
  }
}

// Counts an issue's filler entries, whether or not they come too soon.
pub fn filler_entries(source: Archive, issue: Int, filler_up_to: FillerLength?) -> Int {
  claim result == source.entries.count(it => {
    it.issue == issue and not is_checked(source.subject(:answer, it).char_count(), filler_up_to)
  })

  source.entries.count(it => it.issue == issue and is_filler(source.word_length(it), filler_up_to))
}
