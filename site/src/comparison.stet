// Sets one subject's printed gaps beside those of its peers.
import ./history { History }

// The chart goes at least this far, and a little beyond the rest and the usual gap.
const least_reach = 24

// Each list has how many gaps there were of 0 issues, of 1, and so on. The last has any longer
// ones.
pub data Comparison { own: List<Int>, peers: List<Int> }

// A word's peers are the other words of its length. A clue's or a picture's are all the others.
pub fn compare(history: History, among: [History]) -> Comparison {
  reach = max(least_reach, max(history.rest, history.usual else 0) + 4)
  peers = among.filter(other => {
    other.subject != history.subject
      and (history.kind != :answer or other.subject.char_count() == history.subject.char_count())
  })

  Comparison { own: count_gaps([history], reach), peers: count_gaps(peers, reach) }
}

fn count_gaps(histories: [History], reach: Int) -> List<Int> {
  var counts = List.filled(reach + 1, 0)
  for history in histories {
    for gap in history.published_gaps() { counts[min(gap, reach)] += 1 }
  }

  counts
}
