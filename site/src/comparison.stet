// Sets one subject's printed gaps beside those of its peers.
import ./history { History }
import ./length_band { band_of }
import ./peers { is_measured_against }

// The chart goes at least this far, and a little beyond the rest and the usual gap.
const least_reach = 24

// Each list has how many gaps there were of 0 issues, of 1, and so on. The last has any longer
// ones.
pub data Comparison { own: List<Int>, peers: List<Int> }

// A word's peers are the words that it's measured against. A clue's or a picture's are all the
// others.
pub fn compare(history: History, among: [History]) -> Comparison {
  claim is_histogram(result.own, [history])
  claim is_histogram(result.peers, among.filter(other => is_peer(other, history)))

  // The last column would otherwise mix gaps that are too short with ones that aren't.
  claim result.own.size == result.peers.size and history.rest < result.own.size

  reach = max(least_reach, max(history.rest, history.usual else 0) + 4)
  band = band_of(history.subject)
  others = among.filter(other => {
    other.subject != history.subject and (history.kind != :answer or band_of(other.subject) == band)
  })

  Comparison { own: count_gaps([history], reach), peers: count_gaps(others, reach) }
}

fn count_gaps(histories: [History], reach: Int) -> List<Int> {
  claim result.size == reach + 1 and is_histogram(result, histories)

  var counts = List.filled(reach + 1, 0)
  for at, history in histories {
    invariant counts.size == reach + 1 and is_histogram(counts, histories[..at])

    spec before = counts
    gaps = history.published_gaps()
    for done, gap in gaps {
      invariant counts.size == reach + 1 and every column, count in counts {
        count == before[column] + gaps[..done].count(it => min(it, reach) == column)
      }

      counts[min(gap, reach)] += 1
    }
  }

  counts
}

spec fn is_peer(other: History, history: History) -> Bool {
  if other.subject == history.subject { return false }
  history.kind is :clue | :picture or is_measured_against(history.subject, other.subject)
}

spec fn is_histogram(counts: [Int], histories: [History]) -> Bool {
  every column, count in counts {
    count == histories.sum(
      history => history.published_gaps().count(gap => min(gap, counts.size - 1) == column)
    )
  }
}
