// Puts the period's episodes in order of depth. It compares exact shares, since two depths that
// differ can round to the same float.
import ./episodes { Episode }
import ./fund { Growth }
import ./history { History }
import ./performance { falls_further }
import ./ratio { Ratio }

// `a` is deeper than `b`, or as deep and earlier.
pub spec fn is_worse(growths: [Growth], a: Episode, b: Episode) -> Bool {
  falls_further(growths, a.peak, a.low, b.peak, b.low)
    or (not falls_further(growths, b.peak, b.low, a.peak, a.low) and a.peak < b.peak)
}

// None is worse than the one before it.
pub spec fn are_ranked(growths: [Growth], ranked: [Episode]) -> Bool {
  every at in 1..ranked.size { not is_worse(growths, ranked[at], ranked[at - 1]) }
}

// The share is what was left of the episode's peak at its low.
spec fn is_left(growths: [Growth], share: Ratio, episode: Episode) -> Bool {
  performance.numerator(growths, episode.peak) > 0
    and performance.measures(share, growths, episode.peak, episode.low)
}

proof fn shares_decide(growths: [Growth], a: Episode, left_a: Ratio, b: Episode, left_b: Ratio) {
  require is_left(growths, left_a, a), is_left(growths, left_b, b)
  claim is_worse(growths, a, b)
    == (left_a.is_less(left_b) or (not left_b.is_less(left_a) and a.peak < b.peak))

  performance.falls_compare(growths, left_a, a.peak, a.low, left_b, b.peak, b.low)
  performance.falls_compare(growths, left_b, b.peak, b.low, left_a, a.peak, a.low)
}

pub fn worst_first(history: History) -> List<Episode> {
  claim is_permutation(result, history.episodes())
  claim are_ranked(history.fund.growths, result)

  // The rounded depths give nearly the right order, so most episodes need one exact comparison.
  growths = history.fund.growths
  roughly = history.episodes().sorted_by(episode => -episode.depth)
  var ranked = List<Episode>(), shares = List<Ratio>()
  for at, episode in roughly {
    invariant is_permutation(ranked, roughly[..at]) and are_ranked(growths, ranked)
    invariant every i, share in shares { is_left(growths, share, ranked[i]) }

    prove episodes.is_episode(growths, episode)
    left = performance.chain(growths, episode.peak, episode.low)
    var place = ranked.size
    while place > 0 {
      invariant place == ranked.size or is_worse(growths, episode, ranked[place])

      proof shares_decide(growths, episode, left, ranked[place - 1], shares[place - 1])
      order = left.compare(shares[place - 1])
      if order > 0 or (order == 0 and episode.peak >= ranked[place - 1].peak) { break }
      place -= 1
    }

    ranked.insert(place, episode)
    shares.insert(place, left)
  }

  ranked
}
