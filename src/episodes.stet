// Divides the time below the peak into episodes, and ranks them.
import ./fund { Growth }
import ./performance { Standing }

// One spell below a peak. Its dates are positions in the fund's list of valuations.
pub data Episode { peak: Size, low: Size, recovery: Size?, depth: F64 }

// The depth on each date, and the episodes in date order.
pub data Drawdowns { depths: List<F64>, episodes: List<Episode> }

pub fn find(growths: [Growth]) -> Drawdowns {
  standings = performance.standings(growths)
  Drawdowns { depths: standings.map(standing => standing.depth), episodes: divide(standings) }
}

fn divide(standings: [Standing]) -> List<Episode> {
  var episodes = List<Episode>(), peak: Size = 0
  for date in 1..standings.size {
    if standings[date].peak == date {
      if date > peak + 1 { episodes.push(episode_from(standings, peak, date)) }
      peak = date
    }
  }

  if standings.size > peak + 1 { episodes.push(episode_from(standings, peak, none)) }
  episodes
}

fn episode_from(standings: [Standing], peak: Size, recovery: Size?) -> Episode {
  var low: Size = peak + 1
  for date in peak + 2..(recovery else standings.size) {
    if standings[date].depth > standings[low].depth { low = date }
  }

  Episode { peak, low, recovery, depth: standings[low].depth }
}

// Returns the episodes from the deepest to the shallowest. Of two as deep, the earlier comes first.
pub fn Drawdowns.ranked(self) -> List<Episode> { @episodes.sorted_by(episode => -episode.depth) }
