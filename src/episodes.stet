// Divides the time below the peak into episodes.
import ./fund { Growth }
import ./performance { Standing, is_depth, is_first_low, is_last_peak, is_lower }

// One spell below a peak. Its dates are positions in the fund's list of valuations. `depth` is
// rounded, so it's never printed. `History.left` has the exact figure.
pub data Episode { peak: Size, low: Size, recovery: Size?, depth: F64 }

// The depth and the last peak on each date, and the episodes in date order.
pub data Drawdowns { depths: List<F64>, peaks: List<Size>, episodes: List<Episode> }

// The first date that's no longer under water, or the number of dates if there's none.
spec fn Episode.stop(self, dates: Int) -> Int { @recovery else dates }

// Each episode has ended by the time that any later one starts.
pub spec fn are_apart(episodes: [Episode]) -> Bool {
  every later in 0..episodes.size {
    every earlier in 0..later {
      episodes[earlier].recovery is some(recovery) and recovery <= episodes[later].peak
    }
  }
}

// It starts at a peak, and stays below it until the date that regains it, or else to the last date.
// Its low is the first of its lowest dates, and its depth is the index's on that date.
pub spec fn is_episode(growths: [Growth], episode: Episode) -> Bool {
  stop = episode.stop(growths.size + 1)
  episode.peak < episode.low < stop
    and is_last_peak(growths, episode.peak, stop - 1)
    and is_first_low(growths, episode.peak, episode.low, stop - 1)
    and is_depth(growths, episode.peak, episode.low, episode.depth)
    and match episode.recovery {
      some(recovery) => recovery <= growths.size and not is_lower(growths, recovery, episode.peak)
      none => true
    }
}

pub spec fn is_covered(episodes: [Episode], date: Int, dates: Int) -> Bool {
  any episode in episodes { episode.peak < date < episode.stop(dates) }
}

// Every date that's lower than an earlier one is in an episode.
pub spec fn miss_no_loss(growths: [Growth], episodes: [Episode]) -> Bool {
  every date in 0..growths.size + 1 {
    every earlier in 0..date {
      if is_lower(growths, date, earlier) { is_covered(episodes, date, growths.size + 1) }
    }
  }
}

// There's a depth for each date, and it's measured from the last peak.
pub spec fn are_depths(growths: [Growth], depths: [F64]) -> Bool {
  depths.size == growths.size + 1 and every date, depth in depths {
    any peak in 0..date + 1 {
      is_last_peak(growths, peak, date) and is_depth(growths, peak, date, depth)
    }
  }
}

pub spec fn are_peaks(growths: [Growth], peaks: [Size]) -> Bool {
  peaks.size == growths.size + 1 and every date, peak in peaks { is_last_peak(growths, peak, date) }
}

// The same shape as `is_episode`, in terms of the standings alone.
spec fn is_run(standings: [Standing], episode: Episode) -> Bool {
  stop = episode.stop(standings.size)
  episode.peak + 1 < stop <= standings.size
    and standings[stop - 1].peak == episode.peak
    and standings[stop - 1].low == episode.low
    and episode.low < standings.size
    and identical(standings[episode.low].depth, episode.depth)
    and (episode.recovery is none or (stop < standings.size and standings[stop].peak == stop))
}

pub fn find(growths: [Growth]) -> Drawdowns {
  claim are_apart(result.episodes)
  claim every episode in result.episodes { is_episode(growths, episode) }
  claim miss_no_loss(growths, result.episodes)
  claim are_depths(growths, result.depths)
  claim are_peaks(growths, result.peaks)

  standings = performance.standings(growths)
  Drawdowns {
    depths: standings.map(standing => standing.depth),
    peaks: standings.map(standing => standing.peak),
    episodes: divide(standings),
  }
}

fn divide(standings: [Standing]) -> List<Episode> {
  proved require standings.size > 0 and standings[0].peak == 0
  proved require every date in 1..standings.size {
    standings[date].peak == date or standings[date].peak == standings[date - 1].peak
  }

  claim are_apart(result)
  claim every episode in result { is_run(standings, episode) }
  claim every date, standing in standings {
    standing.peak == date or is_covered(result, date, standings.size)
  }

  var episodes = List<Episode>(), peak: Size = 0
  for date in 1..standings.size {
    invariant peak < date and standings[date - 1].peak == peak

    // The episodes so far have all ended by the latest peak, which keeps the next one apart.
    invariant every episode in episodes {
      is_run(standings, episode) and episode.recovery is some(recovery) and recovery <= peak
    }

    invariant every earlier in 0..peak + 1 {
      standings[earlier].peak == earlier or is_covered(episodes, earlier, standings.size)
    }

    if standings[date].peak == date {
      if date > peak + 1 { episodes.push(episode_from(standings, peak, date)) }
      peak = date
    }
  }

  if standings.size > peak + 1 { episodes.push(episode_from(standings, peak, none)) }
  episodes
}

fn episode_from(standings: [Standing], peak: Size, recovery: Size?) -> Episode {
  low = standings[(recovery else standings.size) - 1].low
  Episode { peak, low, recovery, depth: standings[low].depth }
}
