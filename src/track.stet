// The course of one episode, measured from its start so that it can be lined up with others.
import time
import ./episodes { Episode }
import ./history { History }
import ./ratio { Ratio }

// A point to draw. Its depth is rounded, so it's never printed.
pub data Sample { days: Int, depth: F64 }

// The samples begin at the start. `left` is exactly what was left of the start at the low, and is
// the depth that's printed.
pub data Track { samples: List<Sample>, left: Ratio, days_to_recover: Int? }

pub fn Track.end(self) -> Sample { @samples.last() else panic("a track has its start") }

pub fn Track.deepest(self) -> Sample {
  @samples.max_by(sample => sample.depth) else panic("a track has its start")
}

pub fn Track.has_fall(self) -> Bool { @left.is_below_one() }

pub fn of_fund(history: History, episode: Episode) -> Track {
  start = history.date(episode.peak)
  var samples = List<Sample>()
  for position in episode.peak..=history.end(episode) {
    days = time.days_between(start, history.date(position))
    samples.push(Sample { days, depth: history.drawdowns.depths[position] })
  }

  Track {
    samples,
    left: history.left(episode.low),
    days_to_recover: history.days_to_recover(episode),
  }
}
