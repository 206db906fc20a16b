// The course of one episode, measured from its start so that it can be lined up with others.
import time
import ./episodes { Episode }
import ./history { History }

pub data Sample { days: Int, depth: F64 }

// The samples begin at the start, and `depth` is the deepest of them.
pub data Track { samples: List<Sample>, depth: F64, days_to_recover: Int? }

pub fn Track.end(self) -> Sample { @samples.last() else panic("a track has its start") }

pub fn of_fund(history: History, episode: Episode) -> Track {
  start = history.date(episode.peak)
  var samples = List<Sample>()
  for position in episode.peak..=history.end(episode) {
    days = time.days_between(start, history.date(position))
    samples.push(Sample { days, depth: history.drawdowns.depths[position] })
  }

  Track { samples, depth: episode.depth, days_to_recover: history.days_to_recover(episode) }
}
