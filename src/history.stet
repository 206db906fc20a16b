// A fund together with its episodes, in the dates and money that the outputs show.
import time { Date }
import ./episodes { Drawdowns, Episode }
import ./fund { Bridge, Fund }

pub type History { pub readonly fund: Fund, pub readonly drawdowns: Drawdowns }

pub fn History.new(take fund: Fund) -> History {
  drawdowns = episodes.find(fund.growths)
  History { fund, drawdowns }
}

pub fn History.date(self, position: Size) -> Date { @fund.valuations[position].date }

// Counts from the peak.
pub fn History.days_to_recover(self, episode: Episode) -> Int? {
  recovery = try episode.recovery
  time.days_between(@date(episode.peak), @date(recovery))
}

// What changed the fund's value between the peak and the low.
pub fn History.fall(self, episode: Episode) -> Bridge {
  fund.bridge(@fund.valuations[episode.peak], @fund.valuations[episode.low])
}
