// A fund together with its episodes, in the dates and money that the outputs show.
import time { Date }
import ./episodes { Drawdowns, Episode }
import ./fund { Bridge, Fund }

pub type History { pub readonly fund: Fund, pub readonly drawdowns: Drawdowns }

pub fn History.new(take fund: Fund) -> History {
  drawdowns = episodes.find(fund.growths)
  History { fund, drawdowns }
}

pub fn History.date(self, position: Size) -> Date { @fund.valuations[position].date }

// Counts from the peak.
pub fn History.days_to_recover(self, episode: Episode) -> Int? {
  recovery = try episode.recovery
  time.days_between(@date(episode.peak), @date(recovery))
}

// What changed the fund's value between the peak and the low.
pub fn History.fall(self, episode: Episode) -> Bridge {
  fund.bridge(@fund.valuations[episode.peak], @fund.valuations[episode.low])
}

pub fn History.last(self) -> Size { @fund.valuations.size - 1 }

// Where an episode's drawing stops.
pub fn History.end(self, episode: Episode) -> Size { episode.recovery else @last() }

// How far the value itself, payments and all, stood below its own peak on each date.
pub fn History.value_depths(self) -> List<F64> {
  var depths = List<F64>(), peak = 0
  for valuation in @fund.valuations {
    value = valuation.value.units
    peak = max(peak, value)
    depths.push(if value == peak { 0.0 } else { F64(peak - value) / F64(peak) })
  }

  depths
}
