// A fund together with its episodes, in the dates and money that the outputs show.
import time { Date }
import ./episodes { Drawdowns, Episode }
import ./fund { Fund }
import ./ledger { Money }
import ./performance
import ./ratio { Ratio }
import ./valuation { Bridge, Valuation }

// The period that's reported runs from the valuation at `opening` to the last. The drawdowns are
// the whole fund's, so that earlier peaks still count.
pub type History {
  pub readonly fund: Fund,
  pub readonly drawdowns: Drawdowns,
  pub readonly opening: Size,
}
  claim episodes.are_apart(@drawdowns.episodes)
  claim every episode in @drawdowns.episodes { episodes.is_episode(@fund.growths, episode) }
  claim episodes.miss_no_loss(@fund.growths, @drawdowns.episodes)
  claim episodes.are_depths(@fund.growths, @drawdowns.depths)
  claim episodes.are_peaks(@fund.growths, @drawdowns.peaks)
  claim @opening < @fund.valuations.size

  // Whatever was paid in, no date on which the investments lost money is outside an episode.
  claim every date in 1..@fund.valuations.size {
    if earned_into(@fund.valuations, date) < 0 {
      episodes.is_covered(@drawdowns.episodes, date, @fund.valuations.size)
    }
  }

  // Only an investment loss starts an episode, and only an investment gain ends one.
  claim every episode in @drawdowns.episodes { earned_into(@fund.valuations, episode.peak + 1) < 0 }
  claim every episode in @drawdowns.episodes {
    if episode.recovery is some(recovery) { earned_into(@fund.valuations, recovery) > 0 }
  }

// What the investments made in the interval that ends on this date.
spec fn earned_into(valuations: [Valuation], date: Int) -> Int {
  if 0 < date < valuations.size {
    valuation.earned(valuations[date - 1], valuations[date])
  } else {
    0
  }
}

proof fn is_bounded_by_investments(fund: Fund, episode: Episode) {
  require episodes.is_episode(fund.growths, episode)
  claim earned_into(fund.valuations, episode.peak + 1) < 0
  claim if episode.recovery is some(recovery) { earned_into(fund.valuations, recovery) > 0 }

  performance.follows_growth(fund.growths, episode.peak)
  if episode.recovery is some(recovery) {
    if not performance.is_lower(fund.growths, recovery - 1, recovery) {
      performance.order_carries(fund.growths, episode.peak, recovery, recovery - 1)
    }

    performance.follows_growth(fund.growths, recovery - 1)
  }
}

pub fn History.new(take fund: Fund, from: Date? = none) -> History {
  claim identical(result.fund, fund)
  claim is_opening(fund.valuations, from, result.opening)

  // The opening changes no date's depth, and no episode.
  claim identical(result.drawdowns, episodes.find(fund.growths))

  drawdowns = episodes.find(fund.growths)
  prove every date in 1..fund.valuations.size {
    if earned_into(fund.valuations, date) < 0 {
      episodes.is_covered(drawdowns.episodes, date, fund.valuations.size)
    }
  } by {
    performance.fall_is_a_loss(fund.growths, date - 1)
  }

  prove every episode in drawdowns.episodes {
    earned_into(fund.valuations, episode.peak + 1) < 0
      and if episode.recovery is some(recovery) {
        earned_into(fund.valuations, recovery) > 0
      } else {
        true
      }
  } by {
    is_bounded_by_investments(fund, episode)
  }

  opening = find_opening(fund.valuations, from)
  History { fund, drawdowns, opening }
}

// It's the last valuation on or before the date, or else the first.
spec fn is_opening(valuations: [Valuation], from: Date?, opening: Int) -> Bool {
  date = from else return opening == 0
  0 <= opening < valuations.size
    and (opening == 0 or valuations[opening].date <= date)
    and every later in opening + 1..valuations.size { date < valuations[later].date }
}

fn find_opening(valuations: [Valuation], from: Date?) -> Size {
  date = from else return 0
  valuations.find_last_where(valuation => valuation.date <= date) else 0
}

// It's below its peak at some valuation in the period, the opening included.
spec fn History.is_in_period(self, episode: Episode) -> Bool {
  dates = @fund.valuations.size
  any date in @opening..dates { episode.peak < date < (episode.recovery else dates) }
}

spec fn is_among(episode: Episode, others: [Episode]) -> Bool {
  any other in others { identical(other, episode) }
}

// The period's episodes, in date order.
pub fn History.episodes(self) -> List<Episode> {
  claim episodes.are_apart(result)
  claim every episode in result {
    is_among(episode, @drawdowns.episodes) and @is_in_period(episode)
  }

  claim every episode in @drawdowns.episodes {
    if @is_in_period(episode) { is_among(episode, result) }
  }

  @drawdowns.episodes.filter(episode => not (episode.recovery is some(end) and end <= @opening))
}

pub fn History.date(self, position: Size) -> Date { @fund.valuations[position].date }

pub fn History.value(self, position: Size) -> Money { @fund.valuations[position].value }

// Exactly what's left of the last peak on this date.
pub fn History.left(self, position: Size) -> Ratio {
  require position < @fund.valuations.size
  claim performance.measures(result, @fund.growths, @drawdowns.peaks[position], position)

  performance.chain(@fund.growths, @drawdowns.peaks[position], position)
}

// Counts from the peak.
pub fn History.days_to_recover(self, episode: Episode) -> Int? {
  claim (result is none) == (episode.recovery is none)
  claim if episode.recovery is some(recovery) and result is some(days) {
    @fund.valuations[episode.peak].date.day_number() + days
      == @fund.valuations[recovery].date.day_number()
  }

  recovery = try episode.recovery
  time.days_between(@date(episode.peak), @date(recovery))
}

// What changed the fund's value between the peak and the low.
pub fn History.fall(self, episode: Episode) -> Bridge {
  valuation.bridge(@fund.valuations[episode.peak], @fund.valuations[episode.low])
}

pub fn History.last(self) -> Size { @fund.valuations.size - 1 }

// Where an episode's drawing starts in the first panel.
pub fn History.start(self, episode: Episode) -> Size { max(episode.peak, @opening) }

// Where an episode's drawing stops.
pub fn History.end(self, episode: Episode) -> Size { episode.recovery else @last() }

// How far the value itself, payments and all, stood below its own peak on each date.
pub fn History.value_depths(self) -> List<F64> {
  var depths = List<F64>(), peak = 0
  for valuation in @fund.valuations {
    value = valuation.value.units
    peak = max(peak, value)
    depths.push(if value == peak { 0.0 } else { F64(peak - value) / F64(peak) })
  }

  depths
}
