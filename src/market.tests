// A plain model of a fund that holds units of one investment. Its episodes come from the prices
// alone, so it shares no arithmetic with the program, which sees only values and payments.
import time { Date }
import ./episodes { Episode }
import ./fund
import ./history { History }
import ./ledger { Money }
import ./samples { date }
import ./valuation { Bridge }

// There are few prices, so that ties and exact recoveries are common.
pub type Price = Int where 1 <= it <= 6
pub type Units = Int where 1 <= it <= 1000

pub table Gap | days: Int {
  day         | 1
  week        | 7
  month       | 30
  half_year   | 183
}

// One valuation, `gap` after the one before. The fund buys or sells to hold this many units.
// `level` is the benchmark's, if it's quoted that day.
pub data Close { price: Price, units: Units = 1, gap: Gap = :day, level: Price? = none }

pub type Closes = List<Close> where it.size <= 16

// The period that's reported opens at the valuation in this position.
pub data Market { closes: List<Close>, opening: Int = 0 }

pub fn Market.new(first: Close, second: Close, rest: [Close]) -> Market {
  var closes: List<Close> = [first, second]
  closes.extend(rest)
  Market { closes }
}

// The same market for each period that runs to its last valuation, starting with the whole.
pub fn Market.periods(self) -> List<Market> {
  List.filled_by(@last(), opening => Market { ..self, opening })
}

// The last two of its four episodes are as deep as each other, and the last is unfinished. Pensions
// halve the fund while it stands at a peak, and a contribution hides the third fall.
pub fn sample() -> Market {
  holdings: List<(Price, Units)> = [
    (4, 100),
    (3, 100),
    (4, 90),
    (5, 90),
    (5, 45),
    (4, 45),
    (6, 40),
    (2, 150),
    (5, 140),
    (6, 140),
    (2, 130),
    (3, 120),
  ]

  Market { closes: holdings.map(((price, units)) => Close { price, units, gap: :month }) }
}

pub fn Market.last(self) -> Int { @closes.size - 1 }

pub fn Market.price(self, at: Int) -> Int { @closes[at].price }

pub fn Market.value(self, at: Int) -> Int { @price(at) * @closes[at].units }

pub fn Market.days(self, from: Int, to: Int) -> Int {
  @closes[from + 1..to + 1].sum(close => close.gap.days)
}

pub fn Market.date(self, at: Int) -> Date {
  date("2020-01-01").plus_days(@days(0, at)) else panic("a test's market is short")
}

fn Market.bought(self, at: Int) -> Int {
  @closes[at].units - if at == 0 { 0 } else { @closes[at - 1].units }
}

pub fn Market.contribution(self, at: Int) -> Int { @price(at) * max(@bought(at), 0) }

pub fn Market.payout(self, at: Int) -> Int { @price(at) * max(-@bought(at), 0) }

pub fn Market.ledger(self) -> Text {
  var text = "date,value,contribution,payout\n"
  for at in 0..@closes.size {
    text.add("{@date(at)},{@value(at)},{@contribution(at)},{@payout(at)}\n")
  }

  text
}

// What the program makes of the ledger.
pub fn Market.history(self) -> History {
  History(fund.from_days(ledger.read(@ledger())), @date(@opening))
}

// How far each number stands below the highest so far.
pub fn depths(numbers: [Int]) -> List<F64> {
  List.filled_by(numbers.size, at => {
    top = numbers[..=at].max() else panic("there's this one")
    F64(top - numbers[at]) / F64(top)
  })
}

// The prices are small, so no depth is under 0.1%, or within a float's error of a half.
pub fn depth_words(depth: F64) -> Text { "−{(depth * 100.0).to_fixed(1)}%" }

pub fn Market.prices(self) -> List<Int> { List.filled_by(@closes.size, at => @price(at)) }

pub fn Market.values(self) -> List<Int> { List.filled_by(@closes.size, at => @value(at)) }

// Looks for each of the period's episodes from scratch.
pub fn Market.episodes(self) -> List<Episode> {
  prices = @prices()
  var episodes = List<Episode>()
  for peak in 0..prices.size - 1 {
    top = prices[peak]
    if prices[..peak].any(price => price > top) or prices[peak + 1] >= top { continue }
    later = prices[peak + 1..]
    spell = later.find_where(price => price >= top)
    if spell is some(size) and peak + size < @opening { continue }
    lowest = later[..(spell else later.size)].min() else panic("the next price is lower")
    episodes.push(Episode {
      peak,
      low: peak + 1 + (later.find(lowest) else panic("it's one of them")),
      recovery: if spell is some(size) { peak + 1 + size } else { none },
      depth: F64(top - lowest) / F64(top),
    })
  }

  episodes
}

// Takes out the first of the deepest, up to `count` times.
pub fn Market.worst(self, count: Int) -> List<Episode> {
  var left = @episodes(), picked = List<Episode>()
  while picked.size < count and not left.is_empty() {
    var deepest = 0
    for at, episode in left {
      if episode.depth > left[deepest].depth { deepest = at }
    }

    picked.push(left.remove(deepest))
  }

  picked
}

pub fn Market.end(self, episode: Episode) -> Int { episode.recovery else @last() }

pub fn Market.days_to_recover(self, episode: Episode) -> Int? {
  episode.recovery.map(recovery => @days(episode.peak, recovery))
}

// The investments' part is the change in price on the units that were held, and not what's left
// over.
pub fn Market.bridge(self, from: Int, to: Int) -> Bridge {
  var investments = 0, contributions = 0, payouts = 0
  for at in from + 1..=to {
    investments += @closes[at - 1].units * (@price(at) - @price(at - 1))
    contributions += @contribution(at)
    payouts += @payout(at)
  }

  Bridge {
    investments: Money(investments),
    contributions: Money(contributions),
    payouts: Money(payouts),
    change: Money(@value(to) - @value(from)),
  }
}

pub fn Market.fall(self, episode: Episode) -> Bridge { @bridge(episode.peak, episode.low) }

// A row of the table of years, between the valuations in these positions.
pub data Year { name: Int?, from: Int, to: Int }

// Goes through the calendar, and looks for the last valuation by each year's end. The total is
// last.
pub fn Market.years(self, month: Int, day: Int) -> List<Year> {
  var found = List<Year>(), from = @opening
  for year in 2020..=@date(@last()).year + 1 {
    end = Date.of(year, month, day) else Date.of(year, 2, 28) else panic("it's a date")
    to = List.filled_by(@closes.size, at => @date(at)).count(each => each <= end) - 1
    if to > from {
      found.push(Year { name: year, from, to })
      from = to
    }
  }

  found + [Year { name: none, from: @opening, to: @last() }]
}

pub fn Market.top_price(self, at: Int) -> Int {
  @prices()[..=at].max() else panic("there's this one")
}
