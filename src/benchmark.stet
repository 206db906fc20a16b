// Reads a benchmark, and follows it through the dates of the fund's episodes and years.
import big { Integer }
import time { Date }
import ./fund { Valuation }
import ./performance { Share }
import ./sheet { Mistake }
import ./track { Sample, Track }

// A month's last working day can be this long before its end, which is where an index dates it.
const max_days_ahead = 3

// A level that's at most this old is used in preference to a later one, and can give a year's
// return.
const max_days_fresh = 7

// A level that's older than this doesn't say where the benchmark stood at the fund's peak or low.
const max_days_old = 35

data Quote { line: Int, date: Date, level: F64 }

// A quote, and the date of the first valuation that saw it.
data Sighting { date: Date, level: F64, quoted_on: Date }

// The sightings are in date order.
pub type Benchmark { sightings: List<Sighting> }

// What the benchmark did during an episode, between its quotes on these two dates.
pub data Comparison { from: Date, to: Date, track: Track }

// Keeps only one quote for each valuation, and times it by that valuation. A daily benchmark would
// otherwise show lows and recoveries that a fund valued each month can't.
pub fn read(text: Str, valuations: [Valuation]) -> Benchmark {
  quotes = read_quotes(text)
  var sightings = List<Sighting>()
  for at, valuation in valuations {
    if quote_for(quotes, valuation.date, valuations.get(at + 1)?.date) is some(quote) {
      sightings.push(Sighting { date: valuation.date, level: quote.level, quoted_on: quote.date })
    }
  }

  sightings.dedup_by(sighting => sighting.quoted_on)
  if sightings.size < 2 {
    fail Mistake {
      line: none,
      message: "the benchmark doesn't cover any two of the fund's valuations",
    }
  }

  Benchmark { sightings }
}

// The latest quote as of a valuation or, if that isn't fresh, the first one just after it. A quote
// on the next valuation's date or later is left for that one.
fn quote_for(quotes: [Quote], date: Date, next_valuation: Date?) -> Quote? {
  known = quotes.partition_point(quote => quote.date <= date)
  latest = quotes[..known].last()
  if latest is some(quote) and time.days_between(quote.date, date) <= max_days_fresh {
    return quote
  }

  following = quotes.get(known) else return latest
  if next_valuation is some(next) and following.date >= next { return latest }
  if time.days_between(date, following.date) <= max_days_ahead { following } else { latest }
}

fn read_quotes(text: Str) -> List<Quote> {
  var quotes = List<Quote>()
  for row in sheet.rows(text, ["date", "level"]) {
    date = row.date()
    if row.cell("level").to_float() is some(level) and 0.0 < level < F64.infinity() {
      quotes.push(Quote { line: row.line, date, level })
    } else {
      fail row.mistake("level must be a number above 0")
    }
  }

  quotes.sort_by(quote => quote.date)
  for at in 1..quotes.size {
    earlier = quotes[at - 1]
    if quotes[at].date == earlier.date {
      message = "{earlier.date} already has a level, on line {earlier.line}"
      fail Mistake { line: quotes[at].line, message }
    }
  }

  quotes
}

// Finds the last sighting on or before the date.
fn Benchmark.latest(self, date: Date) -> Size? {
  Size.of(@sightings.partition_point(sighting => sighting.date <= date) - 1)
}

// Finds the sighting that the valuation on this date uses, if its quote is at most this old.
fn Benchmark.recent(self, date: Date, max_days: Int) -> Size? {
  at = try @latest(date)
  if time.days_between(@sightings[at].quoted_on, date) <= max_days { at } else { none }
}

// The return between the levels that the valuations on these two dates use. Returns none unless
// both are fresh, and they're different quotes.
pub fn Benchmark.growth(self, start: Date, end: Date) -> Share? {
  first = @sightings[try @recent(start, max_days_fresh)]
  last = @sightings[try @recent(end, max_days_fresh)]
  if first.quoted_on == last.quoted_on { none } else { ratio(last.level, first.level) }
}

// It's an exact fraction, since one level over another may be too large for a float.
fn ratio(level: F64, base: F64) -> Share {
  Share { part: scaled_up(level), whole: scaled_up(base) }
}

// Multiplies by a power of two that's large enough to make any float whole.
fn scaled_up(level: F64) -> Integer {
  (fraction, exponent) = level.frexp()
  digits = Integer.from_float(fraction * F64(1 << 53)) else panic("a level is finite")
  digits.shl(exponent + 1100)
}

// Measures the benchmark against where it stood at `start`. Its depth is its deepest fall by `end`,
// though its line may go on past that. Returns none if the benchmark has no recent quote for
// `start` or for the fund's low, or no newer one than the first by `end`.
pub fn Benchmark.compare(self, start: Date, fund_low: Date, end: Date) -> Comparison? {
  first = try @recent(start, max_days_old)
  closing = try @latest(end)
  if closing == first or @recent(fund_low, max_days_old) is none { return none }
  seen = @sightings
  base = seen[first].level
  low = first + (seen[first..=closing].find_min_by(each => each.level) else panic("it has two"))
  last = @line_end(first, low, closing)
  var days_to_recover: Int? = none
  if low > first and seen[last].level >= base {
    days_to_recover = time.days_between(start, seen[last].date)
  }

  var samples: List<Sample> = [Sample { days: 0, depth: 0.0 }]
  for each in seen[first + 1..=last] {
    samples.push(Sample { days: time.days_between(start, each.date), depth: each.depth(base) })
  }

  Comparison {
    from: seen[first].quoted_on,
    to: seen[last].quoted_on,
    track: Track { samples, depth: seen[low].depth(base), days_to_recover },
  }
}

// A fall is followed from its low until it's level with `first` again, or the sightings run out. If
// it goes deeper before that, the line stops at `closing`, since that fall isn't this episode's.
fn Benchmark.line_end(self, first: Size, low: Size, closing: Size) -> Size {
  if low == first { return closing }
  seen = @sightings
  for at in low + 1..seen.size {
    if seen[at].level >= seen[first].level { return at }
    if seen[at].level < seen[low].level { return closing }
  }

  seen.size - 1
}

// As in the first panel, anything above the starting level lies on the waterline.
fn Sighting.depth(self, base: F64) -> F64 {
  if @level < base { (base - @level) / base } else { 0.0 }
}

pub fn Comparison.has_fall(self) -> Bool { @track.depth > 0.0 }
