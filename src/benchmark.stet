// Reads a benchmark, and follows it through the dates of the fund's episodes and years.
import big { Integer }
import time { Date }
import ./ratio { Ratio }
import ./sheet { Mistake }
import ./track { Sample, Track }
import ./valuation { Valuation }

// A month's last working day can be this long before its end, which is where an index dates it.
const max_days_ahead = 3

// A level that's at most this old is used in preference to a later one, and can give a year's
// return.
const max_days_fresh = 7

// A level that's older than this doesn't say where the benchmark stood at the fund's peak or low.
const max_days_old = 35

// A level as it was written, with no rounding.
type ExactLevel = Ratio where it.part.sign() > 0 and it.whole.sign() > 0

data Quote { line: Int, date: Date, level: ExactLevel }

// A quote, and the date of the first valuation that saw it.
data Sighting { date: Date, level: ExactLevel, quoted_on: Date }

// The sightings are in date order.
pub type Benchmark { sightings: List<Sighting> }

// What the benchmark did during an episode, between its quotes on these two dates.
pub data Comparison { from: Date, to: Date, track: Track }

// Keeps only one quote for each valuation, and times it by that valuation. A daily benchmark would
// otherwise show lows and recoveries that a fund valued each month can't.
pub fn read(text: Str, valuations: [Valuation]) -> Benchmark {
  quotes = read_quotes(text)
  var sightings = List<Sighting>()
  for at, valuation in valuations {
    if quote_for(quotes, valuation.date, valuations.get(at + 1)?.date) is some(quote) {
      sightings.push(Sighting { date: valuation.date, level: quote.level, quoted_on: quote.date })
    }
  }

  sightings.dedup_by(sighting => sighting.quoted_on)
  if sightings.size < 2 {
    fail Mistake {
      line: none,
      message: "the benchmark doesn't cover any two of the fund's valuations",
    }
  }

  Benchmark { sightings }
}

// The latest quote as of a valuation or, if that isn't fresh, the first one just after it. A quote
// on the next valuation's date or later is left for that one.
fn quote_for(quotes: [Quote], date: Date, next_valuation: Date?) -> Quote? {
  known = quotes.partition_point(quote => quote.date <= date)
  latest: read Quote? = quotes[..known].last()
  if latest is some(quote) and time.days_between(quote.date, date) <= max_days_fresh {
    return quote
  }

  following = quotes.get(known) else return latest
  if next_valuation is some(next) and following.date >= next { return latest }
  if time.days_between(date, following.date) <= max_days_ahead { following } else { latest }
}

fn read_quotes(text: Str) -> List<Quote> {
  var quotes = List<Quote>()
  for row in sheet.rows(text, ["date", "level"]) {
    date = row.date()
    level = read_level(row.cell("level")) else fail row.mistake("level must be a number above 0")
    quotes.push(Quote { line: row.line, date, level })
  }

  quotes.sort_by(quote => quote.date)
  for at in 1..quotes.size {
    earlier = quotes[at - 1]
    if quotes[at].date == earlier.date {
      message = "{earlier.date} already has a level, on line {earlier.line}"
      fail Mistake { line: quotes[at].line, message }
    }
  }

  quotes
}

fn read_level(text: Str) -> ExactLevel? {
  // A float only checks the form. Its range keeps an exponent from asking for a vast power of ten.
  if (try text.to_float()) <= 0.0 { return none }
  (number, exponent) = text.cut(if text.has('E') { 'E' } else { 'e' })
  decimals = number.cut('.').1 else ""
  digits = try Integer.parse_decimal(number.replace(".", ""), number.size)
  power = (try (exponent else "0").to_int()) - decimals.size
  ten = Integer.from_int(10)
  Ratio { part: digits.mul(ten.pow(max(power, 0))), whole: ten.pow(max(-power, 0)) }
}

// Finds the last sighting on or before the date.
fn Benchmark.latest(self, date: Date) -> Size? {
  Size.of(@sightings.partition_point(sighting => sighting.date <= date) - 1)
}

// Finds the sighting that the valuation on this date uses, if its quote is at most this old.
fn Benchmark.recent(self, date: Date, max_days: Int) -> Size? {
  at = try @latest(date)
  if time.days_between(@sightings[at].quoted_on, date) <= max_days { at } else { none }
}

// The return between the levels that the valuations on these two dates use. Returns none unless
// both are fresh, and they're different quotes.
pub fn Benchmark.return_between(self, start: Date, end: Date) -> Ratio? {
  first = @sightings[try @recent(start, max_days_fresh)]
  last = @sightings[try @recent(end, max_days_fresh)]
  if first.quoted_on == last.quoted_on { none } else { last.relative_to(first) }
}

// `left` is the lowest of the levels that the valuations from `start` through `end` use, over the
// first of them. No later level comes into it.
spec fn Benchmark.is_worst_between(self, start: Date, end: Date, left: Ratio) -> Bool {
  first = @latest(start) else return false
  closing = @latest(end) else return false
  base = @sightings[first].level
  any low in first..closing + 1 {
    @is_lowest(first, closing, low)
      and left.part.value() == @sightings[low].level.part.value() * base.whole.value()
      and left.whole.value() == @sightings[low].level.whole.value() * base.part.value()
  }
}

spec fn Benchmark.is_lowest(self, first: Int, closing: Int, low: Int) -> Bool {
  0 <= first <= low <= closing < @sightings.size
    and every at in first..closing + 1 { not @sightings[at].level.is_less(@sightings[low].level) }
}

// Measures the benchmark against where it stood at `start`. Its depth is its deepest fall by `end`,
// though its line may go on past that. Returns none if the benchmark has no recent quote for
// `start` or for the fund's low, or no newer one than the first by `end`.
pub fn Benchmark.compare(self, start: Date, fund_low: Date, end: Date) -> Comparison? {
  claim if result is some(found) { @is_worst_between(start, end, found.track.left) }

  first = try @recent(start, max_days_old)
  closing = try @latest(end)
  if closing <= first or @recent(fund_low, max_days_old) is none { return none }
  seen = @sightings
  base = seen[first]
  low = @lowest(first, closing)
  last = @line_end(first, low, closing)
  var days_to_recover: Int? = none
  if low > first and not seen[last].is_below(base) {
    days_to_recover = time.days_between(start, seen[last].date)
  }

  var samples: List<Sample> = [Sample { days: 0, depth: 0.0 }]
  for each in seen[first + 1..=last] {
    samples.push(Sample { days: time.days_between(start, each.date), depth: each.depth(base) })
  }

  Comparison {
    from: base.quoted_on,
    to: seen[last].quoted_on,
    track: Track { samples, left: seen[low].relative_to(base), days_to_recover },
  }
}

// Finds the first of the lowest sightings from `first` through `closing`.
fn Benchmark.lowest(self, first: Size, closing: Size) -> Size {
  proved require first <= closing < @sightings.size
  claim @is_lowest(first, closing, result)

  var low = first
  for at in first + 1..closing + 1 {
    invariant @is_lowest(first, at - 1, low)

    if @sightings[at].is_below(@sightings[low]) { low = at }
  }

  low
}

// A fall is followed from its low until it's level with `first` again, or the sightings run out. If
// it goes deeper before that, the line stops at `closing`, since that fall isn't this episode's.
fn Benchmark.line_end(self, first: Size, low: Size, closing: Size) -> Size {
  if low == first { return closing }
  seen = @sightings
  for at in low + 1..seen.size {
    if not seen[at].is_below(seen[first]) { return at }
    if seen[at].is_below(seen[low]) { return closing }
  }

  seen.size - 1
}

fn Sighting.is_below(self, other: Sighting) -> Bool { @level.compare(other.level) < 0 }

fn Sighting.relative_to(self, base: Sighting) -> Ratio { @level.over(base.level) }

// As in the first panel, anything above the starting level lies on the waterline.
fn Sighting.depth(self, base: Sighting) -> F64 {
  ratio = @relative_to(base)
  if ratio.is_below_one() { ratio.shortfall() } else { 0.0 }
}
