// Reads a benchmark, and follows it through the dates of the fund's episodes.
import time { Date }
import ./fund { Valuation }
import ./sheet { Mistake }
import ./track { Sample, Track }

data Quote { line: Int, date: Date, level: F64 }

// The quotes are in date order.
pub type Benchmark { quotes: List<Quote> }

// What the benchmark did during an episode, between its quotes on these two dates.
pub data Comparison { from: Date, to: Date, track: Track }

// Keeps only the latest quote as of each valuation. A daily benchmark would otherwise show lows and
// recoveries that a fund valued each month can't.
pub fn read(text: Str, valuations: [Valuation]) -> Benchmark {
  quotes = read_quotes(text)
  var kept = List<Quote>()
  for valuation in valuations {
    if latest(quotes, valuation.date) is some(at) { kept.push(quotes[at]) }
  }

  kept.dedup()
  if kept.size < 2 {
    fail Mistake {
      line: none,
      message: "the benchmark doesn't cover any two of the fund's valuations",
    }
  }

  Benchmark { quotes: kept }
}

fn read_quotes(text: Str) -> List<Quote> {
  var quotes = List<Quote>()
  for row in sheet.rows(text, ["date", "level"]) {
    date = row.date()
    if row.cell("level").to_float() is some(level) and 0.0 < level < F64.infinity() {
      quotes.push(Quote { line: row.line, date, level })
    } else {
      fail row.mistake("level must be a number above 0")
    }
  }

  quotes.sort_by(quote => quote.date)
  for at in 1..quotes.size {
    earlier = quotes[at - 1]
    if quotes[at].date == earlier.date {
      message = "{earlier.date} already has a level, on line {earlier.line}"
      fail Mistake { line: quotes[at].line, message }
    }
  }

  quotes
}

// Finds the last quote on or before the date.
fn latest(quotes: [Quote], date: Date) -> Size? {
  Size.of(quotes.partition_point(quote => quote.date <= date) - 1)
}

// Measures the benchmark against where it stood at `start`, through its deepest fall to the first
// quote that's level again. A fall that's still going at `end` is followed past it. Returns none
// if the benchmark has no quote by `start`, or none between then and `end`.
pub fn Benchmark.compare(self, start: Date, end: Date) -> Comparison? {
  first = try latest(@quotes, start)
  var last = try latest(@quotes, end)
  if last == first { return none }
  base = @quotes[first].level
  while @quotes[last].level < base and last + 1 < @quotes.size { last += 1 }

  low = first + (@quotes[first..=last].find_min_by(quote => quote.level) else panic("it has two"))
  var days_to_recover: Int? = none
  if low > first and @quotes[low..=last].find_where(quote => quote.level >= base) is some(steps) {
    last = low + steps
    days_to_recover = time.days_between(start, @quotes[last].date)
  }

  var samples: List<Sample> = [Sample { days: 0, depth: 0.0 }]
  for quote in @quotes[first + 1..=last] {
    samples.push(Sample { days: time.days_between(start, quote.date), depth: quote.depth(base) })
  }

  Comparison {
    from: @quotes[first].date,
    to: @quotes[last].date,
    track: Track { samples, depth: @quotes[low].depth(base), days_to_recover },
  }
}

// As in the first panel, anything above the starting level lies on the waterline.
fn Quote.depth(self, base: F64) -> F64 {
  if @level < base { (base - @level) / base } else { 0.0 }
}

pub fn Comparison.has_fall(self) -> Bool { @track.depth > 0.0 }
