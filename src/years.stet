// Divides the period into scheme years, and works out each one's figures.
import time { Date }
import ./benchmark { Benchmark }
import ./fund { Bridge }
import ./history { History }
import ./performance { Share }

// The scheme year's last day. No date of February is after the 29th, so that's its last in any
// year.
pub data YearEnd { month: Int, day: Int }

pub YearEnd is Shown, FromText {
  misfit = "must be a real day of the year, written as MM-DD"

  fn text(self) -> Text { "{@month.zero_pad(2)}-{@day.zero_pad(2)}" }

  fn read(text: Str) -> YearEnd? {
    in_leap_year = try Date.parse("2000-{text}")
    YearEnd { month: in_leap_year.month, day: in_leap_year.day }
  }
}

// The calendar year in which this date's scheme year ends.
fn YearEnd.year_of(self, date: Date) -> Int {
  is_past = date.month > @month or (date.month == @month and date.day > @day)
  if is_past { date.year + 1 } else { date.year }
}

// `from` and `to` are positions in the fund's list of valuations.
pub data Row {
  year: Int?,  // The total has none.
  from: Size,
  to: Size,
  amounts: Bridge,
  growth: Share,  // The row's own returns, chained.
  left: Share,    // What's left of the last peak on `to`.
}

// The years are in date order.
pub data Table { years: List<Row>, total: Row }

pub fn Table.rows(self) -> List<Row> { @years + [@total] }

pub fn divide(history: History, year_end: YearEnd) -> Table {
  var years = List<Row>(), from = history.opening
  for to in history.opening + 1..history.fund.valuations.size {
    year = year_end.year_of(history.date(to))
    if to < history.last() and year_end.year_of(history.date(to + 1)) == year { continue }
    years.push(measure(history, year, from, to))
    from = to
  }

  Table { years, total: measure(history, none, history.opening, history.last()) }
}

fn measure(history: History, year: Int?, from: Size, to: Size) -> Row {
  proved require from <= to < history.fund.valuations.size

  Row {
    year,
    from,
    to,
    amounts: fund.bridge(history.fund.valuations[from], history.fund.valuations[to]),
    growth: Share.between(history.fund.growths, from, to),
    left: Share.between(history.fund.growths, history.drawdowns.peaks[to], to),
  }
}

// The growth that would regain the peak. There's none after a total loss.
pub fn Row.gain_needed(self) -> Share? {
  if @left.part.is_zero() { none } else { Share { part: @left.whole, whole: @left.part } }
}

pub fn Row.benchmark_growth(self, history: History, supplied: Benchmark?) -> Share? {
  (try supplied).growth(history.date(@from), history.date(@to))
}
