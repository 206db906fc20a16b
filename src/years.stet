// Divides the period into scheme years, and works out each one's figures.
import time { Date }
import ./benchmark { Benchmark }
import ./history { History }
import ./performance
import ./ratio { Ratio }
import ./valuation { Bridge, Valuation }

// The scheme year's last day. No date of February is after the 29th, so that's its last in any
// year.
pub data YearEnd { month: Int, day: Int } where 1 <= month <= 12, 1 <= day <= 31

pub YearEnd is Shown, FromText {
  misfit = "must be a real day of the year, written as MM-DD"

  fn text(self) -> Text { "{@month.zero_pad(2)}-{@day.zero_pad(2)}" }

  fn read(text: Str) -> YearEnd? {
    in_leap_year = try Date.parse("2000-{text}")
    YearEnd { month: in_leap_year.month, day: in_leap_year.day }
  }
}

// The date is after the year before's last day, and no later than this year's. They're compared as
// numbers of the form YYYYMMDD.
spec fn YearEnd.is_in_year(self, date: Date, year: Int) -> Bool {
  last_day = year * 10_000 + @month * 100 + @day
  last_day - 10_000 < date.year * 10_000 + date.month * 100 + date.day <= last_day
}

// The calendar year in which this date's scheme year ends.
fn YearEnd.year_of(self, date: Date) -> Int {
  is_past = date.month > @month or (date.month == @month and date.day > @day)
  if is_past { date.year + 1 } else { date.year }
}

// `from` and `to` are positions in the fund's list of valuations.
pub data Row {
  year: Int?,  // The total has none.
  from: Size,
  to: Size,
  amounts: Bridge,
  fund_return: Ratio,  // The row's own returns, chained.
  left: Ratio,         // What's left of the last peak on `to`.
}

// The years are in date order.
pub data Table { years: List<Row>, total: Row }

pub fn Table.rows(self) -> List<Row> { @years + [@total] }

// The row's figures are those between its own two valuations.
pub spec fn is_measured(history: History, row: Row) -> Bool {
  valuations = history.fund.valuations
  row.from <= row.to < valuations.size
    and row.amounts == valuation.bridge(valuations[row.from], valuations[row.to])
    and performance.is_chain(row.fund_return, history.fund.growths, row.from, row.to)
    and performance.measures(
      row.left,
      history.fund.growths,
      history.drawdowns.peaks[row.to],
      row.to,
    )
}

// Its valuations after `from` are all in the year that it's named by, and the next one isn't.
spec fn is_year(valuations: [Valuation], year_end: YearEnd, row: Row) -> Bool {
  year = row.year else return false
  row.from < row.to < valuations.size
    and (every at in row.from + 1..row.to + 1 { year_end.is_in_year(valuations[at].date, year) })
    and not (row.to + 1 < valuations.size
      and year_end.is_in_year(valuations[row.to + 1].date, year))
}

// They run from one valuation to another, and each opens where the one before closed.
pub spec fn run_between(years: [Row], from: Int, to: Int) -> Bool {
  if years.is_empty() { return from == to }
  years[0].from == from
    and years[years.size - 1].to == to
    and every at in 1..years.size { years[at].from == years[at - 1].to }
}

pub spec fn add_up_to(years: [Row], total: Bridge) -> Bool {
  years.sum(row => row.amounts.investments.units) == total.investments.units
    and years.sum(row => row.amounts.contributions.units) == total.contributions.units
    and years.sum(row => row.amounts.payouts.units) == total.payouts.units
}

// The years' returns, multiplied together, are joint_part / joint_whole.
spec fn joint_part(years: [Row]) -> Int {
  last = years.last() else return 1
  joint_part(years[..years.size - 1]) * last.fund_return.part.value()
}

spec fn joint_whole(years: [Row]) -> Int {
  last = years.last() else return 1
  joint_whole(years[..years.size - 1]) * last.fund_return.whole.value()
}

pub fn divide(history: History, year_end: YearEnd) -> Table {
  claim result.total.from == history.opening and result.total.to == history.fund.growths.size
  claim run_between(result.years, result.total.from, result.total.to)
  claim every row in result.years { is_year(history.fund.valuations, year_end, row) }
  claim is_measured(history, result.total)
    and every row in result.years { is_measured(history, row) }
  claim add_up_to(result.years, result.total.amounts)
  claim joint_part(result.years) == result.total.fund_return.part.value()
  claim joint_whole(result.years) == result.total.fund_return.whole.value()

  spec valuations = history.fund.valuations
  spec growths = history.fund.growths
  var years = List<Row>(), from = history.opening
  for to in history.opening + 1..history.fund.valuations.size {
    invariant history.opening <= from < to and run_between(years, history.opening, from)
    invariant if to == valuations.size { from == to - 1 }
    invariant every at in from + 1..to {
      to < valuations.size
        and year_end.year_of(valuations[at].date) == year_end.year_of(valuations[to].date)
    }

    invariant every row in years { is_year(valuations, year_end, row) }
    invariant every row in years { is_measured(history, row) }
    invariant add_up_to(years, valuation.bridge(valuations[history.opening], valuations[from]))
    invariant joint_part(years) == performance.chained_part(growths, history.opening, from)
    invariant joint_whole(years) == performance.chained_whole(growths, history.opening, from)

    year = year_end.year_of(history.date(to))
    if to < history.last() and year_end.year_of(history.date(to + 1)) == year { continue }
    proof performance.chains_join(growths, history.opening, from, to)
    years.push(measure(history, year, from, to))
    from = to
  }

  Table { years, total: measure(history, none, history.opening, history.last()) }
}

fn measure(history: History, year: Int?, from: Size, to: Size) -> Row {
  proved require from <= to < history.fund.valuations.size
  claim result.year == year and result.from == from and result.to == to
  claim is_measured(history, result)

  Row {
    year,
    from,
    to,
    amounts: valuation.bridge(history.fund.valuations[from], history.fund.valuations[to]),
    fund_return: performance.chain(history.fund.growths, from, to),
    left: history.left(to),
  }
}

// The return that would regain the peak. There's none after a total loss.
pub fn Row.gain_needed(self) -> Ratio? {
  if @left.part.is_zero() { none } else { Ratio { part: @left.whole, whole: @left.part } }
}

pub fn Row.benchmark_return(self, history: History, supplied: Benchmark?) -> Ratio? {
  (try supplied).return_between(history.date(@from), history.date(@to))
}
