// Lists the period as CSV: either its episodes, the worst first, or its scheme years.
import csv
import time { Date }
import ./benchmark { Benchmark }
import ./history { History }
import ./ledger { Money }
import ./ranking
import ./ratio { Ratio }
import ./thousands
import ./wording
import ./years { YearEnd }

data Line {
  rank: Int,
  peak: Date,
  low: Date,
  recovered: Date?,
  days_to_recover: Int?,
  depth_percent: Text,
  investments: Text,
  contributions: Text,
  payouts: Text,
  change_in_value: Text,
  estimated: Text?,  // This has to be none if its column is left out.
}

Line is csv.Csv

data YearLine {
  year: Text,
  from: Date,
  to: Date,
  opening_value: Text,
  investments: Text,
  contributions: Text,
  payouts: Text,
  closing_value: Text,
  return_percent: Text,
  benchmark_percent: Text?,
  depth_percent: Text,
  gain_needed_percent: Text?,
  estimated: Text?,  // This has to be none if its column is left out.
}

YearLine is csv.Csv

pub fn render(history: History, may_estimate: Bool, in_thousands: Bool) -> Text {
  var writer = start(csv.column_names<Line>(), may_estimate)
  for at, episode in ranking.worst_first(history) {
    exact = history.fall(episode)
    fall = if in_thousands { thousands.round_fall(exact) } else { exact }
    line = Line {
      rank: at + 1,
      peak: history.date(episode.peak),
      low: history.date(episode.low),
      recovered: episode.recovery.map(recovery => history.date(recovery)),
      days_to_recover: history.days_to_recover(episode),
      depth_percent: depth_percent(history.left(episode.low)),
      investments: money(fall.investments, in_thousands),
      contributions: money(fall.contributions, in_thousands),
      payouts: money(fall.payouts, in_thousands),
      change_in_value: money(fall.change, in_thousands),
      estimated: estimated(history, may_estimate),
    }

    writer.write_record(line) catch _ { panic("each field fits in a cell") }
  }

  writer.take_text()
}

pub fn render_years(
  history: History,
  benchmark: Benchmark?,
  year_end: YearEnd,
  may_estimate: Bool,
  in_thousands: Bool,
) -> Text {
  var writer = start(csv.column_names<YearLine>(), may_estimate)
  exact = years.divide(history, year_end)
  shown = if in_thousands { thousands.round_years(history, exact) } else { exact }
  for row in shown.rows() {
    line = YearLine {
      year: row.year.map(year => "{year}") else "total",
      from: history.date(row.from),
      to: history.date(row.to),
      opening_value: money(history.value(row.from), in_thousands),
      investments: money(row.amounts.investments, in_thousands),
      contributions: money(row.amounts.contributions, in_thousands),
      payouts: money(row.amounts.payouts, in_thousands),
      closing_value: money(history.value(row.to), in_thousands),
      return_percent: wording.percent(row.fund_return, 2),
      benchmark_percent: row.benchmark_return(history, benchmark)
        .map(ratio => wording.percent(ratio, 2)),
      depth_percent: depth_percent(row.left),
      gain_needed_percent: row.gain_needed().map(gain => wording.percent(gain, 2)),
      estimated: estimated(history, may_estimate),
    }

    writer.write_record(line) catch _ { panic("each field fits in a cell") }
  }

  writer.take_text()
}

// The `estimated` column is there only if estimates were allowed.
fn start(names: [Text], may_estimate: Bool) -> csv.Writer {
  var writer = csv.Writer.for_programs(',', line_ending: :lf)
  columns = names.filter(name => may_estimate or name != "estimated")
  writer.write_row(columns)
  writer.use_header(columns)
  writer
}

// Like the chart's note, it's about the whole ledger up to the close, since one estimate can move
// every later peak and rank.
fn estimated(history: History, may_estimate: Bool) -> Text? {
  if not may_estimate { return none }
  if history.fund.is_estimated { "yes" } else { "no" }
}

fn money(amount: Money, in_thousands: Bool) -> Text {
  if in_thousands { "{thousands.nearest(amount)}" } else { amount.text() }
}

fn depth_percent(left: Ratio) -> Text { wording.percent(left, 2).trim_prefix("-") }
