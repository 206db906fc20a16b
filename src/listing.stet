// Lists the period as CSV: either its episodes, the worst first, or its scheme years.
import csv
import ./benchmark { Benchmark }
import ./history { History }
import ./ledger { Money }
import ./percent { Percent }
import ./ranking
import ./ratio { Ratio }
import ./thousands
import ./years { YearEnd }

// How amounts of money are written.
pub type Amounts = in_full | in_thousands

pub data Style { amounts: Amounts = :in_full, has_estimated_column: Bool = false }

// Each column's name is its heading.
type EpisodeColumn =
  | rank
  | peak
  | low
  | recovered
  | days_to_recover
  | depth_percent
  | investments
  | contributions
  | payouts
  | change_in_value

type YearColumn =
  | year
  | from
  | to
  | opening_value
  | investments
  | contributions
  | payouts
  | closing_value
  | return_percent
  | benchmark_percent
  | depth_percent
  | gain_needed_percent

pub fn render_episodes(history: History, style: Style = Style {}) -> Text {
  headings = EpisodeColumn.all.map(column => "{column.name}")
  write(history, style, headings, ranking.worst_first(history), (at, episode) => {
    exact = history.fall(episode)
    fall = if style.amounts is :in_thousands { thousands.round_fall(exact) } else { exact }
    EpisodeColumn.all.map(column => match column {
      :rank => "{at + 1}"
      :peak => "{history.date(episode.peak)}"
      :low => "{history.date(episode.low)}"
      :recovered => episode.recovery.map(recovery => "{history.date(recovery)}") else ""
      :days_to_recover => history.days_to_recover(episode).map(days => "{days}") else ""
      :depth_percent => depth_percent(history.left(episode.low))
      :investments => style.money(fall.investments)
      :contributions => style.money(fall.contributions)
      :payouts => style.money(fall.payouts)
      :change_in_value => style.money(fall.change)
    })
  })
}

pub fn render_years(
  history: History,
  benchmark: Benchmark?,
  year_end: YearEnd,
  style: Style = Style {},
) -> Text {
  exact = years.divide(history, year_end)
  shown = if style.amounts is :in_thousands { thousands.round_years(history, exact) } else { exact }
  headings = YearColumn.all.map(column => "{column.name}")
  write(history, style, headings, shown.rows(), (_, row) => {
    YearColumn.all.map(column => match column {
      :year => row.year.map(year => "{year}") else "total"
      :from => "{history.date(row.from)}"
      :to => "{history.date(row.to)}"
      :opening_value => style.money(history.value(row.from))
      :investments => style.money(row.amounts.investments)
      :contributions => style.money(row.amounts.contributions)
      :payouts => style.money(row.amounts.payouts)
      :closing_value => style.money(history.value(row.to))
      :return_percent => return_percent(row.fund_return)
      :benchmark_percent =>
        row.benchmark_return(history, benchmark).map(ratio => return_percent(ratio)) else ""
      :depth_percent => depth_percent(row.left)
      :gain_needed_percent => row.gain_needed().map(ratio => return_percent(ratio)) else ""
    })
  })
}

// Writes the headings and a line for each row, and ends each with the `estimated` column if there
// is one. Like the chart's note, that's about the whole ledger up to the close, since one estimate
// can move every later peak and rank.
fn write<T>(
  history: History,
  style: Style,
  headings: [Text],
  rows: [T],
  cells_for: fn(Size, T) -> List<Text>,
) -> Text {
  var writer = csv.Writer.for_programs(',', line_ending: :lf)
  writer.write_row(style.with_estimated(headings, "estimated"))
  answer = if history.fund.is_estimated { "yes" } else { "no" }
  for at, row in rows {
    writer.write_row(style.with_estimated(cells_for(at, row), answer))
  }

  writer.take_text()
}

fn Style.with_estimated(self, take cells: List<Text>, last: Str) -> List<Text> {
  if @has_estimated_column { cells.push(last) }
  cells
}

fn Style.money(self, amount: Money) -> Text {
  match @amounts {
    :in_full => amount.text()
    :in_thousands => "{thousands.nearest(amount)}"
  }
}

fn return_percent(ratio: Ratio) -> Text { Percent(ratio, 2).with_sign("-") }

fn depth_percent(left: Ratio) -> Text { Percent(left, 2).without_sign() }
