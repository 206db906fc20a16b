// The chart's table of scheme years.
import ./benchmark { Benchmark }
import ./chart_table { Cell, Heading, Line, ends_at, starts_at }
import ./date_words
import ./history { History }
import ./ledger { Money }
import ./percent
import ./scale { Scale }
import ./svg { Block, Font }
import ./valuation { Bridge }
import ./years { Row, YearEnd }

table Column    | heading: Heading {
  year          | starts_at("Year", 0.0)
  from          | starts_at("From", 46.0)
  to            | starts_at("To", 132.0)
  opening       | ends_at("Opening value", 290.0)
  investments   | ends_at("Investments", 380.0)
  contributions | ends_at("Contributions", 472.0)
  payouts       | ends_at("Pensions paid", 566.0)
  closing       | ends_at("Closing value", 660.0)
  fund_return   | ends_at("Return", 738.0)
  benchmark     | ends_at("Benchmark", 818.0)
  depth         | ends_at("Depth", 894.0)
  gain_needed   | ends_at("Gain needed", 980.0)
}

pub fn draw(history: History, benchmark: Benchmark?, year_end: YearEnd) -> Block {
  rows = years.divide(history, year_end).rows()
  scale = Scale(rows.flat_map(row => amounts_shown(history, row)))
  columns = Column.all.filter(column => column is not :benchmark or benchmark is not none)
  headings = columns.map(column => column.heading)
  chart_table.draw("Scheme year by scheme year", headings, rows, row => {
    is_total = row.year is none
    cells = columns.map(column => {
      Cell { words: column.cell(history, benchmark, row, scale), font: Font { is_bold: is_total } }
    })

    Line { cells, rule_color: if is_total { svg.muted } else { svg.faint } }
  })
}

fn amounts_shown(history: History, row: Row) -> List<Money> {
  Bridge { investments, contributions, payouts, .. } = row.amounts
  [history.value(row.from), investments, contributions, payouts, history.value(row.to)]
}

fn Column.cell(self, history: History, benchmark: Benchmark?, row: Row, scale: Scale) -> Text {
  match self {
    :year => row.year.map(year => "{year}") else "Total"
    :from => date_words.full(history.date(row.from))
    :to => date_words.full(history.date(row.to))
    :opening => scale.amount(history.value(row.from))
    :investments => scale.change(row.amounts.investments)
    :contributions => scale.change(row.amounts.contributions)
    :payouts => scale.change(-row.amounts.payouts)
    :closing => scale.amount(history.value(row.to))
    :fund_return => percent.of_return(row.fund_return)
    :benchmark =>
      row.benchmark_return(history, benchmark).map(ratio => percent.of_return(ratio)) else "no data"
    :depth => if row.left.is_below_one() { percent.of_depth(row.left) } else { "0.0%" }
    :gain_needed => row.gain_needed().map(gain => percent.of_return(gain)) else "n/a"
  }
}
