// The chart's table of scheme years.
import markup
import ./benchmark { Benchmark }
import ./history { History }
import ./ledger { Money }
import ./plot
import ./svg { Anchor, Block, Font, Pen }
import ./valuation { Bridge }
import ./wording { Scale }
import ./years { Row, YearEnd }

table Column    | title: Str      | offset: F64 | anchor: Anchor {
  year          | "Year"          | 0.0         | :start
  from          | "From"          | 46.0        | :start
  to            | "To"            | 132.0       | :start
  opening       | "Opening value" | 290.0       | :end
  investments   | "Investments"   | 380.0       | :end
  contributions | "Contributions" | 472.0       | :end
  payouts       | "Pensions paid" | 566.0       | :end
  closing       | "Closing value" | 660.0       | :end
  fund_return   | "Return"        | 738.0       | :end
  benchmark     | "Benchmark"     | 818.0       | :end
  depth         | "Depth"         | 894.0       | :end
  gain_needed   | "Gain needed"   | 980.0       | :end
}

const header_y = 54.0
const row_height = 26.0

pub fn draw(history: History, benchmark: Benchmark?, year_end: YearEnd) -> Block {
  rows = years.divide(history, year_end).rows()
  scale = wording.scale_for(rows.flat_map(row => amounts_shown(history, row)))
  columns = Column.all.filter(column => column is not :benchmark or benchmark is not none)
  var parts: List<Html> = [plot.heading("Scheme year by scheme year")]
  for column in columns {
    parts.push(column.write(header_y, column.title, Font { color: svg.muted }))
  }

  var y = header_y
  for row in rows {
    is_total = row.year is none
    rule = Pen { color: if is_total { svg.muted } else { svg.faint } }
    parts.push(svg.line(svg.left, y + 8.0, svg.right, y + 8.0, rule))
    y += row_height
    for column in columns {
      parts.push(column.write(y, column.cell(history, benchmark, row, scale), Font {
        is_bold: is_total,
      }))
    }
  }

  Block { height: y + 28.0, body: Html.join(parts) }
}

fn amounts_shown(history: History, row: Row) -> List<Money> {
  Bridge { investments, contributions, payouts, .. } = row.amounts
  [history.value(row.from), investments, contributions, payouts, history.value(row.to)]
}

fn Column.write(self, y: F64, words: Str, font: Font) -> Html {
  svg.text(svg.left + @offset, y, words, Font { ..font, anchor: @anchor })
}

fn Column.cell(self, history: History, benchmark: Benchmark?, row: Row, scale: Scale) -> Text {
  match self {
    :year => row.year.map(year => "{year}") else "Total"
    :from => wording.date(history.date(row.from))
    :to => wording.date(history.date(row.to))
    :opening => scale.amount(history.value(row.from))
    :investments => scale.change(row.amounts.investments)
    :contributions => scale.change(row.amounts.contributions)
    :payouts => scale.change(-row.amounts.payouts)
    :closing => scale.amount(history.value(row.to))
    :fund_return => wording.growth(row.fund_return)
    :benchmark =>
      row.benchmark_return(history, benchmark).map(ratio => wording.growth(ratio)) else "no data"
    :depth => if row.left.is_below_one() { wording.depth(row.left) } else { "0.0%" }
    :gain_needed => row.gain_needed().map(gain => wording.growth(gain)) else "n/a"
  }
}
