// Lists the period's episodes as CSV, the worst first.
import csv
import time { Date }
import ./history { History }
import ./ledger { Money }
import ./ranking

data Line {
  rank: Int,
  peak: Date,
  low: Date,
  recovered: Date?,
  days_to_recover: Int?,
  depth_percent: Text,
  investments: Money,
  contributions: Money,
  payouts: Money,
  change_in_value: Money,
  estimated: Text?,  // This has to be none if its column is left out.
}

Line is csv.Csv

// The `estimated` column is there only if estimates were allowed. Like the chart's note, it's about
// the whole ledger, since one estimate can move every later peak and rank.
pub fn render(history: History, may_estimate: Bool) -> Text {
  var writer = csv.Writer.for_programs(',', line_ending: :lf)
  columns = csv.column_names<Line>().filter(name => may_estimate or name != "estimated")
  writer.write_row(columns)
  writer.use_header(columns)
  answer = if history.fund.is_estimated { "yes" } else { "no" }
  for at, episode in ranking.worst_first(history) {
    fall = history.fall(episode)
    line = Line {
      rank: at + 1,
      peak: history.date(episode.peak),
      low: history.date(episode.low),
      recovered: episode.recovery.map(recovery => history.date(recovery)),
      days_to_recover: history.days_to_recover(episode),
      depth_percent: (episode.depth * 100.0).to_fixed(2),
      investments: fall.investments,
      contributions: fall.contributions,
      payouts: fall.payouts,
      change_in_value: fall.change,
      estimated: if may_estimate { answer } else { none },
    }

    writer.write_record(line) catch _ { panic("each field fits in a cell") }
  }

  writer.take_text()
}
