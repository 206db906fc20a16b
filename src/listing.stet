// Lists every episode as CSV, the worst first.
import csv
import time { Date }
import ./history { History }
import ./ledger { Money }
import ./ranking

data Line {
  rank: Int,
  peak: Date,
  low: Date,
  recovered: Date?,
  days_to_recover: Int?,
  depth_percent: Text,
  investments: Money,
  contributions: Money,
  payouts: Money,
  change_in_value: Money,
}

Line is csv.Csv

pub fn render(history: History) -> Text {
  var writer = csv.Writer.for_programs(',', line_ending: :lf)
  writer.write_header<Line>()
  for at, episode in ranking.worst_first(history) {
    fall = history.fall(episode)
    line = Line {
      rank: at + 1,
      peak: history.date(episode.peak),
      low: history.date(episode.low),
      recovered: episode.recovery.map(recovery => history.date(recovery)),
      days_to_recover: history.days_to_recover(episode),
      depth_percent: (episode.depth * 100.0).to_fixed(2),
      investments: fall.investments,
      contributions: fall.contributions,
      payouts: fall.payouts,
      change_in_value: fall.change,
    }

    writer.write_record(line) catch _ { panic("each field fits in a cell") }
  }

  writer.take_text()
}
