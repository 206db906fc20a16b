// The table that splits each of the worst falls into investment losses and payments.
import markup
import ./history { History }
import ./plot
import ./svg { Anchor, Block, Font, Pen }
import ./wording { Scale }
import ./worst { Ranked }

table Column    | title: Str        | offset: F64 | anchor: Anchor {
  rank          | ""                | 0.0         | :start
  peak          | "Peak"            | 40.0        | :start
  low           | "Low"             | 150.0       | :start
  regained      | "Peak regained"   | 260.0       | :start
  depth         | "Depth"           | 440.0       | :end
  investments   | "Investments"     | 590.0       | :end
  payouts       | "Pensions paid"   | 720.0       | :end
  contributions | "Contributions"   | 845.0       | :end
  change        | "Change in value" | 980.0       | :end
}

const header_y = 54.0
const row_height = 26.0

pub fn draw(history: History, worst: [Ranked]) -> Block {
  var parts: List<Html> = [plot.heading("What moved the value, from each peak to its low")]
  for column in Column.all {
    parts.push(column.write(header_y, column.title, Font { color: svg.muted }))
  }

  scale = scale_for(history, worst)
  var y = header_y
  for ranked in worst {
    parts.push(svg.line(svg.left, y + 8.0, svg.right, y + 8.0, Pen { color: svg.faint }))
    y += row_height
    for column in Column.all {
      is_marked = column is :rank | :depth | :investments
      font = if is_marked { Font { color: ranked.color, is_bold: true } } else { Font {} }
      parts.push(column.write(y, column.cell(history, ranked, scale), font))
    }
  }

  Block { height: y + 28.0, body: Html.join(parts) }
}

fn scale_for(history: History, worst: [Ranked]) -> Scale {
  wording.scale_for(worst.flat_map(ranked => history.fall(ranked.episode).amounts()))
}

fn Column.write(self, y: F64, words: Str, font: Font) -> Html {
  svg.text(svg.left + @offset, y, words, Font { ..font, anchor: @anchor })
}

fn Column.cell(self, history: History, ranked: Ranked, scale: Scale) -> Text {
  episode = ranked.episode
  fall = history.fall(episode)
  match self {
    :rank => "#{ranked.rank}"
    :peak => wording.date(history.date(episode.peak))
    :low => wording.date(history.date(episode.low))
    :regained =>
      episode.recovery.map(recovery => wording.date(history.date(recovery))) else "not yet"
    :depth => wording.depth(history.left(episode.low))
    :investments => scale.change(fall.investments)
    :payouts => scale.change(-fall.payouts)
    :contributions => scale.change(fall.contributions)
    :change => scale.change(fall.change)
  }
}
