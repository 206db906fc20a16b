// The table that splits each of the worst falls into investment losses and payments.
import ./chart_table { Cell, Heading, Line, ends_at, starts_at }
import ./date_words
import ./history { History }
import ./percent
import ./scale { Scale }
import ./svg { Block, Font }
import ./worst { Ranked }

table Column    | heading: Heading {
  rank          | starts_at("", 0.0)
  peak          | starts_at("Peak", 40.0)
  low           | starts_at("Low", 150.0)
  regained      | starts_at("Peak regained", 260.0)
  depth         | ends_at("Depth", 440.0)
  investments   | ends_at("Investments", 590.0)
  payouts       | ends_at("Pensions paid", 720.0)
  contributions | ends_at("Contributions", 845.0)
  change        | ends_at("Change in value", 980.0)
}

pub fn draw(history: History, worst: [Ranked]) -> Block {
  scale = scale_for(history, worst)
  headings = Column.all.map(column => column.heading)
  chart_table.draw("What moved the value, from each peak to its low", headings, worst, ranked => {
    cells = Column.all.map(column => {
      Cell { words: column.cell(history, ranked, scale), font: column.font(ranked) }
    })

    Line { cells }
  })
}

fn scale_for(history: History, worst: [Ranked]) -> Scale {
  Scale(worst.flat_map(ranked => history.fall(ranked.episode).amounts()))
}

fn Column.font(self, ranked: Ranked) -> Font {
  is_marked = self is :rank | :depth | :investments
  if is_marked { Font { color: ranked.color, is_bold: true } } else { Font {} }
}

fn Column.cell(self, history: History, ranked: Ranked, scale: Scale) -> Text {
  episode = ranked.episode
  fall = history.fall(episode)
  match self {
    :rank => "#{ranked.rank}"
    :peak => date_words.full(history.date(episode.peak))
    :low => date_words.full(history.date(episode.low))
    :regained =>
      episode.recovery.map(recovery => date_words.full(history.date(recovery))) else "not yet"
    :depth => percent.of_depth(history.left(episode.low))
    :investments => scale.change(fall.investments)
    :payouts => scale.change(-fall.payouts)
    :contributions => scale.change(fall.contributions)
    :change => scale.change(fall.change)
  }
}
