// Puts the whole picture together.
import markup
import ./benchmark { Benchmark }
import ./date_words
import ./depth_panel
import ./falls_table
import ./history { History }
import ./percent
import ./recovery_panel
import ./svg { Block, Font }
import ./worst
import ./years { YearEnd }
import ./years_table

const estimate_note = "Some money moved between valuations, so the depths and recovery dates are "
  + "estimates (Modified Dietz)."

pub fn render(
  title: Str,
  history: History,
  benchmark: Benchmark?,
  count: worst.Count,
  year_end: YearEnd? = none,
) -> Text {
  picked = worst.pick(history, count)
  var blocks: List<Block> = [header(title, history), depth_panel.draw(history, picked)]
  if picked.is_empty() {
    blocks.push(note("With no episodes, there are no recoveries to compare."))
  } else {
    blocks.push(recovery_panel.draw(history, picked, benchmark))
    blocks.push(falls_table.draw(history, picked))
  }

  if year_end is some(end) { blocks.push(years_table.draw(history, benchmark, end)) }
  if history.fund.is_estimated { blocks.push(note(estimate_note)) }
  svg.document(title, blocks)
}

fn header(title: Str, history: History) -> Block {
  // A long title is set smaller, to stay on the page.
  full = Font { size: 26.0, is_bold: true }
  overflow = max(svg.text_width(title, full) / (svg.right - svg.left), 1.0)
  body = Html.join([
    svg.text(svg.left, 48.0, title, Font { ..full, size: full.size / overflow }),
    svg.text(svg.left, 73.0, summary(history), Font { size: 14.0, color: svg.muted }),
  ])

  Block { height: 92.0, body }
}

fn summary(history: History) -> Text {
  opening = date_words.full(history.date(history.opening))
  dates = "{opening} to {date_words.full(history.date(history.last()))}"
  episodes = history.episodes()
  latest = episodes.last() else return "{dates}. The investments never fell below a peak."
  count = episodes.size.with_noun("episode", "episodes")
  if latest.recovery is not none { return "{dates}. {count}, and none is unfinished." }
  depth = percent.of_depth(history.left(history.last()))
  peak = date_words.full(history.date(latest.peak))
  "{dates}. {count}. The latest is unfinished, at {depth} from the peak of {peak}."
}

fn note(words: Str) -> Block {
  Block { height: 32.0, body: svg.text(svg.left, 8.0, words, Font { color: svg.muted }) }
}
