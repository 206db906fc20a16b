// Puts the whole picture together.
import ./benchmark { Benchmark }
import ./depth_panel
import ./falls_table
import ./history { History }
import ./recovery_panel
import ./svg { Block, Font }
import ./worst

const title = "Pension fund underwater chart"
const estimate_note = "Some money moved between valuations, so the depths and recovery dates are estimates (Modified Dietz)."

pub fn render(history: History, benchmark: Benchmark?, count: worst.Count) -> Text {
  picked = worst.pick(history, count)
  heading = svg.text(svg.left, 48.0, title, Font { size: 26.0, is_bold: true })
  var blocks: List<Block> = [
    Block { height: 64.0, body: heading },
    depth_panel.draw(history, picked),
  ]
  if not picked.is_empty() {
    blocks.push(recovery_panel.draw(history, picked, benchmark))
    blocks.push(falls_table.draw(history, picked))
  }

  if history.fund.is_estimated { blocks.push(note(estimate_note)) }
  svg.document(title, blocks)
}

fn note(words: Str) -> Block {
  Block { height: 32.0, body: svg.text(svg.left, 8.0, words, Font { color: svg.muted }) }
}
