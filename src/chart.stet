// Puts the whole picture together.
import ./benchmark { Benchmark }
import ./depth_panel
import ./falls_table
import ./history { History }
import ./recovery_panel
import ./svg { Block, Font }
import ./worst

const title = "Pension fund underwater chart"

pub fn render(history: History, benchmark: Benchmark?, count: worst.Count) -> Text {
  picked = worst.pick(history, count)
  heading = svg.text(svg.left, 48.0, title, Font { size: 26.0, is_bold: true })
  var blocks: List<Block> = [
    Block { height: 64.0, body: heading },
    depth_panel.draw(history, picked),
  ]
  if not picked.is_empty() {
    blocks.push(recovery_panel.draw(history, picked, benchmark))
    blocks.push(falls_table.draw(history, picked))
  }

  svg.document(title, blocks)
}
