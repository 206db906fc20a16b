// Reads a table back from the chart or from a list, so that a test can ask for cells by their
// headings.
import ./picture { only }

// Each row has a cell for each heading.
pub data Grid { headings: List<Text>, rows: List<List<Text>> }

pub fn of_list(csv: Str) -> Grid {
  lines = csv.lines().map(line => line.split(',').map(cell => "{cell}"))
  expect lines.all(line => line.size == lines[0].size)
  Grid { headings: lines[0], rows: lines[1..] }
}

pub fn of_falls(page: Str) -> Grid {
  of_panel(page, "What moved the value, from each peak to its low")
}

pub fn of_years(page: Str) -> Grid { of_panel(page, "Scheme year by scheme year") }

// The headings are the first line under the title, and each cell stands directly under its own.
fn of_panel(page: Str, title: Str) -> Grid {
  panel = picture.panel(page, title)
  var line_starts = panel.all("text").sorted_by(text => text.spot().y)
  line_starts.dedup_by(text => text.spot().y)
  headings = panel.row(line_starts[1])
  rows = line_starts[2..].map(start => {
    cells = panel.row(start)
    expect cells.size == headings.size
    headings.map(heading => only(cells.filter(cell => cell.spot().x == heading.spot().x)).words)
  })

  Grid { headings: headings.map(heading => heading.words), rows }
}

fn Grid.place(self, heading: Str) -> Size {
  @headings.find_where(each => each == heading) else panic("the table has this column")
}

// Each row's cells under these headings, with "|" between them.
pub fn Grid.under(self, headings: [Str]) -> List<Text> {
  @rows.map(row => headings.map(heading => row[@place(heading)]).join("|"))
}

// Each whole row, with each cell named by its heading.
pub fn Grid.labeled(self) -> List<Text> {
  @rows.map(row => List.filled_by(row.size, at => "{@headings[at]}: {row[at]}").join(", "))
}

pub fn Grid.without(self, unwanted: [Str]) -> Grid {
  headings = @headings.filter(heading => not unwanted.any(each => each == heading))
  Grid { headings, rows: @rows.map(row => headings.map(heading => row[@place(heading)])) }
}
