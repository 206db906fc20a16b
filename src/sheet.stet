// What the two input files share: CSV with named columns, and mistakes that are reported by line.
import csv
import time { Date }

// Something wrong with an input. It has no line if it's about the whole file.
pub data Mistake { line: Int?, message: Text }

pub type Row { pub readonly line: Int, cells: Map<Text, Text> }

// Every column has to be there, even if it's empty. Otherwise a misspelled heading would drop the
// payouts, and they'd be drawn as losses.
pub fn rows(text: Str, columns: [Str]) -> List<Row> {
  read_rows(text, columns) catch csv.ParseError(e) {
    fail Mistake { line: e.line, message: "{e.kind.message()}" }
  }
}

// The heading is read as a plain row, since `csv.named_reader` would refuse a repeated name even
// among the columns that are ignored.
fn read_rows(text: Str, columns: [Str]) -> List<Row> {
  var reader = csv.reader(text, ',')
  names: List<Text> = if reader.next() {
    reader.row.map(name => name.trim().lower_ascii())
  } else {
    []
  }

  places = columns.map(column => {
    if names.count(name => name == column) > 1 {
      fail Mistake { line: reader.line, message: "there's more than one {column} column" }
    }

    names.find_where(name => name == column) else fail Mistake {
      line: none,
      message: "there's no {column} column (the heading needs {columns.join(",")})",
    }
  })

  var found = List<Row>()
  while reader.next() {
    if reader.row.size != names.size {
      fail csv.ParseError { line: reader.line, kind: :wrong_cell_count }
    }

    if reader.row.all(cell => cell.is_blank()) { continue }
    var cells = Map<Text, Text>()
    for at, column in columns { cells[column] = reader.row[places[at]].trim() }
    found.push(Row { line: reader.line, cells })
  }

  found
}

pub fn Row.cell(self, column: Str) -> Str {
  @cells.get(column) else panic("this column was passed to `rows`")
}

pub fn Row.date(self) -> Date {
  Date.parse(@cell("date")) else fail @mistake("date must be a real date, written as YYYY-MM-DD")
}

pub fn Row.mistake(self, message: Str) -> Mistake { Mistake { line: @line, message } }
