// What the two input files share: CSV with named columns, and mistakes that are reported by line.
import csv
import time { Date }

// Something wrong with an input. It has no line if it's about the whole file.
pub data Mistake { line: Int?, message: Text }

pub type Row { pub readonly line: Int, cells: Map<Text, Text> }

// Every column has to be there, even if it's empty. Otherwise a misspelled heading would drop the
// payouts, and they'd be drawn as losses.
pub fn rows(text: Str, columns: [Str]) -> List<Row> {
  read_rows(text, columns) catch csv.ParseError(e) {
    fail Mistake { line: e.line, message: "{e.kind.message()}" }
  }
}

fn read_rows(text: Str, columns: [Str]) -> List<Row> {
  var reader = csv.named_reader(text, ',')
  reader.rename_columns(name => name.trim().lower_ascii())
  if columns.first_where(column => not reader.names.any(name => name == column)) is some(missing) {
    fail Mistake {
      line: none,
      message: "there's no {missing} column (the heading needs {columns.join(",")})",
    }
  }

  var found = List<Row>()
  while reader.next() {
    if reader.row.all(cell => cell.is_blank()) { continue }
    var cells = Map<Text, Text>()
    for column in columns {
      cell = reader.get(column) else panic("the heading has every column")
      cells[column] = cell.trim()
    }

    found.push(Row { line: reader.line, cells })
  }

  found
}

pub fn Row.cell(self, column: Str) -> Str {
  @cells.get(column) else panic("this column was passed to `rows`")
}

pub fn Row.date(self) -> Date {
  Date.parse(@cell("date")) else fail @mistake("date must be a real date, written as YYYY-MM-DD")
}

pub fn Row.mistake(self, message: Str) -> Mistake { Mistake { line: @line, message } }
