// What the two input files share: CSV with named columns, and mistakes that are reported by line.
import csv
import time { Date }

// Something wrong with an input. It has no line if it's about the whole file.
pub data Mistake { line: Int?, message: Text }

pub type Row { pub readonly line: Int, cells: Map<Text, Text> }

// Every column has to be there, even if it's empty. Otherwise a misspelled heading would drop the
// payouts, and they'd be drawn as losses.
pub fn rows(text: Str, columns: [Str]) -> List<Row> {
  read_rows(text, columns) catch csv.ParseError(e) {
    fail Mistake { line: e.line, message: "{e.kind.message()}" }
  }
}

// The heading is read as a plain row, since `csv.named_reader` would refuse a repeated name even
// among the columns that are ignored.
fn read_rows(text: Str, columns: [Str]) -> List<Row> {
  var reader = csv.reader(text, ',')
  names: List<Text> = if reader.next() {
    reader.row.map(name => name.trim().lower_ascii())
  } else {
    []
  }

  places = columns.map(column => {
    if names.count(name => name == column) > 1 {
      fail Mistake { line: reader.line, message: "there's more than one {column} column" }
    }

    names.find_where(name => name == column) else fail Mistake {
      line: none,
      message: "there's no {column} column (the heading needs {columns.join(",")})",
    }
  })

  refuse_hidden_rows(text, names)
  var found = List<Row>()
  while reader.next() {
    if reader.row.size != names.size {
      fail csv.ParseError { line: reader.line, kind: :wrong_cell_count }
    }

    if reader.row.all(cell => cell.is_blank()) { continue }
    var cells = Map<Text, Text>()
    for at, column in columns { cells[column] = reader.row[places[at]].trim() }
    found.push(Row { line: reader.line, cells })
  }

  found
}

// Two ditto marks are valid CSV, and make one quoted cell of all that's between them. A row in
// there would be dropped, and its payouts drawn as a loss.
fn refuse_hidden_rows(text: Str, names: [Text]) {
  date_place = names.find_where(name => name == "date") else panic("every sheet needs its dates")
  var is_quoted = false
  for at, line in text.lines() {
    if is_quoted {
      cells = line.split(',').list()
      if cells.size == names.size and Date.parse(cells[date_place].trim()) is some(date) {
        message = "this looks like a row for {date}, but it starts inside a quoted cell: "
          + "check the quotation marks above it"
        fail Mistake { line: at + 1, message }
      }
    }

    if line.has('"') { is_quoted = ends_quoted(line, is_quoted) }
  }
}

// A quote opens a cell only at its start, and the next one that isn't doubled closes it.
fn ends_quoted(line: Str, starts_quoted: Bool) -> Bool {
  var is_quoted = starts_quoted
  for piece in line.split(',') {
    inside = if is_quoted { piece } else { piece.strip_prefix(`"`) else continue }
    is_quoted = not inside.replace(`""`, "").has('"')
  }

  is_quoted
}

pub fn Row.cell(self, column: Str) -> Str {
  @cells.get(column) else panic("this column was passed to `rows`")
}

pub fn Row.date(self) -> Date {
  Date.parse(@cell("date")) else fail @mistake("date must be a real date, written as YYYY-MM-DD")
}

pub fn Row.mistake(self, message: Str) -> Mistake { Mistake { line: @line, message } }
