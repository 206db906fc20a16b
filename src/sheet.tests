table Heading | written: Str | column: Str {
  date        | "date"       | "date"
  loud_date   | " DATE "     | "date"
  level       | "Level"      | "level"
  note        | "note"       | ""
  loud_note   | "NOTE"       | ""
  blank       | ""           | ""
}

type Headings = List<Heading> where it.size <= 4

// Each cell holds its own position.
test "a sheet is read just when each column that's needed is there once" (
  before: Headings,
  after: Headings,
  row_is_uneven: Bool,
) {
  var headings: List<Heading> = before
  headings.push(:level)
  headings.extend(after)
  cells = List.filled_by(headings.size + if row_is_uneven { 1 } else { 0 }, at => "{at}")
  text = "{headings.map(heading => heading.written).join(",")}\n{cells.join(",")}\n"
  needed = ["date", "level"]
  if row_is_uneven or needed.any(name => headings.count(heading => heading.column == name) != 1) {
    expect rows(text, needed) fails Mistake { .. }
    return
  }

  [row] = rows(text, needed) else panic("it has one row")
  for name in needed {
    expect row.cell(name).to_int() == headings.find_where(heading => heading.column == name)
  }
}

table Note | written: Str {
  empty    | ""
  plain    | "audited"
  quoted   | `"audited"`
  escaped  | `"the ""final"" figure"`
  ditto    | `"`
}

type Notes = List<Note> where 1 <= it.size <= 6
type Place = Int where 0 <= it <= 2

test "every row is read, or else the sheet is refused at the first that's hidden" (
  notes: Notes,
  date_place: Place,
  note_place: Place,
  has_crlf: Bool,
) {
  var text = ""
  for day in 0..=notes.size {
    var cells: List<Text> = [if day == 0 { "level" } else { "{day}" }]
    cells.insert(date_place % 2, if day == 0 { "Date" } else { " 2020-01-0{day} " })
    cells.insert(note_place, if day == 0 { "note" } else { notes[day - 1].written })
    text.add("{cells.join(",")}{if has_crlf { "\r\n" } else { "\n" }}")
  }

  ditto = notes.find(:ditto) else {
    levels = rows(text, ["date", "level"]).map(row => "{row.cell("level")}")
    expect levels == List.filled_by(notes.size, at => "{at + 1}")
    return
  }

  // A ditto mark in the last row hides no other, but it's never closed.
  is_last = ditto == notes.size - 1
  expect rows(text, ["date", "level"]) fails Mistake(mistake)
    and mistake.line == ditto + (if is_last { 2 } else { 3 })
    and (is_last or mistake.message.contains("2020-01-0{ditto + 2}"))
}

test "a ditto mark in the heading can't hide a row either" {
  expect rows("date,\"\n2020-01-31,\"\n2020-02-29,\n", ["date"]) fails Mistake { line: 2, .. }
}

table Word | written: Str | is_date: Bool {
  prose    | " and fees"  | false
  date     | "2020-02-29" | true
  unreal   | "2021-02-29" | false
  quoted   | `""a""`      | false
}

type Words = List<Word> where it.size <= 4

test "a note of several lines is refused just if one of them looks like a row" (
  inner_lines: [Words; 2],
) {
  inside = inner_lines.map(words => words.map(word => word.written).join(",")).join("\n")
  text = "level,date,note\n\n1,2020-01-31,\"Restated\n{inside}\nlater\"\n2,2020-03-31,\n"
  if inner_lines.find_where(words => words.size == 3 and words[1].is_date) is some(at) {
    expect rows(text, ["date", "level"]) fails Mistake(mistake) and mistake.line == at + 4
  } else {
    expect rows(text, ["date", "level"]).map(row => row.line) == [3, 7]
  }
}

test "a stray quote that opens no cell is blamed on its own line" {
  note = each(`a 5" pipe`, `"a 5" pipe"`)
  expect rows("date,note\n2020-01-31,{note}\n2020-02-29,\n", ["date"]) fails Mistake { line: 2, .. }
}
