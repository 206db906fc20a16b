table Heading | written: Str | column: Str {
  date        | "date"       | "date"
  loud_date   | " DATE "     | "date"
  level       | "Level"      | "level"
  note        | "note"       | ""
  loud_note   | "NOTE"       | ""
  blank       | ""           | ""
}

type Headings = List<Heading> where it.size <= 4

// Each cell holds its own position.
test "a sheet is read just when each column that's needed is there once" (
  before: Headings,
  after: Headings,
  row_is_uneven: Bool,
) {
  var headings: List<Heading> = before
  headings.push(:level)
  headings.extend(after)
  cells = List.filled_by(headings.size + if row_is_uneven { 1 } else { 0 }, at => "{at}")
  text = "{headings.map(heading => heading.written).join(",")}\n{cells.join(",")}\n"
  needed = ["date", "level"]
  if row_is_uneven or needed.any(name => headings.count(heading => heading.column == name) != 1) {
    expect rows(text, needed) fails Mistake { .. }
    return
  }

  [row] = rows(text, needed) else panic("it has one row")
  for name in needed {
    expect row.cell(name).to_int() == headings.find_where(heading => heading.column == name)
  }
}
