import ./samples { date }

const heading = "date,value,contribution,payout\n"

// Returns the line that's blamed, if the rows are refused.
fn refused_line(rows: Str) -> Int? {
  _ = read("{heading}{rows}") catch mistake { return mistake.line }
  none
}

test "rows come in any order, and those for one date are merged" {
  expect read("{heading}2020-02-29,,5,1\n2020-01-31,100,,\n2020-02-29,90.50,2,3.25\n") == [
    Day { line: 3, date: date("2020-01-31"), value: 100 },
    Day { line: 4, date: date("2020-02-29"), value: 90.50, contribution: 7, payout: 4.25 },
  ]
}

test "a spreadsheet's export is read" {
  expect read(
    "\u{feff}Payout,Note, Date ,Value,Contribution\r\n3,\"a, b\",2020-01-31, 7 ,\r\n,,,,\r\n"
  ) == [Day { line: 2, date: date("2020-01-31"), value: 7, payout: 3 }]
}

test "two columns of notes are ignored, as one is" {
  expect read("date,value,Note,contribution,payout,Note\n2020-01-31,7,audited,,3,late\n")
    == [Day { line: 2, date: date("2020-01-31"), value: 7, payout: 3 }]
}

test "a misspelled column isn't taken for an empty one" {
  expect read("date,value,contribution,payouts\n") fails Mistake {
    line: none,
    message: "there's no payout column (the heading needs date,value,contribution,payout)",
  }
}

test refused_line {
  "2020-01-31,10000000000000000,,"    => none
  "2020-01-31,10000000000000000.01,," => 2
  "2021-02-29,1,,"                    => 2
  ",1,,"                              => 2
  "2020-01-31,1.005,,"                => 2
  "2020-01-31,1,,-1"                  => 2
  "2020-01-31,1,ten,"                 => 2
  "2020-01-31,1,000,,"                => 2
  "2020-01-31,1,5"                    => 2
  "2020-01-31,1,,\n2020-01-31,1,,"    => 3
  "2020-01-31,,,10000000000000000\n2020-01-31,,,0.01" => 3
}

test "a point between thousands, or a spreadsheet's rounded figure, isn't taken for an amount" {
  expect refused_line(each("2020-01-31,1,,5.000", "2020-01-31,1.23457E+11,,")) == 2
}

test "an amount is read just when it's written in full, with at most two decimals" {
  whole = each("0", "7", "012", "450")
  decimals = each("", ".", ".0", ".5", ".00", ".25", ".000", ".250", ".255", ".2500")
  ending = each("", "e0", "e3", "E+11", "E-1", "k")
  var cells: List<Text> = ["1", "1", "1"]
  column = each(0..3)
  cells[column] = "{whole}{decimals}{ending}"
  row = "2020-01-31,{cells.join(",")}"
  if decimals.size > 3 or not ending.is_empty() {
    expect refused_line(row) == 2
    return
  }

  day = read("{heading}{row}")[0]
  amounts: List<Amount?> = [day.value, day.contribution, day.payout]
  expect amounts[column]?.units == "{whole}{decimals.trim_prefix(".").pad_end(2, '0')}".to_int()
}

test "a date on which nothing happened is left out" {
  expect read("{heading}2020-01-31,,0,\n").is_empty()
}
