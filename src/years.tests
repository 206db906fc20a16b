import ./samples { date }

fn year_end(text: Str) -> YearEnd { YearEnd.read(text) else panic("a test's year end is valid") }

test "a year end is a real day, written as MM-DD" {
  real = each("01-01", "02-29", "03-31", "12-31")
  expect year_end(real).text() == real
  expect YearEnd.read(each("02-30", "04-31", "13-01", "00-10", "03-00", "3-31", "2020-03-31", ""))
    is none
}

fn year_named(end: Str, day: Str) -> Int { year_end(end).year_of(date(day)) }

test year_named {
  "03-31", "2020-03-31" => 2020
  "03-31", "2020-04-01" => 2021
  "12-31", "2020-12-31" => 2020
  "01-01", "2020-01-02" => 2021
  "02-29", "2020-02-29" => 2020
  "02-29", "2021-02-28" => 2021
  "02-29", "2021-03-01" => 2022
  "02-28", "2020-02-29" => 2021
  "03-31", "9999-12-31" => 10000
}
