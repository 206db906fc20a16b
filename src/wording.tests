fn changes(amounts: [Money]) -> Text {
  amounts.map(each => unit_for(amounts).change(each)).join(" ")
}

test changes {
  [0]                      => "0"
  [-999.99]                => "−999.99"
  [9999.99, 0.01]          => "+9,999.99 +0.01"
  [-10_000, 50, -49.99]    => "−10.0k +0.1k 0.0k"
  [999_949, 999_999]       => "+999.9k +1,000.0k"
  [-1_214_000_000, -546_000_000, 526_000_000, -1_234_000_000] => "−1,214.0m −546.0m +526.0m −1,234.0m"
  [-23_400_000_000, 0]     => "−23.4bn 0"
  [10_000_000_000_000_000] => "+10,000.0tn"
}

test depth {
  0.34949 => "−34.9%"
  0.0001  => "under 0.1%"
}

test "a percentage is rounded once, and never to minus zero" {
  (part, whole, expected) = each(
    (126, 100, "26.00"),
    (0, 7, "-100.00"),
    (99_999, 100_000, "0.00"),
    (99_995, 100_000, "-0.01"),
    (101_005, 100_000, "1.01"),
    (1_000_000_000_000_000_000, 1, "99999999999999999900.00"),
  )

  expect percent(Share { part: Integer.from_int(part), whole: Integer.from_int(whole) }, 2)
    == expected
}

test outcome {
  1    => "recovered in 1 day"
  58   => "recovered in 58 days"
  59   => "recovered in 2 months"
  700  => "recovered in 23 months"
  730  => "recovered in 2.0 years"
  none => "not yet recovered"
}
