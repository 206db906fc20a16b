import ./samples { fraction }

fn depth_after_losing(lost: Int, whole: Int) -> Text { depth(fraction(whole - lost, whole)) }

test depth_after_losing {
  34_949, 100_000 => "−34.9%"
  315, 10_000     => "−3.2%"
  1, 10_000       => "under 0.1%"
}

test "a percentage is rounded once, and never to minus zero" {
  (part, whole, expected) = each(
    (126, 100, "26.00"),
    (0, 7, "-100.00"),
    (99_999, 100_000, "0.00"),
    (99_995, 100_000, "-0.01"),
    (101_005, 100_000, "1.01"),
    (1_000_000_000_000_000_000, 1, "99999999999999999900.00"),
  )

  expect percent(fraction(part, whole), 2) == expected
}

test outcome {
  1    => "recovered in 1 day"
  58   => "recovered in 58 days"
  59   => "recovered in 2 months"
  700  => "recovered in 23 months"
  730  => "recovered in 2.0 years"
  none => "not yet recovered"
}
