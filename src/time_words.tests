test outcome {
  1    => "recovered in 1 day"
  58   => "recovered in 58 days"
  59   => "recovered in 2 months"
  700  => "recovered in 23 months"
  730  => "recovered in 2.0 years"
  none => "not yet recovered"
}
