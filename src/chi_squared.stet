// The chi-squared distribution.

// Returns the chance that a value with `df` degrees of freedom is `statistic` or more.
pub fn upper_tail(statistic: F64, df: Int) -> F64 {
  require statistic >= 0.0, df >= 1

  half = statistic / 2.0
  if half == 0.0 { return 1.0 }

  // Every two degrees of freedom add a term. Its factors would overflow, so it's made of
  // logarithms.
  var tail = if df % 2 == 1 { half.sqrt().erfc() } else { 0.0 }
  for lower_df in df % 2..df by 2 {
    power = F64(lower_df) / 2.0
    tail += (power * half.ln() - half - (power + 1.0).ln_gamma()).exp()
  }

  tail
}
