// Facts about floats alone. Each says that rounding keeps two results in order.

pub proof fn addition_never_rises(a: F64, b: F64, less_a: F64, less_b: F64) {
  require 0.0 <= less_a <= a, 0.0 <= less_b <= b
  claim less_a + less_b <= a + b

  // Rounding keeps the order when one side changes, so change them one at a time.
  prove less_a + less_b <= a + less_b
  prove a + less_b <= a + b
}

pub proof fn product_never_rises(a: F64, less_a: F64, factor: F64) {
  require 0.0 <= less_a <= a <= 1e20, 0.0 <= factor <= 1e20
  claim 0.0 <= less_a * factor <= a * factor
}

pub proof fn quotient_never_rises(a: F64, less_a: F64, divisor: F64) {
  require 0.0 <= less_a <= a <= 1e20, 0.01 <= divisor <= 1e20
  claim 0.0 <= less_a / divisor <= a / divisor
}

pub proof fn portion_never_rises(whole: F64, share: F64, less_whole: F64, less_share: F64) {
  require 0.0 <= less_whole <= whole <= 1e9, 0.0 <= less_share <= share <= 1.0
  claim less_whole * less_share <= whole * share

  // Rounding keeps the order when one side changes, so change them one at a time.
  prove less_whole * less_share <= whole * less_share
  prove whole * less_share <= whole * share
}

pub proof fn quotient_falls(dividend: F64, small: F64, large: F64) {
  require 1.0 <= dividend <= 1e10, 1.0 <= small <= large <= 1e10
  claim 1.0 - dividend / small <= 1.0 - dividend / large
}
