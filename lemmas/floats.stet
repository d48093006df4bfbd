// Facts about floats alone. Each says that rounding keeps two results in order.

pub proof fn addition_never_rises(a: F64, b: F64, less_a: F64, less_b: F64) {
  require 0.0 <= less_a <= a, 0.0 <= less_b <= b
  claim less_a + less_b <= a + b

  // Rounding keeps the order when one side changes, so change them one at a time.
  prove less_a + less_b <= a + less_b
  prove a + less_b <= a + b
}

pub proof fn product_never_rises(a: F64, less_a: F64, factor: F64) {
  require 0.0 <= less_a <= a <= 1e20, 0.0 <= factor <= 1e20
  claim 0.0 <= less_a * factor <= a * factor
}

pub proof fn quotient_never_rises(a: F64, less_a: F64, divisor: F64) {
  require 0.0 <= less_a <= a <= 1e20, 0.01 <= divisor <= 1e20
  claim 0.0 <= less_a / divisor <= a / divisor
}
