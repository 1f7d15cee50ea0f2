// Why a shortcut gives the same answer as its formula's steps.

part of shortcut

spec fn Fraction.quotient(self, value: Int) -> Int {
  (value * @factor + @offset).floor_div(@divisor)
}

spec fn Fraction.answer(self, value: Int) -> Int {
  if @low is some(low) and @high is some(high) {
    clamped(@quotient(value), low, high)
  } else {
    @quotient(value)
  }
}

spec fn clamped(number: Int, low: Int, high: Int) -> Int { max(low, min(number, high)) }

proof fn quotient_of_quotient(number: Int, first: Int, second: Int) {
  require first > 0, second > 0
  claim number.floor_div(first).floor_div(second) == number.floor_div(first * second)
}

proof fn clamp_moves_last(step: Step, number: Int, low: Int, high: Int) {
  require step is :plus(_) | :times(_) | :over(_), low <= high

  spec a = step.exact(low)
  spec b = step.exact(high)
  claim step.exact(clamped(number, low, high)) == clamped(step.exact(number), min(a, b), max(a, b))
}

proof fn fixed_point_is_exact(factor: Int, offset: Int, divisor: Int, reach: Int, n: Int) {
  require divisor > 0, -reach <= n <= reach, reach <= one / divisor / 2 - 1

  spec fixed = n * (factor * one).ceil_div(divisor) + (offset * one).ceil_div(divisor) + reach
  claim fixed >> 32 == (n * factor + offset).floor_div(divisor)

  factor_error = (factor * one).ceil_div(divisor) * divisor - factor * one
  offset_error = (offset * one).ceil_div(divisor) * divisor - offset * one
  prove 0 <= factor_error < divisor, 0 <= offset_error < divisor
  prove -reach * divisor <= n * factor_error <= reach * divisor
  error = n * factor_error + offset_error + reach * divisor

  // Scaled by the divisor, the fixed-point sum is the exact one plus an error, which is too small
  // to reach the next whole number.
  prove fixed * divisor == (n * factor + offset) * one + error
  prove 0 <= error < one
  quotient = (n * factor + offset).floor_div(divisor)
  prove quotient * divisor <= n * factor + offset <= quotient * divisor + divisor - 1
}

proof fn quotient_fits(factor: Int, offset: Int, divisor: Int, reach: Int, n: Int) {
  require divisor > 0, -reach <= n <= reach, offset.abs() <= any_i32.high
  require reach <= (any_i32.high * divisor - offset.abs()) / max(factor.abs(), 1)
  claim any_i32.covers((n * factor + offset).floor_div(divisor))

  prove reach * max(factor.abs(), 1) <= any_i32.high * divisor - offset.abs()
  prove (n * factor).abs() <= reach * max(factor.abs(), 1)
}
