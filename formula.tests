test evaluate {
  [], 7                                   => 7
  [:times(4), :plus(10)], 3               => 22
  [:plus(10), :times(4)], 3               => 52
  [:over(60)], 125                        => 2
  [:over(60)], -1                         => -1
  [:modulo(60)], -1                       => 59
  [:clamp(Range { low: 0, high: 9 })], 12 => 9
}

test accepted_range {
  [], any_i32                             => any_i32
  [:plus(1)], any_i32                     => Range { low: -0x8000_0001, high: 0x7fff_fffe }
  [:times(-1)], any_int                   => Range { low: -0x7fff_ffff_ffff_ffff, high: 0x7fff_ffff_ffff_ffff }
  [:times(3)], Range { low: -7, high: 7 } => Range { low: -2, high: 2 }
  [:times(3)], Range { low: 1, high: 2 }  => none
  [:over(10)], Range { low: -1, high: 1 } => Range { low: -10, high: 19 }
  [:modulo(60)], any_i32                  => any_int
  [:modulo(1 << 32)], any_i32             => none
}

// The plain version works in 128 bits, and looks for an overflow after each step.
fn exact_answer(steps: [Step], value: Int) -> Int? {
  var number = i128(value)
  for step in steps {
    number = match step {
      :plus(amount) => number + amount
      :times(factor) => number * factor
      :over(divisor) => number.floor_div(divisor)
      :modulo(divisor) => number.floor_mod(divisor)
      :clamp(range) => number.clamp(range.low, range.high)
    }

    if not Int.min_value() <= number <= Int.max_value() { return none }
  }

  Int(number)
}

type FewSteps = List<Step> where it.size <= 4

test "a value is accepted exactly if its answer fits" (steps: FewSteps, other: Int) {
  range = accepted_range(steps, any_i32) else {
    if not steps.any(step => step is :modulo(_)) {
      expect not (exact_answer(steps, other) is some(answer) and any_i32.has(answer))
    }

    return
  }

  edges = [range.low.saturating_sub(1), range.low, range.high, range.high.saturating_add(1), other]
  for value in edges {
    answer = exact_answer(steps, value)
    expect range.has(value) == (answer is some(number) and any_i32.has(number))
    if not range.has(value) { continue }
    expect evaluate(steps, value) == answer
    if Linear.of(steps) is some(linear) { expect Int(i32.wrap(linear.word_for(value))) == answer }
  }
}

test "a folded formula is straight over the values that it accepts" (steps: List<Step>) {
  kept = steps.filter(step => step is :plus(_) | :times(_))
  for count in 0..=kept.size {
    linear = Linear.of(kept[..count]) else panic("the steps only add and multiply")
    accepts = accepted_range(kept[..count], any_i32) else continue
    expect linear.is_straight_over(accepts)
  }
}

test "a folded formula wraps around just outside the values that it accepts" {
  factor = each(1, -1, 2, -1000, 0x7fff_ffff, 0x8000_0000, 0xffff_ffff, -0xffff_ffff)
  steps = [Step.times(factor), :plus(-0x8000_0000)]
  linear = Linear.of(steps) else panic("the steps only add and multiply")
  accepts = accepted_range(steps, any_i32) else panic("zero is accepted")
  expect linear.is_straight_over(accepts)
  expect not linear.is_straight_over(Range { ..accepts, low: accepts.low - 1 })
  expect not linear.is_straight_over(Range { ..accepts, high: accepts.high + 1 })
  expect not linear.is_straight_over(any_int)
}
