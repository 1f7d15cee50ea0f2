// Formulas of one parameter, and the values that they can take without overflowing.
//
// A formula's accepted range is worked out once, when it's recorded. Binding then needs only two
// comparisons to know that every hole will fit.

pub type Positive = Int where it > 0

// All the numbers from low to high, including both.
pub data Range { low: Int, high: Int } where low <= high

internal const any_int = Range { low: Int.min_value(), high: Int.max_value() }
internal const any_i32 = Range { low: -0x8000_0000, high: 0x7fff_ffff }

// As a number, a flag is 1 while it's true.
internal const only_true = Range { low: 1, high: 1 }

pub fn Range.has(self, number: Int) -> Bool { @low <= number <= @high }

internal fn Range.overlap(self, other: Range) -> Range? {
  claim every n: Int {
    (result is some(both) and both.covers(n)) == (@covers(n) and other.covers(n))
  }

  ints_between(max(@low, other.low), min(@high, other.high))
}

internal type Step = plus(Int) | times(Int) | over(Positive) | modulo(Positive) | clamp(Range)

// Works out a formula, for a value that's in its accepted range.
internal fn evaluate(steps: [Step], value: Int) -> Int {
  claim result == exact(steps, value)

  var number = value
  for at, step in steps {
    invariant exact(steps[at..], number) == exact(steps, value)

    number = step.apply(number)
  }

  number
}

internal inline fn Step.apply(self, number: Int) -> Int {
  match self {
    :plus(amount) => number + amount
    :times(factor) => number * factor
    :over(divisor) => number.floor_div(divisor)
    :modulo(divisor) => number.floor_mod(divisor)
    :clamp(range) => number.clamp(range.low, range.high)
  }
}

// Returns the values for which no step overflows and the answer is in the target. It returns none
// if there aren't any, or if only some of a `modulo` step's remainders would do.
internal fn accepted_range(steps: [Step], target: Range) -> Range? {
  claim if result is some(accepted) {
    every n: Int { accepted.covers(n) == fits(steps, n, target) }
  }

  var range = target
  for at, step in reverse steps {
    // Working back from the target, the range is what the remaining steps accept.
    invariant every n: Int { range.covers(n) == fits(steps[at..], n, target) }

    range = try step.inputs_for(range)
  }

  range
}

fn Step.inputs_for(self, target: Range) -> Range? {
  claim never panics
  claim every n: Int {
    if any_int.covers(n) {
      match result {
        some(inputs) => inputs.covers(n) == target.covers(@exact(n))
        none => self is :modulo(_) or not target.covers(@exact(n))
      }
    }
  }

  low = i128(target.low)
  high = i128(target.high)
  match self {
    :plus(amount) => ints_between(low - amount, high - amount)
    :times(factor) if factor > 0 => multiples_between(low, high, factor)
    :times(factor) if factor < 0 => multiples_between(-high, -low, -i128(factor))
    :times(_) => if target.has(0) { any_int } else { none }
    :over(divisor) => ints_between(low * divisor, (high + 1) * divisor - 1)
    :modulo(divisor) => if target.has(0) and target.has(divisor - 1) { any_int } else { none }
    :clamp(limits) => {
      reached = try target.overlap(limits)
      Range {
        low: if reached.low == limits.low { any_int.low } else { reached.low },
        high: if reached.high == limits.high { any_int.high } else { reached.high },
      }
    }
  }
}

// Returns the numbers whose product with the factor is from low to high.
fn multiples_between(low: i128, high: i128, factor: i128) -> Range? {
  require factor > 0

  ints_between(-(-low).floor_div(factor), high.floor_div(factor))
}

fn ints_between(low: i128, high: i128) -> Range? {
  first = max(low, i128(any_int.low))
  last = min(high, i128(any_int.high))
  if first <= last { Range { low: Int(first), high: Int(last) } } else { none }
}

// A formula that only adds and multiplies, folded into one of each. Its arithmetic wraps, which
// gives the exact low 32 bits of the answer, and an accepted value's answer has no others.
internal data Linear { factor: u32, offset: u32 }

internal fn Linear.of(steps: [Step]) -> Linear? {
  claim if result is some(linear) {
    every n: Int { linear.word_for(n) == low_word(exact(steps, n)) }
  }

  var factor = u32(1), offset = u32(0)

  // These are the same two without wrapping.
  spec var whole_factor = 1
  spec var whole_offset = 0
  for at, step in steps {
    invariant factor == low_word(whole_factor) and offset == low_word(whole_offset)
    invariant every n: Int {
      exact(steps[at..], n * whole_factor + whole_offset) == exact(steps, n)
    }

    match step {
      :plus(amount) => {
        offset = offset +% u32.wrap(amount)
        spec whole_offset += amount
      }
      :times(by) => {
        (factor, offset) = (factor *% u32.wrap(by), offset *% u32.wrap(by))
        proof low_word_of_product(whole_factor, by)
        proof low_word_of_product(whole_offset, by)
        spec whole_factor *= by
        spec whole_offset *= by
      }
      else => return none
    }
  }

  Linear { factor, offset }
}

internal inline fn Linear.word_for(self, value: Int) -> u32 {
  claim result == low_word(value * @factor + @offset)

  u32.wrap(value) *% @factor +% @offset
}

// Says whether the words for these values, read as i32s, go up or down evenly and never wrap
// around. The slope comes from the first two, since the factor has lost its sign.
internal fn Linear.is_straight_over(self, values: Range) -> Bool {
  claim never panics
  claim if result {
    every n in values.low..=values.high { @is_on_line(values.low, n) }
  }

  if values.low == values.high { return true }
  first = i128(i32.wrap(@word_for(values.low)))
  slope = i128(i32.wrap(@word_for(values.low + 1))) - first
  last = first + slope * (i128(values.high) - values.low)
  if not (any_i32.low <= last <= any_i32.high) { return false }
  prove every n in values.low..=values.high { @is_on_line(values.low, n) } by {
    between_the_ends(self, values, n)
  }

  true
}

// Whether a formula's answer is inside a range, or if it's negated, outside it.
internal data Test { steps: List<Step> = [], range: Range, is_negated: Bool = false }

internal fn Test.passes(self, value: Int) -> Bool {
  claim result == @holds_for(value)

  @range.has(evaluate(@steps, value)) != @is_negated
}

// The claims above are written in terms of these definitions, whose arithmetic has no limits.

internal spec fn Range.covers(self, number: Int) -> Bool { @low <= number <= @high }

internal spec fn Step.exact(self, number: Int) -> Int {
  match self {
    :plus(amount) => number + amount
    :times(factor) => number * factor
    :over(divisor) => number.floor_div(divisor)
    :modulo(divisor) => number.floor_mod(divisor)
    :clamp(range) => max(range.low, min(number, range.high))
  }
}

internal spec fn exact(steps: [Step], value: Int) -> Int {
  if steps.size == 0 { value } else { exact(steps[1..], steps[0].exact(value)) }
}

internal spec fn Test.holds_for(self, value: Int) -> Bool {
  @range.covers(exact(@steps, value)) != @is_negated
}

// Whether each step is given an Int, and the last one's answer is in the target.
internal spec fn fits(steps: [Step], value: Int, target: Range) -> Bool {
  if steps.size == 0 { return target.covers(value) }
  any_int.covers(value) and fits(steps[1..], steps[0].exact(value), target)
}

// How a number is stored in a command. For one that fits in an i32, that's its two's complement.
internal spec fn low_word(number: Int) -> Int { number.floor_mod(1 << 32) }

internal proof fn low_word_of_product(a: Int, b: Int) {
  claim low_word(low_word(a) * low_word(b)) == low_word(a * b)
}

// The i32 that a renderer reads for this value.
spec fn Linear.field_for(self, value: Int) -> Int {
  word = low_word(value * @factor + @offset)
  if word > any_i32.high { word - (1 << 32) } else { word }
}

// What that would be without wrapping, going by a value and the next one.
spec fn Linear.extrapolated(self, start: Int, value: Int) -> Int {
  @field_for(start) + (@field_for(start + 1) - @field_for(start)) * (value - start)
}

internal spec fn Linear.is_on_line(self, start: Int, value: Int) -> Bool {
  opaque
  @field_for(value) == @extrapolated(start, value)
}

proof fn between_the_ends(linear: Linear, values: Range, n: Int) {
  require values.covers(n), any_i32.covers(linear.extrapolated(values.low, values.high))
  claim linear.is_on_line(values.low, n)

  first = linear.field_for(values.low)
  slope = linear.field_for(values.low + 1) - first
  distance = n - values.low
  prove any_i32.covers(first + slope * distance)
  prove low_word(slope) == linear.factor
  low_word_of_product(slope, distance)
  low_word_of_product(linear.factor, distance)
  prove low_word(slope * distance) == low_word(linear.factor * distance)
  prove low_word(first + slope * distance) == low_word(n * linear.factor + linear.offset)
}
