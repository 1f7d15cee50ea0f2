// Works out most formulas with one multiplication, for the values that they're usually given.

part proofs/shortcut

import ./formula { Linear, Range, Step, any_i32, exact, low_word }

// For a value from first to last, a formula's answer is `value * factor + offset`, in fixed point
// with 32 bits after the point, and then clamped. Other values have to take the formula's steps.
internal data Shortcut {
  first: Int = 1,
  last: Int = 0,
  factor: Int = 0,
  offset: Int = 0,
  low: Int = any_i32.low,
  high: Int = any_i32.high,
}

internal const no_shortcut = Shortcut {}

const one = 1 << 32

internal inline fn Shortcut.has(self, value: Int) -> Bool { @first <= value <= @last }

// The arithmetic wraps as a Linear's does, and so keeps the 32 bits that the answer is in.
internal inline fn Shortcut.word_for(self, value: Int) -> u32 {
  u32.wrap(min(max((value *% @factor +% @offset) >> 32, @low), @high))
}

// Leaves out the values that aren't in a range.
internal fn Shortcut.within(self, range: Range) -> Shortcut {
  Shortcut { ..self, first: max(@first, range.low), last: min(@last, range.high) }
}

// Like the Linear, this is only right for values that its formula accepts.
internal fn Shortcut.of_linear(linear: Linear) -> Shortcut {
  claim every n: Int { result.word_for(n) == linear.word_for(n) }

  Shortcut {
    first: Int.min_value(),
    last: Int.max_value(),
    factor: Int(i32.wrap(linear.factor)) * one,
    offset: Int(i32.wrap(linear.offset)) * one,
  }
}

internal fn Shortcut.of(steps: [Step]) -> Shortcut {
  claim every n: Int {
    if result.has(n) { result.word_for(n) == low_word(exact(steps, n)) }
  }

  Fraction { factor, offset, divisor, low, high } = Fraction.of(steps) else return no_shortcut

  // Rounding the factor up adds an error of less than `value`, and the offset gets `reach` more to
  // keep that from being negative. An error below `one / divisor` can't reach the next whole
  // number.
  exact_reach = one / divisor / 2 - 1
  fitting_reach = (any_i32.high * divisor - offset.abs()) / max(factor.abs(), 1)
  reach = min(exact_reach, fitting_reach)
  shortcut = Shortcut {
    first: -reach,
    last: reach,
    factor: (factor * one).ceil_div(divisor),
    offset: (offset * one).ceil_div(divisor) + reach,
    low: low else any_i32.low,
    high: high else any_i32.high,
  }

  prove every n in -reach..=reach {
    (n * shortcut.factor + shortcut.offset) >> 32 == (n * factor + offset).floor_div(divisor)
      and any_i32.covers((n * factor + offset).floor_div(divisor))
  } by {
    fixed_point_is_exact(factor, offset, divisor, reach, n)
    quotient_fits(factor, offset, divisor, reach, n)
  }

  shortcut
}

// A formula with larger numbers than these has no shortcut.
type Small = Int where -(1 << 30) <= it <= 1 << 30

// A formula as `(value * factor + offset) / divisor`, rounded down and then clamped. Every step but
// `modulo` keeps or reverses the order of values, so a `clamp` can be moved after the rest.
data Fraction {
  factor: Small = 1,
  offset: Small = 0,
  divisor: Small = 1,
  low: Small? = none,
  high: Small? = none,
} where divisor > 0, (low is none) == (high is none), (low else 0) <= (high else 0)

fn Fraction.of(steps: [Step]) -> Fraction? {
  claim if result is some(folded) {
    every n: Int { folded.answer(n) == exact(steps, n) }
  }

  var fraction = Fraction {}
  for at, step in steps {
    invariant every n: Int { exact(steps[at..], fraction.answer(n)) == exact(steps, n) }

    fraction = try fraction.then(step)
  }

  fraction
}

fn Fraction.then(self, step: Step) -> Fraction? {
  claim if result is some(next) {
    every n: Int { next.answer(n) == step.exact(@answer(n)) }
  }

  var (factor, offset, divisor) = (Int(@factor), Int(@offset), Int(@divisor))
  match step {
    :plus(amount) => offset += (try Small.of(amount)) * divisor
    :times(by) if divisor == 1 and Small.of(by) is not none => {
      (factor, offset) = (factor * by, offset * by)
    }
    :over(by) => divisor *= try Small.of(by)
    :clamp(range) if Small.of(range.low) is not none and Small.of(range.high) is not none => {
      low = (@low else range.low).clamp(range.low, range.high)
      high = (@high else range.high).clamp(range.low, range.high)
      return Fraction { ..self, low, high }
    }
    else => return none
  }

  var next = Fraction {
    factor: try Small.of(factor),
    offset: try Small.of(offset),
    divisor: try Small.of(divisor),
  }

  prove every n: Int { next.quotient(n) == step.exact(@quotient(n)) } by {
    if step is :over(by) { quotient_of_quotient(n * @factor + @offset, @divisor, by) }
  }

  if @low is some(low) and @high is some(high) {
    prove every n: Int {
      step.exact(clamped(@quotient(n), low, high)) == clamped(
        step.exact(@quotient(n)),
        min(step.exact(low), step.exact(high)),
        max(step.exact(low), step.exact(high)),
      )
    } by {
      clamp_moves_last(step, @quotient(n), low, high)
    }

    (a, b) = (try Small.of(step.apply(low)), try Small.of(step.apply(high)))
    (next.low, next.high) = (min(a, b), max(a, b))
  }

  next
}
