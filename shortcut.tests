import random { Rng }
import ./formula { accepted_range, evaluate }

const percent = Step.clamp(Range { low: 0, high: 100 })

fn covers(steps: [Step], value: Int) -> Bool { Shortcut.of(steps).has(value) }

test covers {
  [percent, :times(360), :over(100)], -1_000_000 => true
  [:times(360), :over(100), percent], 1_000_000  => true
  [:over(1000), :plus(5)], 2_000_000             => true
  [:over(1000)], 3_000_000                       => false
  [:over(10), :times(4)], 0                      => false
  [:modulo(60)], 0                               => false
  [:plus(1 << 40), percent], 0                   => false
}

fn random_number(edit rng: Rng) -> Int {
  limit = 1 << rng.below([4, 11, 33][rng.below(3)])
  rng.below(2 * limit + 1) - limit
}

fn random_step(edit rng: Rng) -> Step {
  (a, b) = (random_number(edit rng), random_number(edit rng))
  match rng.below(4) {
    0 => :plus(a)
    1 => :times(a)
    2 => :over(a.abs() + 1)
    else => :clamp(Range { low: min(a, b), high: max(a, b) })
  }
}

// The error is greatest at the two ends, so most of the values are there.
fn expect_answers(edit rng: Rng, shortcut: Shortcut, steps: [Step]) {
  for distance in 0..12 {
    ends = [shortcut.first.saturating_add(distance), shortcut.last.saturating_sub(distance)]
    for value in [ends[0], ends[1], random_number(edit rng)] {
      if not shortcut.has(value) { continue }
      expect Int(i32.wrap(shortcut.word_for(value))) == evaluate(steps, value)
    }
  }
}

test "a shortcut gives its formula's answers" (seed: u64) {
  var rng = random.new(seed)
  for _ in 0..30 {
    steps = List.filled_by(rng.below(5), _ => random_step(edit rng))
    accepts = accepted_range(steps, any_i32) else continue
    expect_answers(edit rng, Shortcut.of(steps).within(accepts), steps)
    if Linear.of(steps) is some(linear) {
      expect_answers(edit rng, Shortcut.of_linear(linear).within(accepts), steps)
    }
  }
}

test "a shortcut rounds down for every value that it has" {
  steps = [Step.times(-7), :plus(each(-3, 0, 999_982)), :over(each(999_983, 1 << 20, 3_000_000))]
  shortcut = Shortcut.of(steps)
  expect shortcut.has(700)
  for value in shortcut.first..=shortcut.last {
    expect Int(i32.wrap(shortcut.word_for(value))) == evaluate(steps, value)
  }
}
