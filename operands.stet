// What a command can be given: fixed values, or holes that name a parameter.

import ./formula { Positive, Range, Step, Test, any_int }
import ./holes { Kind }
import ./wire { Color }

// A number parameter, and the steps that turn its value into a hole's. Steps apply in the order
// that they're written.
pub type Formula { internal name: Text, internal steps: List<Step> = [] }

pub fn Formula.plus(take self, amount: Int) -> Formula { @then(:plus(amount)) }
pub fn Formula.times(take self, factor: Int) -> Formula { @then(:times(factor)) }

// Divides, and rounds down.
pub fn Formula.over(take self, divisor: Positive) -> Formula { @then(:over(divisor)) }

// Takes the remainder of `over`, which is never negative.
pub fn Formula.modulo(take self, divisor: Positive) -> Formula { @then(:modulo(divisor)) }

pub fn Formula.clamp(take self, low: Int, high: Int) -> Formula {
  require low <= high

  @then(:clamp(Range { low, high }))
}

fn Formula.then(take self, step: Step) -> Formula {
  @steps.push(step)
  self
}

// Says when a section is switched on.
pub type Condition { internal name: Text, internal kind: Kind, internal test: Test }
  where kind is :number or (kind is :flag and test.steps.is_empty())

pub fn Formula.is_at_least(take self, low: Int) -> Condition {
  @is_within(Range { low, high: any_int.high })
}

pub fn Formula.is_at_most(take self, high: Int) -> Condition {
  @is_within(Range { low: any_int.low, high })
}

pub fn Formula.is_exactly(take self, number: Int) -> Condition {
  @is_within(Range { low: number, high: number })
}

fn Formula.is_within(take self, range: Range) -> Condition {
  Condition { name: @name, kind: :number, test: Test { steps: @steps, range } }
}

pub fn Condition.negated(take self) -> Condition {
  @test.is_negated = not @test.is_negated
  self
}

pub type ColorHole { internal name: Text }
pub type TextHole { internal name: Text, internal max_bytes: Size }

// One word of a record.
internal type Field = fixed(Int) | number(Str, [Step]) | color(Str)

// An Int or a Formula.
internal trait NumberOperand { field(self) -> Field }

Int is NumberOperand {
  fn field(self) -> Field { :fixed(self) }
}

pub Formula is NumberOperand {
  fn field(self) -> Field { :number(@name, @steps) }
}

// A Color or a ColorHole.
internal trait ColorOperand { field(self) -> Field }

Color is ColorOperand {
  fn field(self) -> Field { :fixed(i32.wrap(@rgba)) }
}

pub ColorHole is ColorOperand {
  fn field(self) -> Field { :color(@name) }
}

internal type Wording = fixed(Str) | hole(Str, Size)

// A Str, a Text or a TextHole.
internal trait TextOperand { wording(self) -> Wording }

Str is TextOperand {
  fn wording(self) -> Wording { :fixed(self) }
}

Text is TextOperand {
  fn wording(self) -> Wording { :fixed(self) }
}

pub TextHole is TextOperand {
  fn wording(self) -> Wording { :hole(@name, @max_bytes) }
}
