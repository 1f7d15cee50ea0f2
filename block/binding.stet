// Gives one parameter a value, or says why it can't have it.

part of block

pub type Value = number(Int) | color(Color) | text(Str) | flag(Bool)

// Why a value wasn't bound. A case that has a text starts with the parameter's name.
pub type Refusal =
  | unknown(Text)
  | wrong_kind(Text, Kind)     // This has the kind that's needed.
  | out_of_range(Text, Range)  // This has the numbers that would fit.
  | too_long(Text, Int)        // This has the most bytes that would fit.
  | foreign_slot

Refusal is Shown {
  fn text(self) -> Text {
    match self {
      :unknown(name) => "the block has no parameter named {name}"
      :wrong_kind(name, kind) => "{name} needs a {kind.name}"
      :out_of_range(name, range) => "{name} must be from {range.low} to {range.high}"
      :too_long(name, max_bytes) => "{name} can have at most {max_bytes} bytes"
      :foreign_slot => "the slot came from a different block"
    }
  }
}

// Gives a parameter a value, and returns how many holes were rewritten. That's none of them if it
// had that value already. A value that's refused changes nothing.
pub fn Block.bind(edit self, name: Str, value: Value) -> ignorable Size fails Refusal {
  claim fails == not (old self).accepts(name, value)
  claim if fails { identical(self, old self) }
  claim every index, plan in @layout.plans() {
    if succeeds and plan.name == name { is_binding(old self, self, index, value, result) }
  }

  proof names_of_plans(@layout)
  @bind_at(@index_of(name), value)
}

inline fn Block.bind_at(edit self, index: Size, value: Value) -> Size fails Refusal {
  claim fails == not (old self).accepts_at(index, value)
  claim if fails {
    identical(self, old self)
  } else {
    is_binding(old self, self, index, value, result)
  }

  rewritten = match value {
    :number(number) => @patch_by_shortcut(index, number) else @patch_words(index, :number, number)
    :color(_) | :flag(_) => @patch_words(index, value.kind(), value.as_number())
    :text(text) => @patch_text(index, text)
  }

  proof if rewritten is not none { holes_of_a_value(self, index) }
  rewritten else fail @refusal(index, value.kind())
}

// Says why a value of this kind didn't fit.
fn Block.refusal(self, index: Size, kind: Kind) -> Refusal {
  name = @layout.name_of(index)
  rule = @rule_of(index)
  if kind != rule.kind { return :wrong_kind(name, rule.kind) }
  if kind is :text { :too_long(name, rule.accepts.high) } else { :out_of_range(name, rule.accepts) }
}

inline fn Value.kind(self) -> Kind {
  match self {
    :number(_) => :number
    :color(_) => :color
    :text(_) => :text
    :flag(_) => :flag
  }
}

inline fn Value.as_number(self) -> Int {
  match self {
    :number(number) => number
    :color(color) => color.rgba
    :text(text) => text.size
    :flag(is_set) => Int(is_set)
  }
}

// The claims above are written in terms of these definitions.

// A text has its length as its number, and any other value has an empty text.
spec fn Value.as_text(self) -> [u8] {
  if self is :text(text) { text.bytes } else { [] }
}

spec fn Block.accepts_at(self, index: Int, value: Value) -> Bool {
  @allows(index, value.kind(), value.as_number())
}

// Whether the block has a parameter of this name, which allows the value.
spec fn Block.accepts(self, name: Str, value: Value) -> Bool {
  any plan in @layout.plans() {
    plan.name == name and plan.allows(value.kind(), value.as_number())
  }
}

// Whether the parameter now has this value, which each of its holes holds, and nothing else
// changed.
spec fn is_binding(before: Block, after: Block, index: Int, value: Value, rewritten: Int) -> Bool {
  (number, text) = (value.as_number(), value.as_text())
  is_patch(before, after, index, value.kind(), number, text, rewritten)
    and every site in before.layout.plans()[index].sites {
      site.holds(after.bytes[spare_size..], number, text)
    }
}
