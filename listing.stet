// Tells a caller what a block's parameters are, as a form for filling them in needs.

part of block

// Which values of its kind a parameter accepts.
pub type Limits =
  | range(Range)    // A number's least and greatest values.
  | max_bytes(Int)  // The most bytes of UTF-8 that a text can have.
  | unlimited       // Any color or flag will do.

// A parameter as it was when it was listed. It borrows nothing, so the block can still be bound.
pub type Listing {
  pub readonly name: Text,
  pub readonly kind: Kind,
  pub readonly limits: Limits,
  setting: Setting?,
}

pub Listing is Equal

// A Value that owns its text.
type Setting = number(Int) | color(Color) | text(Text) | flag(Bool)

// Returns the value that was bound, or none if the parameter is unfilled.
pub fn Listing.value(self) -> Value? {
  match try @setting {
    :number(number) => :number(number)
    :color(color) => :color(color)
    :text(text) => :text(text)
    :flag(is_set) => :flag(is_set)
  }
}

// Lists each parameter once, in the order of their first holes.
pub fn Block.list(self) -> List<Listing> {
  List.filled_by(@parameters.size, index => @listing_at(index))
}

// Returns what `list` has for the parameter of this name.
pub fn Block.listing(self, name: Str) -> Listing fails Refusal { @listing_at(@index_of(name)) }

internal fn Block.listing_at(self, index: Size) -> Listing {
  rule = @rule_of(index)
  limits: Limits = match rule.kind {
    :number => :range(rule.accepts)
    :text => :max_bytes(rule.accepts.high)
    :color | :flag => :unlimited
  }

  Listing { name: @layout.name_of(index), kind: rule.kind, limits, setting: @setting_at(index) }
}

fn Block.setting_at(self, index: Size) -> Setting? {
  parameter = @parameters[index]
  if not parameter.is_bound() { return none }
  match @rule_of(index).kind {
    :number => :number(parameter.number)
    :color => :color(Color { rgba: u32(parameter.number) })
    :text => :text(text_at(@bytes, parameter.at).utf8() else panic("only a Str is ever bound"))
    :flag => :flag([false, true][parameter.number])
  }
}
