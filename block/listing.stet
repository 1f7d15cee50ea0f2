// Tells a caller what a block's parameters are, as a form for filling them in needs.

part of block

// Which values of its kind a parameter accepts.
pub type Limits =
  | range(Range)    // A number's least and greatest values.
  | max_bytes(Int)  // The most bytes of UTF-8 that a text can have.
  | unlimited       // Any color or flag will do.

// A parameter as it was when it was listed. It borrows nothing, so the block can still be bound.
pub type Listing {
  pub readonly name: Text,
  pub readonly kind: Kind,
  pub readonly limits: Limits,
  setting: Setting?,
}

pub Listing is Equal

// A Value that owns its text.
type Setting = number(Int) | color(Color) | text(Text) | flag(Bool)

// Returns the value that was bound, or none if the parameter is unfilled.
pub fn Listing.value(self) -> Value? {
  match try @setting {
    :number(number) => :number(number)
    :color(color) => :color(color)
    :text(text) => :text(text)
    :flag(is_set) => :flag(is_set)
  }
}

// Lists each parameter once, in the order of their first holes.
pub fn Block.list(self) -> List<Listing> {
  claim result.size == @layout.plans().size
  claim every index, listing in result { @is_listed_as(index, listing) }

  List.filled_by(@parameters.size, index => @listing_at(index))
}

// Returns what `list` has for the parameter of this name.
pub fn Block.listing(self, name: Str) -> Listing fails Refusal {
  claim succeeds == any plan in @layout.plans() { plan.name == name }
  claim every index, plan in @layout.plans() {
    if succeeds and plan.name == name { @is_listed_as(index, result) }
  }

  proof names_of_plans(@layout)
  @listing_at(@index_of(name))
}

internal fn Block.listing_at(self, index: Size) -> Listing {
  claim @is_listed_as(index, result)

  rule = @rule_of(index)
  proof if @parameters[index].is_bound() { holes_of_a_value(self, index) }
  limits: Limits = match rule.kind {
    :number => :range(rule.accepts)
    :text => :max_bytes(rule.accepts.high)
    :color | :flag => :unlimited
  }

  Listing { name: @layout.name_of(index), kind: rule.kind, limits, setting: @setting_at(index) }
}

fn Block.setting_at(self, index: Size) -> Setting? {
  parameter = @parameters[index]
  if not parameter.is_bound() { return none }
  match @rule_of(index).kind {
    :number => :number(parameter.number)
    :color => :color(Color { rgba: u32(parameter.number) })
    :text => :text(text_at(@bytes, parameter.at).utf8() else panic("only a Str is ever bound"))
    :flag => :flag([false, true][parameter.number])
  }
}

// The claims above are written in terms of these definitions.

// Whether the listing has this parameter's name and value, and allows just what binding accepts.
spec fn Block.is_listed_as(self, index: Int, listing: Listing) -> Bool {
  0 <= index < @parameters.size
    and listing.name == @layout.plans()[index].name
    and (listing.limits is :range(_)) == (listing.kind is :number)
    and (listing.limits is :max_bytes(_)) == (listing.kind is :text)
    and (every kind: Kind {
      every n: Int {
        not any_int.covers(n)
          or @allows(index, kind, n) == (kind == listing.kind and listing.limits.cover(n))
      }
    })
    and match listing.value() {
      some(value) =>
        @accepts_at(index, value) and @has_setting(index, value.as_number(), value.as_text())
      none => not @parameters[index].is_bound()
    }
}

spec fn Limits.cover(self, number: Int) -> Bool {
  match self {
    :range(range) => range.covers(number)
    :max_bytes(most) => 0 <= number <= most
    :unlimited => true
  }
}
