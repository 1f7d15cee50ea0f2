// Rules about several calls, made as a user would make them.

import ./patchblock { Block, Value }

pub fn limits_say_what_is_accepted(take block: Block, name: Str, value: Value) -> Bool {
  claim result

  listing = block.listing(name) catch _ { return not block.has(name) }
  is_within = match (value, listing.kind, listing.limits) {
    (:number(number), :number, :range(range)) => range.low <= number <= range.high
    (:text(text), :text, :max_bytes(most)) => text.size <= most
    (:color(_), :color, :unlimited) | (:flag(_), :flag, :unlimited) => true
    else => false
  }

  _ = block.bind(name, value) catch _ { return not is_within }
  is_within
}

pub fn binding_a_listed_value_rewrites_nothing(take block: Block, index: Size) -> Bool {
  claim succeeds and result

  listed = block.list()
  listing = listed.get(index) else return true
  value = listing.value() else return true
  block.bind(listing.name, value) == 0
}
