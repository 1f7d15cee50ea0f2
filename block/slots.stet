// Binds and clears a parameter without looking up its name each time.

part of block

// A parameter that has been looked up. It works on the block that it came from, and on copies.
//
// The hashes tell a slot from another block without the cost of comparing names. The first is of
// all the block's names, and the second, which is only needed if those differ, is of the
// parameter's.
pub type Slot { index: Size, names_hash: u64, name_hash: u64 }

// Looks a name up once, for a parameter that's bound in every frame.
pub fn Block.slot(self, name: Str) -> Slot fails Refusal {
  claim succeeds == any plan in @layout.plans() { plan.name == name }
  claim if succeeds {
    @layout.plans()[result.index].name == name and result.names_hash == @names_hash
  }

  Slot { index: @index_of(name), names_hash: @layout.names_hash, name_hash: hash_of(name) }
}

// Does what `bind` does, without looking up a name.
pub inline fn Block.bind_slot(edit self, slot: Slot, value: Value) -> ignorable Size fails Refusal {
  claim if fails {
    identical(self, old self)
  } else {
    is_binding(old self, self, slot.index, value, result)
  }

  claim if slot.names_hash == old @names_hash {
    fails == not (old self).accepts_at(slot.index, value)
  }

  if not @takes(slot) { fail :foreign_slot }
  @bind_at(slot.index, value)
}

// Does what `clear` does, without looking up a name.
pub fn Block.clear_slot(edit self, slot: Slot) -> ignorable Size fails Refusal {
  claim if fails {
    identical(self, old self)
  } else {
    is_clearing(old self, self, slot.index, result)
  }

  claim if slot.names_hash == old @names_hash { succeeds }

  if not @takes(slot) { fail :foreign_slot }
  @clear_at(slot.index)
}

inline fn Block.takes(self, slot: Slot) -> Bool {
  slot.names_hash == @names_hash or @has_name_of(slot)
}

fn Block.has_name_of(self, slot: Slot) -> Bool {
  slot.index < @parameters.size and hash_of(@layout.name_of(slot.index)) == slot.name_hash
}
