// Rules about several calls, made as a user would make them.

import ./block { binding_forgets_a_clearing }
import ./envelope { a_change_breaks_the_seal }
import ./patchblock { Block, Value, load, replay }

pub fn limits_say_what_is_accepted(take block: Block, name: Str, value: Value) -> Bool {
  claim result

  listing = block.listing(name) catch _ { return not block.has(name) }
  is_within = match (value, listing.kind, listing.limits) {
    (:number(number), :number, :range(range)) => range.low <= number <= range.high
    (:text(text), :text, :max_bytes(most)) => text.size <= most
    (:color(_), :color, :unlimited) | (:flag(_), :flag, :unlimited) => true
    else => false
  }

  _ = block.bind(name, value) catch _ { return not is_within }
  is_within
}

pub fn binding_a_listed_value_rewrites_nothing(take block: Block, index: Size) -> Bool {
  claim succeeds and result

  listed = block.list()
  listing = listed.get(index) else return true
  value = listing.value() else return true
  block.bind(listing.name, value) == 0
}

pub fn clearing_keeps_other_values(take block: Block, name: Str, other: Str) -> Bool {
  claim result

  before = block.listing(other) catch _ { return true }
  _ = block.clear(name) catch _ { return not block.has(name) }
  after = block.listing(other) catch _ { return false }
  if other == name { after.value() is none } else { after.value() == before.value() }
}

fn submitted(block: Block) -> [u8]? {
  block.submit() catch _ { none }
}

pub fn binding_undoes_clearing(block: Block, name: Str, value: Value) -> Bool {
  claim result

  var direct = copy block, reused = copy block
  _ = direct.bind(name, value) catch _ { return true }
  _ = reused.clear(name) catch _ { return false }
  spec cleared = reused
  _ = reused.bind(name, value) catch _ { return false }
  proof binding_forgets_a_clearing(block, direct, cleared, reused, name, value)
  submitted(reused) == submitted(direct)
}

fn is_refused(bytes: [u8]) -> Bool {
  _ = load(bytes) catch _ { return true }
  false
}

pub fn cut_bytes_are_refused(block: Block, size: Size) -> Bool {
  claim result

  saved = block.save()
  size >= saved.size or is_refused(saved[..size])
}

pub fn added_bytes_are_refused(block: Block, added: [u8]) -> Bool {
  claim result

  added.is_empty() or is_refused(block.save() + added)
}

pub fn a_changed_byte_is_refused(block: Block, at: Size, byte: u8) -> Bool {
  claim result

  var bytes = block.save()
  if at >= bytes.size or bytes[at] == byte { return true }
  spec saved = bytes
  bytes[at] = byte
  proof a_change_breaks_the_seal(saved, bytes, at)
  is_refused(bytes)
}

pub fn saved_bytes_give_no_command(block: Block) -> Bool {
  claim result

  saved = block.save()
  var reader = replay(saved)
  _ = reader.next() catch _ { return true }
  false
}
