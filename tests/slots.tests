// Tries slots on blocks that they didn't come from. Slots are judged by hashes, so the two blocks'
// names are made to be as alike as they can.

import patchblock { Block, number, record }
import random

fn block_of(names: [Text]) -> Block {
  record((edit r) => {
    for name in names { r.image(0, 0, 0, 0, number(name)) }
  })
}

test "a slot is refused by a block whose names are made of the same halves" {
  (a, b, c, d) = ("a".repeat(32), "b".repeat(32), "c".repeat(32), "d".repeat(32))
  slot = block_of([a + b, c + d]).slot(a + b)
  var other = block_of([d + b, c + a])
  expect other.bind_slot(slot, :number(1)) fails :foreign_slot
}

// A slot binds the parameter that it was made for, or nothing.
fn expect_slots_to_follow_names(names: [Text], other_names: [Text]) {
  block = block_of(names)
  var by_slot = block_of(other_names), by_name = block_of(other_names)
  for at, name in names {
    if other_names.get(at) == name {
      expect by_slot.bind_slot(block.slot(name), :number(at)) == by_name.bind(name, :number(at))
    } else {
      expect by_slot.bind_slot(block.slot(name), :number(at)) fails :foreign_slot
    }
  }

  expect by_slot.unfilled() == by_name.unfilled()
}

test "another block takes a slot exactly if it has that name in that position" (seed: u64) {
  var rng = random.new(seed)
  width = [1, 8, 16, 32][rng.below(4)]
  per_name = 1 + rng.below(3)
  var pieces = List.filled_by(per_name * (1 + rng.below(5)), at => "{at.hex(1)}".repeat(width))
  names = pieces.chunks(per_name).map(name => name.join(""))

  // Any two pieces trade places, and some names may be dropped from either end.
  pieces.swap(rng.below(pieces.size), rng.below(pieces.size))
  rearranged = pieces.chunks(per_name).map(name => name.join(""))
  other_names = rearranged.first_items(1 + rng.below(9)).last_items(1 + rng.below(9))
  expect_slots_to_follow_names(names, other_names)
  expect_slots_to_follow_names(other_names, names)
}

// Two sides take turns in the order ABBABAAB…, which no hash that only multiplies and adds can tell
// from its opposite.
fn turns(first_side: Int) -> List<Text> {
  List.filled_by(1024, turn => "{(u32(turn).count_ones() + first_side) % 2}".repeat(32))
}

test "a slot is refused by a block in which the two sides have swapped turns" {
  expect_slots_to_follow_names([turns(0).join("")], [turns(1).join("")])

  numbers = List.filled_by(1024, turn => turn.zero_pad(32))
  (one, other) = (turns(0), turns(1))
  expect_slots_to_follow_names(
    List.filled_by(1024, turn => one[turn] + numbers[turn]),
    List.filled_by(1024, turn => other[turn] + numbers[turn]),
  )
}
