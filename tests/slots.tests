import patchblock { Block, number, record }

fn block_of(names: [Text]) -> Block {
  record((edit r) => {
    for name in names { r.image(0, 0, 0, 0, number(name)) }
  })
}

test "a slot is refused by a block whose names are made of the same halves" {
  (a, b, c, d) = ("a".repeat(32), "b".repeat(32), "c".repeat(32), "d".repeat(32))
  slot = block_of([a + b, c + d]).slot(a + b)
  var other = block_of([d + b, c + a])
  expect other.bind_slot(slot, :number(1)) fails :foreign_slot
}
