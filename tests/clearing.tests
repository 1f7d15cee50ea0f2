import patchblock { Block, Range, Unfilled, color, flag, load, number, record, text }
import ./cards { card, drawn, filled_card, red, white }

fn caption() -> Block {
  record((edit r) => {
    r.text(0, 30, 24, white, text("name", 16))
    r.rect(0, 40, number("share").times(2), 6, color("kit"))
    r.digits(90, 60, 12, white, number("share").over(10))
  })
}

fn filled_caption() -> Block {
  var block = caption()
  block.bind_all([("name", :text("Zoë")), ("share", :number(55)), ("kit", :color(red))])
  block
}

fn expect_three_values(block: Block) {
  expect block.listing("name").value() == :text("Zoë")
  expect block.listing("share").value() == :number(55)
  expect block.listing("kit").value() == :color(red)
}

test "a cleared text is unfilled, and can be bound again" {
  var block = filled_caption()
  expect block.clear("name") == 1
  expect block.clear("name") == 0
  expect block.list().map(listing => listing.name) == ["name", "share", "kit"]
  expect block.listing("name").kind == :text and block.listing("name").limits == :max_bytes(16)
  expect block.listing("name").value() is none
  expect block.listing("share").value() == :number(55)
  expect block.listing("kit").value() == :color(red)
  expect block.submit() fails Unfilled { names: ["name"] }

  expect block.bind("name", :text("Al")) == 1
  expect drawn(block) == [
    "text 0,30 24px #ffffffff left Al",
    "rect 0,40 110x6 #ff0000ff",
    "digits 90,60 12px #ffffffff left 5",
  ]
}

test "a cleared number keeps its limits, and its old value counts as a new one" {
  var block = filled_caption()
  expect block.clear("share") == 2
  expect block.listing("share").limits == :range(Range { low: -1_073_741_824, high: 1_073_741_823 })
  expect block.bind("share", :number(1_073_741_824)) fails :out_of_range("share", _)
  expect block.listing("share").value() is none
  expect block.bind("share", :number(55)) == 2
  expect block.bind("share", :number(55)) == 0
  expect drawn(block) == drawn(filled_caption())
}

test "a slot clears its parameter and still works, but not on another block" {
  var clock = record((edit r) => r.digits(0, 0, 9, white, number("t").over(60)))
  t = clock.slot("t")
  clock.bind_slot(t, :number(125))
  expect clock.clear_slot(t) == 1
  expect clock.bind_slot(t, :number(125)) == 1
  expect drawn(clock) == ["digits 0,0 9px #ffffffff left 2"]

  var block = filled_caption()
  expect block.clear_slot(t) fails :foreign_slot
  expect block.clear("score") fails :unknown("score")
  expect_three_values(block)
}

test "zero, false and the empty text are values to clear" {
  var block = caption()
  expect block.clear("kit") == 0
  block.bind_all([("name", :text("")), ("share", :number(0))])
  expect block.clear("name") == 1
  expect block.clear("share") == 2

  var badge = record((edit r) => r.section(flag("live"), (edit s) => s.rect(0, 0, 9, 9, red)))
  badge.bind("live", :flag(false))
  expect badge.clear("live") == 1
  expect badge.listing("live").value() is none
  expect badge.bind("live", :flag(true)) == 1
  expect drawn(badge) == ["rect 0,0 9x9 #ff0000ff"]
}

test "a value that came from a nested block is cleared in just the outer one" {
  var one = filled_caption()
  var pair = record((edit r) => {
    for prefix in ["a.", "b."] { r.nest(one, prefix, [("kit", "kit")]) }
  })

  expect pair.clear("a.name") == 1
  expect pair.clear("kit") == 2
  expect pair.listing("b.name").value() == :text("Zoë")
  expect pair.listing(each("a.share", "b.share")).value() == :number(55)
  expect_three_values(one)
  expect pair.bind_all([("a.name", :text("Al")), ("kit", :color(red))]) == 3

  one.clear("name")
  expect pair.listing("b.name").value() == :text("Zoë")
}

test "a loaded block is cleared by the original's slot, and its copy isn't" {
  original = filled_caption()
  var loaded = load(original.save())
  copied = copy loaded
  expect loaded.clear_slot(original.slot("share")) == 2
  expect_three_values(copied)
  expect_three_values(original)
  expect loaded.bind("share", :number(70)) == 2
  expect drawn(loaded)[1..] == ["rect 0,40 140x6 #ff0000ff", "digits 90,60 12px #ffffffff left 7"]
}

test "a cleared value leaves no trace, even in a section that's off" {
  var block = filled_card()
  block.bind("role", :text("Witness"))
  expect block.clear("role") == 1
  expect block.submit() == filled_card().submit()
  expect block.save() == filled_card().save()

  block.bind("more", :flag(true))
  for listing in block.list() { block.clear(listing.name) }
  expect block.save() == card().save()
}

fn hidden_winner() -> Block {
  var block = record((edit r) => {
    r.section(flag("reveal"), (edit s) => s.text(0, 0, 24, white, text("winner", 16)))
  })

  block.bind_all([("winner", :text("Zoë")), ("reveal", :flag(false))])
  block
}

test "a hidden value is sent until it's cleared" {
  var block = hidden_winner()
  expect block.submit().contains("Zoë")
  expect block.clear("winner") == 1
  expect not block.submit().contains("Zoë")
}

test "clearing a section's flag doesn't erase the values in it" {
  var block = hidden_winner()
  expect block.clear("reveal") == 1
  expect block.submit() fails Unfilled { names: ["reveal"] }
  expect block.bind("reveal", :flag(false)) == 1
  expect drawn(block).is_empty()
  expect block.submit().contains("Zoë")
}
