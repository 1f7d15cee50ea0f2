import patchblock { Block, Range, Unfilled, color, load, number, record, rgb }
import ./cards { card, drawn, filled_card, white }

test "what was unfilled stays unfilled" {
  loaded = load(card().save())
  expect loaded.submit() fails Unfilled { names: ["name", "share", "kit", "more"] }
  expect loaded.list() == card().list()
  expect loaded.listing("score") fails :unknown("score")
}

test "a loaded card has its values, its formulas and its section" {
  var block = load(filled_card().save())
  expect block.save() == filled_card().save()
  expect drawn(block) == ["text 0,30 24px #ffffffff left Zoë", "rect 0,40 110x6 #ff0000ff"]
  expect block.bind("share", :number(55)) == 0
  expect block.bind("share", :number(56)) == 2
  expect block.bind("share", :number(1_073_741_824)) fails :out_of_range("share", _)
  expect block.bind("more", :flag(true)) == 1
  expect block.submit() fails Unfilled { names: ["role"] }

  block.bind("role", :text(""))
  block = load(block.save())
  expect block.listing("role").value() == :text("")
  expect drawn(block) == [
    "text 0,30 24px #ffffffff left Zoë",
    "rect 0,40 112x6 #ff0000ff",
    "text 0,60 12px #ffffffff left Zoë",
    "digits 90,60 12px #ffffffff left 5",
    "text 0,80 12px #ffffffff left ",
  ]
}

test "a loaded clock has the time that was bound, and takes the original's slot" {
  var clock = record((edit r) => r.digits(0, 0, 9, white, number("t").over(60).modulo(60)))
  slot = clock.slot("t")
  clock.bind_slot(slot, :number(3725))

  var loaded = load(clock.save())
  expect drawn(loaded) == ["digits 0,0 9px #ffffffff left 2"]
  expect loaded.listing("t").value() == :number(3725)
  expect loaded.listing("t").limits == :range(Range { low: Int.min_value(), high: Int.max_value() })
  expect loaded.bind_slot(slot, :number(3725)) == 0
  expect loaded.bind_slot(slot, :number(3780)) == 1
  expect drawn(loaded) == ["digits 0,0 9px #ffffffff left 3"]
}

test "a loaded card is nested twice, and that block is saved" {
  one = load(filled_card().save())
  pair = record((edit r) => {
    for prefix in ["a.", "b."] { r.nest(one, prefix, [("kit", "kit")]) }
  })

  listed = pair.list()
  expect listed.map(listing => listing.name).join(" ")
    == "a.name a.share kit a.more a.role b.name b.share b.more b.role"
  expect listed.all(listing => (listing.value() is none) == listing.name.ends_with("role"))

  var loaded = load(pair.save())
  expect loaded.list() == listed
  expect loaded.bind("kit", :color(rgb(0x0000ff))) == 2
  expect loaded.bind("a.share", :number(10)) == 2
  expect drawn(loaded).filter(line => line.starts_with("rect"))
    == ["rect 0,40 20x6 #0000ffff", "rect 0,40 110x6 #0000ffff"]
}

test "a block with no commands is saved and loaded, but no bytes are no block" {
  loaded = load(record((edit _r) => {}).save())
  expect loaded.list().is_empty()
  expect loaded.submit().is_empty()
  expect load([]) fails :not_a_saved_block
}

test "a revised design takes over the values on air" {
  design = record((edit r) => r.rect(0, 0, number("share").times(3), 8, color("kit")))
  on_air = filled_card()
  var revised = load(design.save())
  for wanted in revised.list() {
    if on_air.listing(wanted.name).value() is some(value) { revised.bind(wanted.name, value) }
  }

  expect drawn(revised) == ["rect 0,0 165x8 #ff0000ff"]
}

fn reason_for(bytes: [u8]) -> Text {
  _ = load(bytes) catch reason { return "{reason}" }
  "loaded"
}

test "the signature is judged first, then the version, and then the rest" {
  var saved = filled_card().save()
  expect reason_for(saved[..7]) == "the bytes aren't a saved block"
  expect reason_for(saved[..8]) == "the saved block is damaged"
  saved[8] = 2
  expect reason_for(saved) == "the saved block has version 2, which isn't known"
}
