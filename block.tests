import ./patchblock { color, decode, number, record, rgb, text }

const red = rgb(0xff0000)
const blue = rgb(0x0000ff)

fn meter() -> Block {
  record((edit r) => {
    r.rect(number("x"), 0, number("share").times(400).over(100), 20, color("team"))
    r.offset(number("x").plus(10), 0, (edit moved) => {
      moved.digits(0, 0, 18, color("team"), number("share").clamp(0, 100))
    })
  })
}

fn fixed_meter(x: Int, share: Int, team: Color) -> Block {
  record((edit r) => {
    r.rect(x, 0, share * 4, 20, team)
    r.offset(x + 10, 0, (edit moved) => moved.digits(0, 0, 18, team, share.clamp(0, 100)))
  })
}

pub fn bound_meter() -> Block {
  var block = meter()
  block.bind("x", :number(5))
  block.bind("share", :number(60))
  block.bind("team", :color(red))
  block
}

test "a patched block has the bytes of a fresh recording" {
  var block = bound_meter()
  expect block.submit() == fixed_meter(5, 60, red).submit()

  expect block.bind("x", :number(-70)) == 2
  expect block.bind("share", :number(120)) == 2
  expect block.bind("team", :color(blue)) == 2
  expect block.submit() == fixed_meter(-70, 120, blue).submit()
}

test "a block can't be submitted until its holes are filled" {
  var block = meter()
  expect block.submit() fails Unfilled { names: ["x", "share", "team"] }

  // Zero is what an unfilled hole holds, but binding it still counts.
  expect block.bind("share", :number(0)) == 2
  block.bind("share", :number(1))
  block.bind("team", :color(red))
  expect block.submit() fails Unfilled { names: ["x"] }
  block.bind("x", :number(0))
  expect block.submit() succeeds
}

test "a value that's refused changes nothing" {
  var block = bound_meter()
  expect block.bind("y", :number(1)) fails :unknown("y")
  expect block.bind("team", :number(1)) fails :wrong_kind("team", :color)

  // This would fit the first hole for x, but not the second.
  expect block.bind("x", :number(0x7fff_fff6)) fails :out_of_range("x", Range {
    low: -0x8000_0000,
    high: 0x7fff_fff5,
  })

  expect block == bound_meter()
}

test "a formula can work with numbers that are too large for a command" {
  var block = record((edit r) => r.image(0, 0, 0, 0, number("ms").over(1000).modulo(60)))
  block.bind("ms", :number(1_798_761_642_000))
  expect decode(block.submit()) is [:image(_, 42)]
}

test "holes that could never be filled are refused as they're recorded" {
  expect record((edit r) => r.rect(number("a"), 0, 0, 0, color("a"))) fails Mistake.mixed_kinds("a")
  expect record(
    (edit r) => r.rect(number("a"), number("a").plus(1 << 32), 0, 0, red)
  ) fails Mistake.overflowing("a")

  block = record((edit r) => {
    expect r.rect(number("a"), number("b").times(0).plus(1 << 31), 0, 0, red) fails :overflowing(
      "b"
    )
  })

  expect block.submit().is_empty()
}

fn caption() -> Block {
  record((edit r) => {
    r.text(0, 0, 30, red, text("name", 20))
    r.text(2, 2, 30, blue, text("name", 9))
  })
}

test "a text is replaced in each of its holes, and leaves no trace" (first: Text, second: Text) {
  name = second.first_bytes(9)
  var block = caption(), unused = caption()
  block.bind("name", :text(first.first_bytes(9)))
  block.bind("name", :text(name))
  unused.bind("name", :text(name))
  expect decode(block.submit()) is [:text(_, a), :text(_, b)] and a == name and b == name
  expect block.submit() == unused.submit()
}

test "a text is only rewritten if it differs" {
  var block = caption()
  expect block.bind("name", :text("")) == 2
  expect block.bind("name", :text("Saka")) == 2
  expect block.bind("name", :text("Saka")) == 0
  expect block.bind("name", :text("Rice")) == 2
}

test "a text has to fit the smallest of its holes, in bytes" {
  var block = caption()
  block.bind("name", :text("Ødegaard"))
  expect block.bind("name", :text("Ødegaards")) fails :too_long("name", 9)
  expect decode(block.submit()) is [:text(_, "Ødegaard"), :text(_, "Ødegaard")]
}

test "a block whose offsets wouldn't fit in 32 bits is refused" {
  expect record(
    (edit r) => r.text(0, 0, 9, red, text("name", (1 << 32) - 32))
  ) fails Mistake.too_large
  expect record((edit r) => r.text(0, 0, 9, red, text("name", 1 << 56))) fails Mistake.too_large
}

test "several values are bound together, or not at all" {
  var block = bound_meter()
  expect block.bind_all([("x", :number(9)), ("team", :number(1))]) fails :wrong_kind("team", _)
  expect block.bind_all([("x", :number(9)), ("y", :number(1))]) fails :unknown("y")
  expect block == bound_meter()

  expect block.bind_all([("x", :number(9)), ("share", :number(60)), ("team", :color(blue))]) == 4
  expect block.submit() == fixed_meter(9, 60, blue).submit()
}

test "a batch that names a parameter twice only writes its last value" {
  var block = bound_meter()
  block.bind("x", :number(5))
  expect block.bind_all([("x", :number(9)), ("x", :number(5))]) == 0
  expect block.bind_all([("x", :number(7)), ("share", :number(60)), ("x", :number(9))]) == 2
  expect block.submit() == fixed_meter(9, 60, red).submit()

  // A value that loses still has to fit.
  expect block.bind_all([("x", :flag(true)), ("x", :number(5))]) fails :wrong_kind("x", _)
}

test "a slot works on its block and on copies, but not on another" {
  original = bound_meter()
  x = original.slot("x")
  var block = copy original
  expect block.bind_slot(x, :number(9)) == 2
  expect block.submit() == fixed_meter(9, 60, red).submit()
  expect original == bound_meter()

  var other = record((edit r) => r.image(0, 0, 0, 0, number("id")))
  expect other.bind_slot(x, :number(9)) fails :foreign_slot
  expect other.bind_slot(original.slot("team"), :color(red)) fails :foreign_slot
  expect other.slot("x") fails :unknown("x")
}

test "a refusal says what would have been accepted" {
  var block = caption(), messages = List<Text>()
  for (name, value) in [
    ("nmae", Value.flag(true)),
    ("name", :flag(true)),
    ("name", :text("0123456789")),
  ] {
    block.bind(name, value) catch refusal { messages.push("{refusal}") }
  }

  expect messages == [
    "the block has no parameter named nmae",
    "name needs a text",
    "name can have at most 9 bytes",
  ]
}

test "a slot works on another block that has its name in the same position" {
  x = bound_meter().slot("x")
  var other = record((edit r) => r.image(number("x").plus(1), 0, 0, 0, 0))
  expect other.bind_slot(x, :number(1)) == 1
  expect other.bind_slot(x, :number(2)) == 1
  expect decode(other.submit()) is [:image(area, _)] and area.x == 3

  var moved = record((edit r) => r.image(number("share"), number("x"), 0, 0, 0))
  moved.bind_all([("share", :number(0)), ("x", :number(0))])
  expect moved.bind_slot(x, :number(1)) fails :foreign_slot
}

// These are only for block/scribbling.tests, which says why it breaks a block's claims.

pub fn scribble_on_all(edit block: Block, byte: u8) { block.bytes.fill(byte) }

pub fn scribble_on_records(edit block: Block, byte: u8) { block.bytes[spare_size..].fill(byte) }

pub fn all_bytes_of(block: Block) -> [u8] { block.bytes }
