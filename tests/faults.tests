// Loads bytes that were damaged on the way, and ones that a faulty tool gave a correct checksum.

import leb128
import patchblock { Block, Listing, Value, decode, load, number, record }
import ./cards { drawn, filled_card, red, white }
import ./handwritten {
  bytes_of, computed_hole, linear_hole, number_marker, number_parameter, over, saved_block, sealed,
  times,
}
import ./sample { saved_sample }

fn contents_of(saved: [u8]) -> List<u8> { saved[20..saved.size - 4] }

fn card_with(sound: [u8], faulty: [u8]) -> List<u8> {
  contents = contents_of(filled_card().save())
  expect contents.contains(sound)
  sealed(contents.replace(sound, faulty))
}

fn is_refused(bytes: [u8]) -> Bool {
  _ = load(bytes) catch _ { return true }
  false
}

test "a card that's cut, added to or changed is refused" {
  var saved = filled_card().save()
  expect load(saved + [0]) fails :damaged
  for at in 0..saved.size {
    expect is_refused(saved[..at])
    for change in 1..=u8(255) {
      saved[at] ^= change
      expect is_refused(saved)
      saved[at] ^= change
    }
  }
}

test "submitted bytes aren't a saved block, and the next version is unknown" {
  card = filled_card()
  expect load(card.submit()) fails :not_a_saved_block
  expect sealed(contents_of(card.save()), 1) == card.save()
  expect load(sealed(contents_of(card.save()), 2)) fails :unknown_version(2)
}

test "a value or a name that isn't UTF-8 is damage" {
  expect load(card_with(each("Zoë", "role"), [0x5a, 0x6f, 0xc3, 0x28])) fails :damaged
}

test "a count of billions is damage" {
  billions: List<u8> = [0xff, 0xff, 0xff, 0xff, 0x0f]
  expect load(card_with([0xe8, 1], billions)) fails :damaged  // Bytes of records.
  expect load(card_with([5, 4, 'n'], billions + [4, 'n'])) fails :damaged  // Parameters.
  expect load(card_with([3, 'k'], billions + ['k'])) fails :damaged  // Bytes of a name.
  expect load(card_with([1, 72], billions + [72])) fails :damaged  // Holes.
  expect load(card_with([1, 2, 20], billions + [2, 20])) fails :damaged  // Steps.
  expect load(card_with([1, 20, 0], concat([[1], billions, [0]]))) fails :damaged  // Bytes of room.
}

test "parameters have different names" {
  expect load(card_with("role", "rule")).has("rule")
  expect load(card_with("role", "name")) fails :damaged
}

// An image whose x and y are zero, with these parameters.
fn image_with(parameters: [List<u8>]) -> List<u8> {
  saved_block(bytes_of([2, 32, 0, 0, 1, 1, 1, 0]), parameters)
}

const x_at = 8
const x_hole = linear_hole(x_at)
const y_hole = linear_hole(12)

test "limits that would let a number wrap around are damage" {
  hole = each(linear_hole(x_at, factor: 2), computed_hole(x_at, [times(2), over(1)]))
  (low, high) = (-(1 << 30), (1 << 30) - 1)
  expect not is_refused(image_with([number_parameter("a", low, high, [hole])]))
  expect load(image_with([number_parameter("a", low - 1, high, [hole])])) fails :damaged
  expect load(image_with([number_parameter("a", low, high + 1, [hole])])) fails :damaged
}

test "a sound formula with a large addend is saved and loaded" {
  milliseconds = number("t").plus(-1_800_000_000).times(1000)
  var block = load(record((edit r) => r.digits(0, 0, 9, white, milliseconds)).save())
  block.bind("t", :number(1_800_000_060))
  expect drawn(block) == ["digits 0,0 9px #ffffffff left 60000"]
}

const digits = bytes_of([4, 40, 0, 0, 9, white.rgba, 0, 0, 1, 0])
const value_at = 28
const thousands_hole = linear_hole(value_at, factor: 1000)

// Digits from x in form 0, with a factor of 1000 and an addend of 0.
fn thousands_with(low: Int, high: Int) -> List<u8> {
  saved_block(digits, [number_parameter("x", low, high, [thousands_hole], high)])
}

test "a formula that wraps around for every value loads, since a sound one looks the same" {
  formula = number("x").times(1000).plus(-4_294_967_296)
  sound = record((edit r) => r.digits(0, 0, 9, white, formula))
  var block = load(each(thousands_with(3_000_000, 4_000_000), sound.save()))
  block.bind("x", :number(3_000_000))
  expect drawn(block) == ["digits 0,0 9px #ffffffff left -1294967296"]

  expect sound.save().contains(thousands_hole)
  expect load(thousands_with(0, 4_000_000)) fails :damaged
}

// An empty section, which is on while twice the number is 0.
fn section_up_to(high: Int) -> List<u8> {
  marker = number_marker(0, [times(2)], low: 0, high: 0)
  saved_block(bytes_of([9, 8]), [number_parameter("a", 0, high, [marker])])
}

test "limits that would let a condition overflow are damage" {
  expect not is_refused(section_up_to((1 << 62) - 1))
  expect load(section_up_to(1 << 62)) fails :damaged
}

test "a value that binding would refuse is damage" {
  expect not is_refused(image_with([number_parameter("a", 0, 5, [x_hole], 5)]))
  expect load(image_with([number_parameter("a", 0, 5, [x_hole], 6)])) fails :damaged
  expect not is_refused(card_with(concat([[4], "Zoë"]), concat([[12], "Confidential"])))
  expect load(card_with(concat([[4], "Zoë"]), concat([[13], "Confidential!"]))) fails :damaged
}

test "each parameter has holes of its own, and they're in order" {
  (x, y) = (number_parameter("x", 0, 1, [x_hole]), number_parameter("y", 0, 1, [y_hole]))
  expect not is_refused(image_with([x, y]))
  expect load(image_with([y, x])) fails :damaged
  expect load(image_with([number_parameter("a", 0, 1, [])])) fails :damaged
  expect load(image_with([number_parameter("a", 0, 1, [y_hole, x_hole])])) fails :damaged
  expect load(image_with([number_parameter("a", 0, 1, [x_hole, y_hole, y_hole])])) fails :damaged
  expect load(image_with([number_parameter("a", 0, 1, [x_hole, y_hole]), y])) fails :damaged
}

fn bind_extreme(edit block: Block, listing: Listing, is_high: Bool) {
  text = if listing.limits is :max_bytes(size) and is_high { "x".repeat(size) } else { "" }
  value: Value = match listing.limits {
    :range(range) => :number(if is_high { range.high } else { range.low })
    :max_bytes(_) => :text(text)
    :unlimited => if listing.kind is :flag { :flag(is_high) } else { :color(red) }
  }

  block.bind(listing.name, value)
}

// Returns whether the contents loaded.
fn expect_refused_or_sound(contents: [u8]) -> ignorable Bool {
  bytes = sealed(contents)
  var block = load(bytes) catch reason {
    expect reason == :damaged
    return false
  }

  expect block.save() == bytes
  expect record((edit r) => r.nest(block)).save() == bytes
  if block.unfilled().is_empty() { _ = decode(block.submit()) }
  for listing in block.list() {
    if listing.value() is some(value) { expect block.bind(listing.name, value) == 0 }
  }

  for is_high in [true, false] {
    for listing in block.list() { bind_extreme(edit block, listing, is_high) }
    _ = decode(block.submit())
  }

  for listing in reverse block.list() {
    expect block.clear(listing.name) > 0
    if block.unfilled().is_empty() { _ = decode(block.submit()) }
  }

  true
}

test "contents with one wrong byte are refused, or give a sound block" {
  var contents = contents_of(each(filled_card().save(), copy saved_sample)), loaded = 0
  for at in 0..contents.size {
    for change in [u8(1), 2, 3, 4, 8, 16, 32, 64, 128, 255] {
      contents[at] ^= change
      loaded += Int(expect_refused_or_sound(contents))
      contents[at] ^= change
    }
  }

  // Many changes are to a fixed field, a name or a value, and just give another block.
  expect loaded > 500
}

type Slip = set(u8) | insert(u8) | remove | number(Int)

test "so are contents with several slips" (slips: List<(u16, Slip)>) {
  // A slip is kept if the contents still load, so that later ones start from other blocks.
  var sound = contents_of(saved_sample)
  for (distance, slip) in slips {
    var contents = copy sound
    at = contents.size - 1 - distance % contents.size
    var written = List<u8>()
    match slip {
      :set(byte) => written.push(byte)
      :insert(byte) => written.extend([byte, contents[at]])
      :remove => {}
      :number(number) => leb128.put_zigzag(edit written, number)
    }

    contents.replace_range(at, at + 1, written)
    if expect_refused_or_sound(contents) { sound = contents }
  }
}

fn refusal_of(take block: Block, x: Int) -> Text {
  _ = block.bind("x", :number(x)) catch refusal { return "{refusal}" }
  "accepted"
}

test "limits that are narrower than a formula needs are kept, through nesting and saving" {
  narrow = load(saved_block(digits, [number_parameter("x", 0, 9, [linear_hole(value_at)], none)]))
  expect refusal_of(narrow, 10) == "x must be from 0 to 9"

  var block = record((edit r) => {
    r.nest(narrow)
    r.digits(0, 0, 9, white, number("x"))
  })

  expect refusal_of(block, 10) == "x must be from 0 to 9"
  expect block.bind("x", :number(9)) == 2
  expect block.clear("x") == 2
  expect refusal_of(load(block.save()), -1) == "x must be from 0 to 9"
}
