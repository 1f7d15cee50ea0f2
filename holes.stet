// The places in a block that parameters fill, and how each is written.

import ./formula { Linear, Range, Step, Test, any_i32, any_int, evaluate, exact, fits, low_word }
import ./sections { edge_after }
import ./shortcut { Shortcut }
import ./wire { Opcode, word_size }

// A saved block has their positions as codes, so their order has to stay.
pub type Kind = number | color | text | flag

// An offset in a block's bytes, and one of the regions that sections.stet describes. It can also be
// the distance between two places.
internal data Place { at: u32 = 0, region: u32 = 0 }

internal inline fn Place.plus(self, distance: Place) -> Place {
  Place { at: @at + distance.at, region: @region + distance.region }
}

internal fn Place.minus(self, earlier: Place) -> Place {
  Place { at: @at - earlier.at, region: @region - earlier.region }
}

// Its place is counted from its parameter's first hole.
internal data Hole { place: Place, patch: Patch }

// A hole that knows where it is in the whole block.
internal data PlacedHole { first: Place, hole: read Hole }

internal inline fn PlacedHole.at(self) -> u32 { @first.at + @hole.place.at }
internal inline fn PlacedHole.region(self) -> u32 { @first.region + @hole.place.region }
internal inline fn PlacedHole.patch(self) -> read Patch { @hole.patch }
internal inline fn PlacedHole.is_marker(self) -> Bool { @hole.patch is :marker(_) }

// Returns the edge where a marker's section starts.
internal inline fn PlacedHole.section_start(self) -> u32 { edge_after(@region()) }

// Says whether a marker enters its section, as these records stand.
internal inline fn PlacedHole.enters(self, records: [u8]) -> Bool {
  records.load_le32(@at()) == Opcode.enter.code()
}

// The holes of one parameter, whose first is at this place.
internal data PlacedHoles { first: Place, holes: [Hole], done: Size = 0 }

pub PlacedHoles is Iterator {
  inline fn next(edit self) -> PlacedHole? {
    hole = try @holes.get(@done)
    @done += 1
    PlacedHole { first: @first, hole }
  }
}

internal type Patch =
  | linear(Linear)  // Most holes are this kind, which takes one multiplication to fill.
  | computed(Frozen<Computation>)
  | text(u32)  // The hole starts at the length, which is followed by this much room for the text.
  | marker(Frozen<Test>)  // The hole is the opcode that enters or skips a section.

internal fn Patch.of(steps: [Step]) -> Patch {
  claim result.follows(steps)

  if Linear.of(steps) is some(linear) {
    :linear(linear)
  } else {
    :computed(Frozen.of(Computation { steps, shortcut: Shortcut.of(steps) }))
  }
}

internal type Computation {
  internal readonly steps: List<Step>,
  internal readonly shortcut: Shortcut,
}
  claim every n: Int {
    if @shortcut.has(n) { @shortcut.word_for(n) == low_word(exact(@steps, n)) }
  }

internal inline fn Computation.word_for(self, value: Int) -> u32 {
  claim result == low_word(exact(@steps, value))

  if @shortcut.has(value) { @shortcut.word_for(value) } else { u32.wrap(evaluate(@steps, value)) }
}

// Returns the text whose length is stored at this offset.
internal fn text_at(bytes: [u8], at: u32) -> [u8] {
  bytes[Int(at) + word_size..][..bytes.load_le32(at)]
}

// Replaces that text. What's left of a longer one is erased, so that it isn't sent with the block.
internal inline fn write_text(edit bytes: [u8], at: u32, text: [u8]) {
  spec end = at + word_size + max(Int((old bytes).load_le32(at)), text.size)

  claim same_outside(old bytes, bytes, at, end) and end <= bytes.size
  claim bytes.load_le32(at) == text.size and bytes[at + word_size..][..text.size] == text
  claim every offset in at + word_size + text.size..end { bytes[offset] == 0 }

  start = Int(at) + word_size
  touched = max(Int(bytes.load_le32(at)), text.size)
  bytes.store_le32(at, u32(text.size))
  overwrite(edit bytes[start..start + touched], text)
}

// Makes the hole at this offset as it was recorded: zeros, or a marker that skips its section.
internal inline fn Patch.erase(self, edit bytes: [u8], at: u32) {
  match self {
    :linear(_) | :computed(_) => bytes.store_le32(at, 0)
    :text(_) => write_text(edit bytes, at, [])
    :marker(_) => bytes.store_le32(at, Opcode.skip.code())
  }
}

// Puts the text at the start of the room, and zeros in the rest.
inline fn overwrite(edit room: [u8], text: [u8]) {
  proved require text.size <= room.size
  claim room[..text.size] == text
  claim every offset in text.size..room.size { room[offset] == 0 }

  if 8 <= text.size and room.size <= 32 {
    // Overlapping words cover any of these sizes, with no branch to mispredict.
    for word in 1..4 { room.store_le64(min(8 * word, room.size - 8), 0) }
    for word in 0..4 {
      // Where two words overlap, the second writes the same bytes again.
      invariant every offset in 0..min(8 * word, text.size) { room[offset] == text[offset] }

      start = min(8 * word, text.size - 8)
      room.store_le64(start, text.load_le64(start))
    }
  } else {
    room[..text.size].copy_from(text)
    if room.size > text.size { room[text.size..].fill(0) }
  }
}

// The claims are written in terms of these definitions.

// The word that a hole starts with, for a parameter that has this number. A text's is its length.
internal spec fn Patch.word(self, number: Int) -> Int {
  match self {
    :linear(linear) => low_word(number * linear.factor + linear.offset)
    :computed(computation) => low_word(exact(computation.steps, number))
    :text(_) => number
    :marker(test) => if test.holds_for(number) { Opcode.enter.code() } else { Opcode.skip.code() }
  }
}

// How many bytes the hole has.
internal spec fn Patch.size(self) -> Int {
  if self is :text(room) { word_size + room } else { word_size }
}

// Whether a parameter of this kind, with these values, can have this hole.
internal spec fn Patch.suits(self, kind: Kind, accepts: Range) -> Bool {
  if self is :text(room) {
    return kind is :text and accepts.low == 0 and accepts.high <= room
  }

  kind is :number or (kind is not :text and accepts == any_int)
}

// Whether no value from low to high would overflow a step, or give an answer that doesn't fit. A
// linear hole has lost its steps, so this only says that its field changes evenly.
internal spec fn Patch.fits_all(self, low: Int, high: Int) -> Bool {
  opaque
  every n in low..=high {
    match self {
      :linear(linear) => linear.is_on_line(low, n)
      :computed(computation) => fits(computation.steps, n, any_i32)
      :marker(test) => fits(test.steps, n, any_int)
      :text(_) => false
    }
  }
}

// Whether this is a number's hole, whose word is always the answer of these steps.
internal spec fn Patch.follows(self, steps: [Step]) -> Bool {
  self is :linear(_) | :computed(_) and every n: Int { @word(n) == low_word(exact(steps, n)) }
}

internal spec fn same_outside(before: [u8], after: [u8], start: Int, end: Int) -> Bool {
  after.size == before.size and every at, byte in before { after[at] == byte or start <= at < end }
}

internal spec fn Place.is_sum(self, first: Place, second: Place) -> Bool {
  @at == first.at + second.at and @region == first.region + second.region
}
