// A finished recording, whose holes are patched in place.

import ./formula { Range }
import ./holes { Hole, Kind, Mention, Preset, text_at, write_text }
import ./name_index { NameIndex, hash_of }
import ./recorder { Mistake, Recorder }
import ./sections { Edge, Sections }
import ./wire { Color, Opcode, word_size }

pub type Value = number(Int) | color(Color) | text(Str) | flag(Bool)

// Why a value wasn't bound. A case that has a text starts with the parameter's name.
pub type Refusal =
  | unknown(Text)
  | wrong_kind(Text, Kind)     // This has the kind that's needed.
  | out_of_range(Text, Range)  // This has the numbers that would fit.
  | too_long(Text, Int)        // This has the most bytes that would fit.
  | foreign_slot

Refusal is Shown {
  fn text(self) -> Text {
    match self {
      :unknown(name) => "the block has no parameter named {name}"
      :wrong_kind(name, kind) => "{name} needs a {kind.name}"
      :out_of_range(name, range) => "{name} must be from {range.low} to {range.high}"
      :too_long(name, max_bytes) => "{name} can have at most {max_bytes} bytes"
      :foreign_slot => "the slot came from a different block"
    }
  }
}

// The parameters that need values before a block can be submitted.
pub data Unfilled { names: List<Text> }

Unfilled is Shown {
  fn text(self) -> Text { "no value has been bound for {@names.join(", ")}" }
}

pub type Block {
  bytes: List<u8>,
  edges: List<Edge>,
  sections: Sections,
  parameters: List<Parameter> = [],
  index_by_name: NameIndex,
}

// A parameter that has been looked up. It works on the block that it came from, and on copies.
pub type Slot { index: Size, name_hash: u64 }

type Parameter {
  name: Text,
  name_hash: u64,  // This tells a slot from another block, without the cost of comparing names.
  kind: Kind,
  accepts: Range,  // The values that fit all of its holes.
  holes: List<Hole> = [],
  number: Int? = none,  // Its value as a number, once it has one. For a text, it's the length.
}

internal fn Block.new(take recording: Recorder) -> Block fails Mistake {
  sections = Sections(recording.edges)
  var block = Block {
    bytes: take recording.bytes,
    edges: take recording.edges,
    sections,
    index_by_name: NameIndex(recording.mentions.size),
  }

  for mention in take recording.mentions { block.add_hole(mention) }
  for preset in recording.presets { block.carry_over(preset) }
  block
}

fn Block.add_hole(edit self, take mention: Mention) fails Mistake {
  Mention { name, kind, accepts, hole } = take mention
  index = @find(name) else @parameters.size
  if index == @parameters.size {
    @index_by_name.add(hash_of(name), u32(index))
    @parameters.push(Parameter { name, name_hash: hash_of(name), kind, accepts })
  }

  edit parameter = @parameters[index]
  if parameter.kind != kind { fail :mixed_kinds(parameter.name) }
  parameter.accepts = parameter.accepts.overlap(accepts) else fail :overflowing(parameter.name)
  @sections.add_hole(hole.region)
  parameter.holes.push(hole)
}

fn Block.carry_over(edit self, preset: Preset) fails Mistake {
  index = @find(preset.name) else panic("a preset comes with its parameter's holes")
  parameter = @parameters[index]
  is_free = parameter.number is none or parameter.holds(preset.number, preset.text, @bytes)
  if not (is_free and parameter.accepts.has(preset.number)) { fail :clashing_value(preset.name) }
  _ = @patch(index, preset.number, preset.text)
}

// Turns a copy of the block back into a recording, with new names for its parameters.
internal fn Block.recording(self, rename: fn(Str) -> Text) -> Recorder {
  var recording = Recorder { bytes: @bytes, edges: @edges }
  for parameter in @parameters {
    name = rename(parameter.name)
    for hole in parameter.holes {
      recording.mentions.push(Mention {
        name,
        kind: parameter.kind,
        accepts: parameter.accepts,
        hole,
      })
    }

    if parameter.number is some(number) {
      recording.presets.push(Preset { name, number, text: parameter.text_in(@bytes) })
    }
  }

  recording
}

// Says whether the block has a parameter of this name.
pub fn Block.has(self, name: Str) -> Bool { @find(name) is not none }

// Gives a parameter a value, and returns how many holes were rewritten. That's none of them if it
// had that value already. A value that's refused changes nothing.
pub fn Block.bind(edit self, name: Str, value: Value) -> ignorable Size fails Refusal {
  tested claim if fails { identical(self, old self) }
  tested claim if succeeds {
    (old self).find(name) is some(index) and only_patched(old self, self, index)
  }

  // Binding the number that a parameter already has is free.
  tested claim if (old self).find(name) is some(index) and value is :number(number) and succeeds {
    if (old @parameters)[index].number == number { result == 0 and identical(self, old self) }
  }

  @bind_at(@index_of(name), value)
}

// Binds several values in order, or if one of them is refused, none.
pub fn Block.bind_all(edit self, values: [(Str, Value)]) -> ignorable Size fails Refusal {
  for (name, value) in values { _ = @parameters[@index_of(name)].checked_number(value) }

  var rewritten = 0
  for (name, value) in values { rewritten += @bind(name, value) }
  rewritten
}

// Looks a name up once, for a parameter that's bound in every frame.
pub fn Block.slot(self, name: Str) -> Slot fails Refusal {
  index = @index_of(name)
  Slot { index, name_hash: @parameters[index].name_hash }
}

// Does what `bind` does, without looking up a name.
pub inline fn Block.bind_slot(edit self, slot: Slot, value: Value) -> ignorable Size fails Refusal {
  tested claim if fails {
    identical(self, old self)
  } else {
    only_patched(old self, self, slot.index)
  }

  if @parameters.get(slot.index)?.name_hash != slot.name_hash { fail :foreign_slot }
  @bind_at(slot.index, value)
}

fn Block.find(self, name: Str) -> Size? {
  @index_by_name
    .find(hash_of(name), index => @parameters[index].name == name)
    .map(index => Size(index))
}

fn Block.index_of(self, name: Str) -> Size fails Refusal { @find(name) else fail :unknown(name) }

inline fn Block.bind_at(edit self, index: Size, value: Value) -> Size fails Refusal {
  @patch(index, @parameters[index].checked_number(value), value.text_bytes())
}

// Returns the value as a number, if it fits every hole.
inline fn Parameter.checked_number(self, value: Value) -> Int fails Refusal {
  (kind, number) = match value {
    :number(number) => (Kind.number, number)
    :color(color) => (Kind.color, Int(color.rgba))
    :text(text) => (Kind.text, Int(text.size))
    :flag(is_set) => (Kind.flag, Int(is_set))
  }

  if kind != @kind { fail :wrong_kind(@name, @kind) }
  if not @accepts.has(number) {
    if kind is :text { fail :too_long(@name, @accepts.high) }
    fail :out_of_range(@name, @accepts)
  }

  number
}

inline fn Value.text_bytes(self) -> [u8] {
  if self is :text(text) { text } else { [] }
}

// A text is only kept in its holes, so that binding one doesn't allocate.
fn Parameter.text_in(self, bytes: [u8]) -> [u8] {
  from bytes

  if @kind is :text { text_at(bytes, @holes[0].at) } else { [] }
}

inline fn Parameter.holds(self, number: Int, text: [u8], bytes: [u8]) -> Bool {
  @number == number and (@kind is not :text or @text_in(bytes) == text)
}

fn Block.patch(edit self, index: Size, number: Int, text: [u8]) -> Size {
  claim never allocates
  tested claim only_patched(old self, self, index)
  tested claim @parameters[index].number == number

  edit parameter = @parameters[index]
  if parameter.holds(number, text, @bytes) { return 0 }

  if parameter.kind is :text {
    for hole in parameter.holes { write_text(edit @bytes, hole.at, text) }
  } else {
    write_words(edit @bytes, edit @sections, parameter.holes, number)
  }

  if parameter.number is none {
    for hole in parameter.holes { @sections.fill_hole(hole.region) }
  }

  parameter.number = number
  parameter.holes.size
}

fn write_words(edit bytes: [u8], edit sections: Sections, holes: [Hole], number: Int) {
  tested claim same_outside(old bytes, bytes, holes)

  for hole in holes {
    word = match hole.patch {
      :linear(linear) => linear.word_for(number)
      :computed(computation) => computation.word_for(number)
      :marker(test) => {
        is_on = test.passes(number)
        sections.switch(hole.region, is_on)
        if is_on { Opcode.enter.code() } else { Opcode.skip.code() }
      }
      :text => panic("only a text parameter has text holes")
    }

    bytes.store_le32(hole.at, word)
  }
}

// Returns the bytes for a renderer, without copying them. There's no other way to get at them.
pub fn Block.submit(self) -> [u8] fails Unfilled {
  if @sections.is_blocked() { fail Unfilled { names: @unfilled() } }
  @bytes
}

// Returns the names of the parameters that keep the block from being submitted.
pub fn Block.unfilled(self) -> List<Text> {
  active = @sections.active_regions()
  var names = List<Text>()
  for parameter in @parameters {
    if parameter.number is none and parameter.holes.any(hole => active[hole.region]) {
      names.push(parameter.name)
    }
  }

  names
}

// The claims above are written in terms of these definitions.

// Whether the block kept its size and its other parameters, and, unless this parameter is a text,
// every byte outside its holes.
spec fn only_patched(before: Block, after: Block, index: Int) -> Bool {
  0 <= index < before.parameters.size
    and after.parameters.size == before.parameters.size
    and after.bytes.size == before.bytes.size
    and (every other, parameter in before.parameters {
      other == index or identical(after.parameters[other], parameter)
    })
    and (before.parameters[index].kind is :text
      or same_outside(before.bytes, after.bytes, before.parameters[index].holes))
}

spec fn same_outside(before: [u8], after: [u8], holes: [Hole]) -> Bool {
  after.size == before.size and every at, byte in before {
    after[at] == byte or any hole in holes { hole.at <= at < hole.at + word_size }
  }
}
