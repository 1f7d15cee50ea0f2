// A finished recording, whose holes are patched in place.

part proofs/block

import ./formula { Range, any_int }
import ./holes { Hole, Kind, text_at, write_text }
import ./layout { Layout, Preset, Rule, names_of_plans, plan_of_parameter }
import ./name_index { hash_of }
import ./plans { Plan, Site, are_laid_out, own_holes_are_apart, patching, word_at }
import ./recorder { Mistake, Recorder }
import ./sections { Sections }
import ./shortcut { Shortcut }
import ./wire { Color, Opcode, alignment, word_size }

pub type Value = number(Int) | color(Color) | text(Str) | flag(Bool)

// Why a value wasn't bound. A case that has a text starts with the parameter's name.
pub type Refusal =
  | unknown(Text)
  | wrong_kind(Text, Kind)     // This has the kind that's needed.
  | out_of_range(Text, Range)  // This has the numbers that would fit.
  | too_long(Text, Int)        // This has the most bytes that would fit.
  | foreign_slot

Refusal is Shown {
  fn text(self) -> Text {
    match self {
      :unknown(name) => "the block has no parameter named {name}"
      :wrong_kind(name, kind) => "{name} needs a {kind.name}"
      :out_of_range(name, range) => "{name} must be from {range.low} to {range.high}"
      :too_long(name, max_bytes) => "{name} can have at most {max_bytes} bytes"
      :foreign_slot => "the slot came from a different block"
    }
  }
}

// The parameters that need values before a block can be submitted.
pub data Unfilled { names: List<Text> }

Unfilled is Shown {
  fn text(self) -> Text { "no value has been bound for {@names.join(", ")}" }
}

// `patch_by_shortcut` needs one word, and this keeps the records aligned.
const spare_size = alignment

pub type Block {
  bytes: List<u8>,  // The records come after a few spare bytes.
  internal readonly layout: Frozen<Layout>,
  parameters: List<Parameter>,
  shortcuts: List<Shortcut>,  // There's one for each rule.
  names_hash: u64,            // This is the layout's, kept where it's quicker to reach.
  sections: Sections,
}
  // The parameters are the layout's, whose holes are inside the records and don't overlap.
  claim @bytes.size >= spare_size and @bytes.load_le32(0) == 0
  claim are_parameters_of(@layout, @parameters)
  claim are_laid_out(@layout.plans(), @bytes[spare_size..], @layout.edges)

  claim @shortcuts.size == @layout.rules.size
  claim every index, rule in @layout.rules { rule.is_served_by(@shortcuts[index]) }

// A parameter that has been looked up. It works on the block that it came from, and on copies.
//
// The hashes tell a slot from another block without the cost of comparing names. The first is of
// all the block's names, and the second, which is only needed if those differ, is of the
// parameter's.
pub type Slot { index: Size, names_hash: u64, name_hash: u64 }

// `number` is its value as a number, which for a text is the length. `at` is where its first hole
// is. `rule` is an index into the layout's rules, with its bits flipped until there's a value.
data Parameter { number: Int = 0, at: u32, rule: i32 }

inline fn Parameter.is_bound(self) -> Bool { @rule >= 0 }
inline fn Parameter.rule_index(self) -> Size { max(@rule, ~@rule) }

internal fn Block.new(take recording: Recorder) -> Block fails Mistake {
  (records, layout, presets) = recording.finish()
  var sections = Sections(layout.edges)
  parameters = List.filled_by(layout.size(), index => {
    (first, rule) = (layout.place_of(index), layout.rule_of(index))
    for hole in layout.rules[rule].holes { sections.add_hole(first.region + hole.place.region) }
    Parameter { at: spare_size + first.at, rule: ~i32(rule) }
  })

  spec recorded = records
  var bytes = records
  bytes.reserve_exact(spare_size)
  bytes.replace_range(0, 0, [0; spare_size])
  prove bytes[spare_size..] == recorded
  var block = Block {
    bytes,
    parameters,
    shortcuts: layout.rules.map(rule => rule.shortcut()),
    names_hash: layout.names_hash,
    sections,
    layout: Frozen.of(layout),
  }

  for preset in presets { block.carry_over(preset) }
  block
}

fn Block.carry_over(edit self, preset: Preset) fails Mistake {
  Preset { index, number, text } = preset
  kind = @rule_of(index).kind
  was_bound = @parameters[index].is_bound()
  rewritten = if kind is :text {
    @patch_text(index, text)
  } else {
    @patch_words(index, kind, number)
  }

  if rewritten is none or (was_bound and rewritten != 0) {
    fail :clashing_value(@layout.name_of(index))
  }
}

// Returns the values that come along when the block is nested.
internal fn Block.presets(self) -> List<Preset> {
  var presets = List<Preset>()
  for index, parameter in @parameters {
    if not parameter.is_bound() { continue }
    text = if @rule_of(index).kind is :text { text_at(@bytes, parameter.at) } else { [] }
    presets.push(Preset { index: u32(index), number: parameter.number, text })
  }

  presets
}

inline fn Block.rule_of(self, index: Size) -> read Rule {
  @layout.rules[@parameters[index].rule_index()]
}

// Says whether the block has a parameter of this name.
pub fn Block.has(self, name: Str) -> Bool { @layout.find(name) is not none }

// Gives a parameter a value, and returns how many holes were rewritten. That's none of them if it
// had that value already. A value that's refused changes nothing.
pub fn Block.bind(edit self, name: Str, value: Value) -> ignorable Size fails Refusal {
  claim if fails { identical(self, old self) }
  claim if succeeds {
    any index, plan in @layout.plans() { plan.name == name and kept_others(old self, self, index) }
  }

  // Binding the number that a parameter already has is free.
  claim if succeeds and (old self).has_number(name, value) { result == 0 }
  claim if (old self).has_number(name, value) { identical(self, old self) }

  @bind_at(@index_of(name), value)
}

// Binds several values in order, or if one of them is refused, none.
pub fn Block.bind_all(edit self, values: [(Str, Value)]) -> ignorable Size fails Refusal {
  if values.size > small_batch {
    var lookups = List.filled(values.size, Lookup {})
    return @bind_batch(values, edit lookups)
  }

  var lookups = [Lookup {}; small_batch]
  @bind_batch(values, edit lookups[..values.size])
}

// A batch of up to this many values needs no allocation.
const small_batch = 12

data Lookup { hash: u64 = 0, index: u32 = 0 }

// Each pass asks for the memory that the next will need, so that the waits for it overlap.
fn Block.bind_batch(edit self, values: [(Str, Value)], edit lookups: [Lookup]) -> Size
    fails Refusal {
  require lookups.size == values.size

  for at, (name, _) in values {
    lookups[at].hash = hash_of(name)
    @layout.prefetch(lookups[at].hash)
  }

  for at, (name, value) in values {
    index = @layout.find_hashed(name, lookups[at].hash) else fail :unknown(name)
    if not @rule_of(index).allows(value.kind(), value.as_number()) {
      fail @refusal(index, value.kind())
    }

    lookups[at].index = index
    @bytes.prefetch(@parameters[index].at)
  }

  var rewritten = 0
  for at, (_, value) in values { rewritten += @bind_at(lookups[at].index, value) }
  rewritten
}

// Looks a name up once, for a parameter that's bound in every frame.
pub fn Block.slot(self, name: Str) -> Slot fails Refusal {
  Slot { index: @index_of(name), names_hash: @layout.names_hash, name_hash: hash_of(name) }
}

// Does what `bind` does, without looking up a name.
pub inline fn Block.bind_slot(edit self, slot: Slot, value: Value) -> ignorable Size fails Refusal {
  claim if fails { identical(self, old self) } else { kept_others(old self, self, slot.index) }

  if slot.names_hash != @names_hash and not @has_name_of(slot) { fail :foreign_slot }
  @bind_at(slot.index, value)
}

fn Block.has_name_of(self, slot: Slot) -> Bool {
  slot.index < @parameters.size and hash_of(@layout.name_of(slot.index)) == slot.name_hash
}

fn Block.index_of(self, name: Str) -> Size fails Refusal {
  claim if succeeds { @layout.find(name) is some(index) and index == result }

  @layout.find(name) else fail :unknown(name)
}

inline fn Block.bind_at(edit self, index: Size, value: Value) -> Size fails Refusal {
  rewritten = match value {
    :number(number) => @patch_by_shortcut(index, number) else @patch_words(index, :number, number)
    :color(_) | :flag(_) => @patch_words(index, value.kind(), value.as_number())
    :text(text) => @patch_text(index, text)
  }

  rewritten else fail @refusal(index, value.kind())
}

// Says why a value of this kind didn't fit.
fn Block.refusal(self, index: Size, kind: Kind) -> Refusal {
  name = @layout.name_of(index)
  rule = @rule_of(index)
  if kind != rule.kind { return :wrong_kind(name, rule.kind) }
  if kind is :text { :too_long(name, rule.accepts.high) } else { :out_of_range(name, rule.accepts) }
}

inline fn Value.kind(self) -> Kind {
  match self {
    :number(_) => :number
    :color(_) => :color
    :text(_) => :text
    :flag(_) => :flag
  }
}

inline fn Value.as_number(self) -> Int {
  match self {
    :number(number) => number
    :color(color) => color.rgba
    :text(text) => text.size
    :flag(is_set) => Int(is_set)
  }
}

// The three ways to patch each return how many holes they rewrote, or none if they can't take the
// value, and then they change nothing.

// This one is for a number that has one hole and a value already.
inline fn Block.patch_by_shortcut(edit self, index: Size, number: Int) -> Size? {
  claim never allocates
  claim kept_others(old self, self, index)
  claim if result is none { identical(self, old self) } else { @parameters[index].number == number }

  edit parameter = @parameters[index]
  shortcut = try @shortcuts.get(parameter.rule)
  if not shortcut.has(number) { return none }
  proof plan_with_a_shortcut(@layout, index, shortcut, number)

  // Whether a value has changed is often too hard to predict for a branch. So if it hasn't, its
  // hole is left alone by writing a zero to the spare bytes instead, which are always zeros.
  changes = u32(Int(number != parameter.number))
  at = Int(parameter.at * changes)
  if at + word_size > @bytes.size { panic("a hole is inside its block") }
  @bytes.store_le32(at, shortcut.word_for(number) * changes)
  parameter.number = number
  proof patching_a_block(@layout, old @bytes, @bytes, index)
  changes
}

fn Block.patch_words(edit self, index: Size, kind: Kind, number: Int) -> Size? {
  claim never allocates
  claim kept_others(old self, self, index)
  claim if result is none { identical(self, old self) } else { @parameters[index].number == number }

  edit parameter = @parameters[index]
  rule = @layout.rules[parameter.rule_index()]
  if not rule.allows(kind, number) { return none }
  if parameter.is_bound() and parameter.number == number { return 0 }

  parameter.number = number
  proof plan_of_parameter(@layout, index)
  has_marker =
    write_words(edit @bytes, parameter.at, rule.holes, number, proof_only(@layout.plans()[index]))
  proof patching_a_block(@layout, old @bytes, @bytes, index)
  count = rule.holes.size
  if not parameter.is_bound() or (has_marker and not @sections.is_complete()) {
    @update_sections(index)
  }

  count
}

// A text is only kept in its holes, so that binding one doesn't allocate.
fn Block.patch_text(edit self, index: Size, text: [u8]) -> Size? {
  claim never allocates
  claim kept_others(old self, self, index)
  claim if result is none {
    identical(self, old self)
  } else {
    @parameters[index].number == text.size
  }

  edit parameter = @parameters[index]
  rule = @layout.rules[parameter.rule_index()]
  if not rule.allows(:text, text.size) { return none }
  if parameter.is_bound()
      and parameter.number == text.size
      and text_at(@bytes, parameter.at) == text {
    return 0
  }

  parameter.number = text.size
  proof plan_of_parameter(@layout, index)
  proof own_holes_are_apart(@layout.plans(), index)
  write_texts(edit @bytes, parameter.at, rule.holes, text, proof_only(@layout.plans()[index]))
  proof patching_a_block(@layout, old @bytes, @bytes, index)
  count = rule.holes.size
  if not parameter.is_bound() { @update_sections(index) }
  count
}

// Tells the sections about a parameter's new value, and marks it as bound.
fn Block.update_sections(edit self, index: Size) {
  edit parameter = @parameters[index]
  first_region = @layout.place_of(index).region
  for hole in @layout.rules[parameter.rule_index()].holes {
    region = first_region + hole.place.region
    if not parameter.is_bound() { @sections.fill_hole(region) }
    if hole.patch is :marker(test) { @sections.switch(region, test.passes(parameter.number)) }
  }

  parameter.rule = i32(parameter.rule_index())
}

// Returns whether any of the holes was a section's marker.
inline fn write_words(
  edit bytes: [u8],
  first: u32,
  holes: [Hole],
  number: Int,
  plan: ProofOnly<Plan>,
) -> Bool {
  proved require has_holes(plan, first, holes) and bytes.size >= spare_size
  claim wrote_only_holes(old bytes, bytes, plan)
  claim every site in plan.sites { site.patch is not :text(_) }

  var has_marker = false
  for done, hole in holes {
    invariant wrote_only_holes(old bytes, bytes, plan)
    invariant every site in plan.sites[..done] { site.patch is not :text(_) }

    word = match hole.patch {
      :linear(linear) => linear.word_for(number)
      :computed(computation) => computation.word_for(number)
      :marker(test) => {
        has_marker = true
        if test.passes(number) { Opcode.enter.code() } else { Opcode.skip.code() }
      }
      :text(_) => panic("only a text parameter has text holes")
    }

    bytes.store_le32(Int(first) + hole.place.at, word)
  }

  has_marker
}

inline fn write_texts(
  edit bytes: [u8],
  first: u32,
  holes: [Hole],
  text: [u8],
  plan: ProofOnly<Plan>,
) {
  proved require has_holes(plan, first, holes) and bytes.size >= spare_size
  proved require every site in plan.sites {
    site.patch is :text(room) and text.size <= room and site.is_in(bytes[spare_size..])
  }

  proved require every a in plan.sites {
    every b in plan.sites { a == b or a.is_clear_of(b) }
  }

  claim wrote_only_holes(old bytes, bytes, plan)
  claim every site in plan.sites { site.is_in(bytes[spare_size..]) }

  for done, hole in holes {
    invariant wrote_only_holes(old bytes, bytes, plan)
    invariant every site in plan.sites { site.is_in(bytes[spare_size..]) }

    spec before = bytes
    write_text(edit bytes, first + hole.place.at, text)
    prove before.load_le32(first + hole.place.at)
      == word_at(before[spare_size..], plan.sites[done].at)
    prove bytes.load_le32(first + hole.place.at)
      == word_at(bytes[spare_size..], plan.sites[done].at)
  }
}

// Returns the bytes for a renderer, without copying them. There's no other way to get at them.
pub fn Block.submit(self) -> [u8] fails Unfilled {
  if @sections.is_blocked() { fail Unfilled { names: @unfilled() } }
  @records()
}

internal fn Block.records(self) -> [u8] { @bytes[spare_size..] }

// Returns the names of the parameters that keep the block from being submitted.
pub fn Block.unfilled(self) -> List<Text> {
  active = @sections.active_regions()
  var names = List<Text>()
  for index, parameter in @parameters {
    if parameter.is_bound() { continue }
    first = @layout.place_of(index)
    if @rule_of(index).holes.any(hole => active[first.region + hole.place.region]) {
      names.push(@layout.name_of(index))
    }
  }

  names
}

// The claims above are written in terms of these definitions.

spec fn Block.has_number(self, name: Str, value: Value) -> Bool {
  @layout.find(name) is some(index)
    and index < @parameters.size
    and value is :number(number)
    and @parameters[index].is_bound()
    and @parameters[index].number == number
}

// Whether the block kept its layout, its other parameters, and every byte outside this one's holes.
spec fn kept_others(before: Block, after: Block, index: Int) -> Bool {
  0 <= index < before.parameters.size
    and identical(after.layout, before.layout)
    and wrote_only_holes(before.bytes, after.bytes, before.layout.plans()[index])
    and (every other, parameter in before.parameters {
      other == index or identical(after.parameters[other], parameter)
    })
}

spec fn wrote_only_holes(before: [u8], after: [u8], plan: Plan) -> Bool {
  after.size == before.size and every at, byte in before {
    after[at] == byte or any site in plan.sites { site.at <= at - spare_size < site.end() }
  }
}
