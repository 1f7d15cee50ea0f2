// A finished recording, whose holes are patched in place.

part clearing, listing, proofs/block, proofs/clearing, proofs/submit

import ./formula { Range, any_int }
import ./holes { Hole, Kind, text_at, write_text }
import ./layout { Layout, Preset, Rule, names_of_plans, plan_of_parameter }
import ./name_index { hash_of }
import ./plans {
  Plan, Site, are_apart, are_laid_out, gathered, keeping_the_holes, markers_are_unique,
  own_holes_are_apart, patching,
}
import ./recorder { Mistake, Recorder }
import ./saving
import ./sections {
  Sections, active_region, blocked_by_active_holes, has_same_shape, has_same_switches,
  hole_behind_blockers, sections_of_starts, start_of_a_region, starts_around, starts_of_a_region,
}
import ./shortcut { Shortcut }
import ./visits { Visits }
import ./wire { Color, Opcode, alignment, word_size }

pub type Value = number(Int) | color(Color) | text(Str) | flag(Bool)

// Why a value wasn't bound. A case that has a text starts with the parameter's name.
pub type Refusal =
  | unknown(Text)
  | wrong_kind(Text, Kind)     // This has the kind that's needed.
  | out_of_range(Text, Range)  // This has the numbers that would fit.
  | too_long(Text, Int)        // This has the most bytes that would fit.
  | foreign_slot

Refusal is Shown {
  fn text(self) -> Text {
    match self {
      :unknown(name) => "the block has no parameter named {name}"
      :wrong_kind(name, kind) => "{name} needs a {kind.name}"
      :out_of_range(name, range) => "{name} must be from {range.low} to {range.high}"
      :too_long(name, max_bytes) => "{name} can have at most {max_bytes} bytes"
      :foreign_slot => "the slot came from a different block"
    }
  }
}

// The parameters that need values before a block can be submitted.
pub data Unfilled { names: List<Text> }

Unfilled is Shown {
  fn text(self) -> Text { "no value has been bound for {@names.join(", ")}" }
}

// `patch_by_shortcut` needs one word, and this keeps the records aligned.
const spare_size = alignment

pub type Block {
  bytes: List<u8>,  // The records come after a few spare bytes.
  internal readonly layout: Frozen<Layout>,
  parameters: List<Parameter>,
  shortcuts: List<Shortcut>,  // There's one for each rule.
  names_hash: u64,            // This is the layout's, kept where it's quicker to reach.
  sections: Sections,
  markers: List<Marker?>,  // There's a place for each edge, which is filled if it's a start.
  visits: Visits,          // This only means something during a clearing.
}
  claim @bytes.size >= spare_size and @bytes.load_le32(0) == 0

  // The parameters are the layout's, whose holes are inside the records and don't overlap. Each
  // text fits its room, with only zeros after it.
  claim are_parameters_of(@layout, @parameters)
  claim are_laid_out(@layout.plans(), @bytes[spare_size..], @layout.edges)

  // Every hole of a parameter that has a value holds that value, or its formula's answer for it.
  claim every index, parameter in @parameters {
    if parameter.is_bound() {
      @layout.plans()[index].is_filled(@bytes[spare_size..], parameter.number)
    }
  }

  // The sections know which holes are unfilled, and which of the markers around those are on.
  claim is_tracked(@sections, @layout, @parameters)
  claim are_markers_of(@layout, @markers)

  // What's kept to make binding quicker agrees with the layout.
  claim @names_hash == @layout.names_hash
  claim @shortcuts.size == @layout.rules.size
  claim every index, rule in @layout.rules { rule.is_served_by(@shortcuts[index]) }

// A parameter that has been looked up. It works on the block that it came from, and on copies.
//
// The hashes tell a slot from another block without the cost of comparing names. The first is of
// all the block's names, and the second, which is only needed if those differ, is of the
// parameter's.
pub type Slot { index: Size, names_hash: u64, name_hash: u64 }

// `number` is its value as a number, which for a text is the length. `at` is where its first hole
// is. `rule` is an index into the layout's rules, with its bits flipped while there's no value.
data Parameter { number: Int = 0, at: u32, rule: i32 }

inline fn Parameter.is_bound(self) -> Bool { @rule >= 0 }
inline fn Parameter.rule_index(self) -> Size { max(@rule, ~@rule) }

// Which hole of which parameter switches a section.
data Marker { parameter: u32, hole: u32 }

internal fn Block.new(take recording: Recorder) -> Block fails Mistake {
  // The block has the recording's holes, and apart from those, its bytes.
  claim if succeeds {
    result.layout.plans() == gathered(recording.plans()) and result.has_records(recording.bytes)
  }

  (records, layout, presets) = recording.finish()
  Block.assemble(records, layout, presets)
}

// Makes a block whose only values are the presets.
internal fn Block.assemble(take records: List<u8>, take layout: Layout, presets: [Preset]) -> Block
    fails Mistake {
  proved require are_laid_out(layout.plans(), records, layout.edges)
  claim if succeeds {
    result.layout.plans() == layout.plans() and result.has_records(records)
  }

  var sections = Sections(layout.edges)
  var markers = List<Marker?>.filled(layout.edges.size, none)
  spec blank = sections
  parameters = List.filled_by(layout.size(), index => {
    (first, rule) = (layout.place_of(index), layout.rule_of(index))
    proof plan_of_parameter(layout, index)
    for done, hole in layout.rules[rule].holes {
      invariant has_added(blank, sections, layout, index, layout.plans()[index].sites[..done])

      region = first.region + hole.place.region
      sections.add_hole(region)
      if hole.patch is :marker(_) {
        markers[region] = Marker { parameter: u32(index), hole: u32(done) }
      }
    }

    Parameter { at: spare_size + first.at, rule: ~i32(rule) }
  })

  proof tracking_starts(blank, sections, layout, parameters)
  var bytes = records
  bytes.reserve_exact(spare_size)
  bytes.replace_range(0, 0, [0; spare_size])
  var block = Block {
    bytes,
    parameters,
    shortcuts: layout.rules.map(rule => rule.shortcut()),
    names_hash: layout.names_hash,
    sections,
    markers,
    visits: Visits(layout.edges.size),
    layout: Frozen.of(layout),
  }

  for preset in presets { block.carry_over(preset) }
  block
}

fn Block.carry_over(edit self, preset: Preset) fails Mistake {
  claim if succeeds {
    kept_others(old self, self, preset.index) and @has_preset(preset)
  }

  // One nested block's value never replaces another's.
  claim if succeeds and (old self).parameters[preset.index].is_bound() { identical(self, old self) }

  Preset { index, number, text } = preset
  kind = @rule_of(index).kind
  was_bound = @parameters[index].is_bound()
  rewritten = if kind is :text {
    @patch_text(index, text)
  } else {
    @patch_words(index, kind, number)
  }

  if rewritten is none or (was_bound and rewritten != 0) {
    fail :clashing_value(@layout.name_of(index))
  }
}

// Returns the values that come along when the block is nested.
internal fn Block.presets(self) -> List<Preset> {
  claim @lists_values(result, @parameters.size)

  var presets = List<Preset>()
  for index, parameter in @parameters {
    invariant @lists_values(presets, index)

    if not parameter.is_bound() { continue }
    text = if @rule_of(index).kind is :text { text_at(@bytes, parameter.at) } else { [] }
    presets.push(Preset { index: u32(index), number: parameter.number, text })
  }

  presets
}

inline fn Block.rule_of(self, index: Size) -> read Rule {
  @layout.rules[@parameters[index].rule_index()]
}

// Says whether the block has a parameter of this name.
pub fn Block.has(self, name: Str) -> Bool {
  claim result == any plan in @layout.plans() { plan.name == name }

  @layout.find(name) is not none
}

// Gives a parameter a value, and returns how many holes were rewritten. That's none of them if it
// had that value already. A value that's refused changes nothing.
pub fn Block.bind(edit self, name: Str, value: Value) -> ignorable Size fails Refusal {
  claim fails == not (old self).accepts(name, value)
  claim if fails { identical(self, old self) }
  claim every index, plan in @layout.plans() {
    if succeeds and plan.name == name { is_binding(old self, self, index, value, result) }
  }

  proof names_of_plans(@layout)
  @bind_at(@index_of(name), value)
}

// Binds several values, or if one of them is refused, none. A parameter that's named more than once
// only gets its last value.
pub fn Block.bind_all(edit self, values: [(Str, Value)]) -> ignorable Size fails Refusal {
  claim fails == any (name, value) in values { not (old self).accepts(name, value) }
  claim if fails { identical(self, old self) } else { is_batch(old self, self, values) }
  claim if succeeds { result == changed_holes(old self, self) }

  if values.size > small_batch {
    var lookups = List.filled(values.size, Lookup {})
    return @bind_batch(values, edit lookups)
  }

  var lookups = [Lookup {}; small_batch]
  @bind_batch(values, edit lookups[..values.size])
}

// A batch of up to this many values needs no allocation.
const small_batch = 12

data Lookup { hash: u64 = 0, index: u32 = 0 }

// Each pass asks for the memory that the next will need, so that the waits for it overlap.
fn Block.bind_batch(edit self, values: [(Str, Value)], edit lookups: [Lookup]) -> Size
    fails Refusal {
  require lookups.size == values.size
  claim fails == any (name, value) in values { not (old self).accepts(name, value) }
  claim if fails { identical(self, old self) } else { is_batch(old self, self, values) }
  claim if succeeds { result == changed_holes(old self, self) }

  proof names_of_plans(@layout)
  for at, (name, _) in values {
    invariant every done in 0..at { lookups[done].hash == hash_of(values[done].0) }

    lookups[at].hash = hash_of(name)
    @layout.prefetch(lookups[at].hash)
  }

  for at, (name, value) in values {
    invariant every done in 0..at {
      @accepts_at(lookups[done].index, values[done].1)
        and @layout.plans()[lookups[done].index].name == values[done].0
    }

    index = @layout.find_hashed(name, lookups[at].hash) else fail :unknown(name)
    proof plan_of_parameter(@layout, index)
    if not @rule_of(index).allows(value.kind(), value.as_number()) {
      fail @refusal(index, value.kind())
    }

    lookups[at].index = index
    @bytes.prefetch(@parameters[index].at)
  }

  // A small batch is searched for a later value, and a large one keeps a set.
  var rewritten = 0, seen = Set<u32>()
  for at, (_, value) in reverse values {
    invariant is_batch(old self, self, values[at..]) and rewritten == changed_holes(old self, self)
    invariant values.size <= small_batch or every index: u32 {
      seen.has(index) == any later in lookups[at..] { later.index == index }
    }

    index = lookups[at].index
    has_later_value = if values.size <= small_batch {
      lookups[at + 1..].any(later => later.index == index)
    } else {
      not seen.add(index)
    }

    prove has_later_value == (last_value(values[at + 1..], values[at].0) is not none)
    spec before = self
    if not has_later_value { rewritten += @bind_at(index, value) }
    proof binding_an_earlier_one(old self, before, self, values[at..], index)
  }

  rewritten
}

// Looks a name up once, for a parameter that's bound in every frame.
pub fn Block.slot(self, name: Str) -> Slot fails Refusal {
  claim succeeds == any plan in @layout.plans() { plan.name == name }
  claim if succeeds {
    @layout.plans()[result.index].name == name and result.names_hash == @names_hash
  }

  Slot { index: @index_of(name), names_hash: @layout.names_hash, name_hash: hash_of(name) }
}

// Does what `bind` does, without looking up a name.
pub inline fn Block.bind_slot(edit self, slot: Slot, value: Value) -> ignorable Size fails Refusal {
  claim if fails {
    identical(self, old self)
  } else {
    is_binding(old self, self, slot.index, value, result)
  }

  claim if slot.names_hash == old @names_hash {
    fails == not (old self).accepts_at(slot.index, value)
  }

  if not @takes(slot) { fail :foreign_slot }
  @bind_at(slot.index, value)
}

inline fn Block.takes(self, slot: Slot) -> Bool {
  slot.names_hash == @names_hash or @has_name_of(slot)
}

fn Block.has_name_of(self, slot: Slot) -> Bool {
  slot.index < @parameters.size and hash_of(@layout.name_of(slot.index)) == slot.name_hash
}

fn Block.index_of(self, name: Str) -> Size fails Refusal {
  claim if succeeds {
    result < @parameters.size and @layout.plans()[result].name == name
  } else {
    every plan in @layout.plans() { plan.name != name }
  }

  @layout.find(name) else fail :unknown(name)
}

inline fn Block.bind_at(edit self, index: Size, value: Value) -> Size fails Refusal {
  claim fails == not (old self).accepts_at(index, value)
  claim if fails {
    identical(self, old self)
  } else {
    is_binding(old self, self, index, value, result)
  }

  rewritten = match value {
    :number(number) => @patch_by_shortcut(index, number) else @patch_words(index, :number, number)
    :color(_) | :flag(_) => @patch_words(index, value.kind(), value.as_number())
    :text(text) => @patch_text(index, text)
  }

  proof if rewritten is not none { holes_of_a_value(self, index) }
  rewritten else fail @refusal(index, value.kind())
}

// Says why a value of this kind didn't fit.
fn Block.refusal(self, index: Size, kind: Kind) -> Refusal {
  name = @layout.name_of(index)
  rule = @rule_of(index)
  if kind != rule.kind { return :wrong_kind(name, rule.kind) }
  if kind is :text { :too_long(name, rule.accepts.high) } else { :out_of_range(name, rule.accepts) }
}

inline fn Value.kind(self) -> Kind {
  match self {
    :number(_) => :number
    :color(_) => :color
    :text(_) => :text
    :flag(_) => :flag
  }
}

inline fn Value.as_number(self) -> Int {
  match self {
    :number(number) => number
    :color(color) => color.rgba
    :text(text) => text.size
    :flag(is_set) => Int(is_set)
  }
}

// The three ways to patch each return how many holes they rewrote, or none if they can't take the
// value, and then they change nothing.

// This one is for a number that has one hole and a value already.
inline fn Block.patch_by_shortcut(edit self, index: Size, number: Int) -> Size? {
  claim never allocates
  claim if result is some(count) {
    is_patch(old self, self, index, :number, number, [], count)
  } else {
    identical(self, old self)
  }

  edit parameter = @parameters[index]
  shortcut = try @shortcuts.get(parameter.rule)
  if not shortcut.has(number) { return none }
  proof plan_with_a_shortcut(@layout, index, shortcut, number)
  proof holes_of_a_value(old self, index)

  // Whether a value has changed is often too hard to predict for a branch. So if it hasn't, its
  // hole is left alone by writing a zero to the spare bytes instead, which are always zeros.
  changes = u32(Int(number != parameter.number))
  at = Int(parameter.at * changes)
  if at + word_size > @bytes.size { panic("a hole is inside its block") }
  @bytes.store_le32(at, shortcut.word_for(number) * changes)
  parameter.number = number
  proof writing_in_the_holes(old self, @bytes, index)
  proof filling_the_holes(old self, @bytes, index, number, [])
  proof tracking_needs_no_update(old self, index, @parameters[index])
  changes
}

fn Block.patch_words(edit self, index: Size, kind: Kind, number: Int) -> Size? {
  proved require kind is not :text
  claim never allocates
  claim if result is some(count) {
    is_patch(old self, self, index, kind, number, [], count)
  } else {
    identical(self, old self) and not @allows(index, kind, number)
  }

  edit parameter = @parameters[index]
  rule = @layout.rules[parameter.rule_index()]
  proof plan_of_parameter(@layout, index)
  if not rule.allows(kind, number) { return none }
  if parameter.is_bound() and parameter.number == number { return 0 }

  parameter.number = number
  proof own_holes_are_apart(@layout.plans(), index)
  has_marker =
    write_words(edit @bytes, parameter.at, rule.holes, number, proof_only(@layout.plans()[index]))
  proof writing_in_the_holes(old self, @bytes, index)
  proof filling_the_holes(old self, @bytes, index, number, [])
  count = rule.holes.size
  if not parameter.is_bound() or (has_marker and not @sections.is_complete()) {
    proof markers_of_a_block(old self, index)
    update_sections(edit @sections, edit parameter, @layout, index)
    proof tracking_an_update(old self, @sections, index, @parameters[index])
  } else {
    proof tracking_needs_no_update(old self, index, @parameters[index])
  }

  count
}

// A text is only kept in its holes, so that binding one doesn't allocate.
fn Block.patch_text(edit self, index: Size, text: [u8]) -> Size? {
  claim never allocates
  claim if result is some(count) {
    is_patch(old self, self, index, :text, text.size, text, count)
  } else {
    identical(self, old self) and not @allows(index, :text, text.size)
  }

  edit parameter = @parameters[index]
  rule = @layout.rules[parameter.rule_index()]
  proof plan_of_parameter(@layout, index)
  if not rule.allows(:text, text.size) { return none }
  if parameter.is_bound()
      and parameter.number == text.size
      and text_at(@bytes, parameter.at) == text {
    return 0
  }

  parameter.number = text.size
  proof own_holes_are_apart(@layout.plans(), index)
  write_texts(edit @bytes, parameter.at, rule.holes, text, proof_only(@layout.plans()[index]))
  proof writing_in_the_holes(old self, @bytes, index)
  proof filling_the_holes(old self, @bytes, index, text.size, text)
  count = rule.holes.size
  if not parameter.is_bound() {
    update_sections(edit @sections, edit parameter, @layout, index)
    proof tracking_an_update(old self, @sections, index, @parameters[index])
  } else {
    proof tracking_needs_no_update(old self, index, @parameters[index])
  }

  count
}

// Tells the sections about a parameter's new value, and marks it as bound.
fn update_sections(
  edit sections: Sections,
  edit parameter: Parameter,
  layout: Layout,
  index: Size,
) {
  proved require index < layout.size() and parameter.rule_index() == layout.rule_of(index)
  proved require has_own_sections(sections, layout.plans()[index].sites)
  claim parameter == Parameter { ..old parameter, rule: i32((old parameter).rule_index()) }
  claim is_update(old sections, sections, layout.plans()[index].sites, old parameter)

  proof plan_of_parameter(layout, index)
  spec sites = layout.plans()[index].sites
  first_region = layout.place_of(index).region
  holes = layout.rules[parameter.rule_index()].holes

  // Deep sections would be slow if they were blocked and unblocked again for each hole. So once a
  // switch has blocked some, those that would unblock any are put off until the end. A marker
  // that's still unfilled keeps its switch from being passed up, so it's filled afterward.
  var has_blocked = false, has_put_off = false
  for done, hole in holes {
    invariant is_partial_update(old sections, sections, sites[..done], parameter)
    invariant has_put_off or are_switched(sections, sites[..done], parameter.number)

    region = first_region + hole.place.region
    if hole.patch is :marker(test) {
      is_on = test.passes(parameter.number)
      passes_up = sections.would_pass_up(region, is_on)
      if passes_up and is_on { has_blocked = true }
      if passes_up and not is_on and has_blocked {
        has_put_off = true
      } else {
        sections.switch(region, is_on)
      }
    }

    if not parameter.is_bound() { sections.fill_hole(region) }
  }

  if has_put_off {
    for done, hole in holes {
      invariant is_partial_update(old sections, sections, sites, parameter)
      invariant are_switched(sections, sites[..done], parameter.number)

      if hole.patch is :marker(test) {
        sections.switch(first_region + hole.place.region, test.passes(parameter.number))
      }
    }
  }

  parameter.rule = i32(parameter.rule_index())
}

// Returns whether any of the holes was a section's marker.
inline fn write_words(
  edit bytes: [u8],
  first: u32,
  holes: [Hole],
  number: Int,
  plan: ProofOnly<Plan>,
) -> Bool {
  proved require has_holes(plan, first, holes) and has_separate_holes(plan)
  proved require bytes.size >= spare_size and every site in plan.sites { site.at >= 0 }
  claim result or every site in plan.sites { site.patch is not :marker(_) }
  claim wrote_only_holes(old bytes, bytes, plan)
  claim every site in plan.sites {
    site.patch is not :text(_) and site.holds(bytes[spare_size..], number, [])
  }

  var has_marker = false
  for done, hole in holes {
    invariant has_marker or every site in plan.sites[..done] { site.patch is not :marker(_) }
    invariant every site in plan.sites[..done] {
      site.patch is not :text(_)
        and site.end() <= bytes.size - spare_size
        and site.holds(bytes[spare_size..], number, [])
    }

    word = match hole.patch {
      :linear(linear) => linear.word_for(number)
      :computed(computation) => computation.word_for(number)
      :marker(test) => {
        has_marker = true
        if test.passes(number) { Opcode.enter.code() } else { Opcode.skip.code() }
      }
      :text(_) => panic("only a text parameter has text holes")
    }

    bytes.store_le32(Int(first) + hole.place.at, word)
  }

  has_marker
}

// Here and in `write_words`, the plan describes the same holes, for the claims.
inline fn write_texts(
  edit bytes: [u8],
  first: u32,
  holes: [Hole],
  text: [u8],
  plan: ProofOnly<Plan>,
) {
  proved require has_holes(plan, first, holes) and bytes.size >= spare_size
  proved require every site in plan.sites {
    site.patch is :text(room) and text.size <= room and site.is_in(bytes[spare_size..])
  }

  proved require has_separate_holes(plan)
  claim wrote_only_holes(old bytes, bytes, plan)
  claim every site in plan.sites {
    site.is_in(bytes[spare_size..]) and site.holds(bytes[spare_size..], text.size, text)
  }

  for done, hole in holes {
    invariant every site in plan.sites { site.is_in(bytes[spare_size..]) }
    invariant every site in plan.sites[..done] { site.holds(bytes[spare_size..], text.size, text) }

    write_text(edit bytes, first + hole.place.at, text)
  }
}

// Returns the bytes for a renderer, without copying them. There's no other way to get at them.
pub fn Block.submit(self) -> [u8] fails Unfilled {
  claim fails == any index in 0..@parameters.size { @is_missing(index) }
  claim if succeeds { result == @bytes[spare_size..] }
  claim if fails Unfilled(unfilled) { @lists_missing(unfilled.names, @parameters.size) }

  proof blocked_by_missing_parameters(self)
  if @sections.is_blocked() { fail Unfilled { names: @unfilled() } }
  @records()
}

internal fn Block.records(self) -> [u8] { @bytes[spare_size..] }

// Returns bytes that `load` makes the same block from, filled or not. They can't be replayed.
pub fn Block.save(self) -> List<u8> { saving.save(self) }

// Returns the names of the parameters that keep the block from being submitted.
pub fn Block.unfilled(self) -> List<Text> {
  claim @lists_missing(result, @parameters.size)

  active = @sections.active_regions()
  var names = List<Text>()
  for index, parameter in @parameters {
    invariant @lists_missing(names, index)

    if parameter.is_bound() { continue }
    proof plan_of_parameter(@layout, index)
    proof drawn_sites(self, index)
    first = @layout.place_of(index)
    if @rule_of(index).holes.any(hole => active[first.region + hole.place.region]) {
      names.push(@layout.name_of(index))
    }
  }

  names
}

// The claims above are written in terms of these definitions.

// A text has its length as its number, and any other value has an empty text.
spec fn Value.as_text(self) -> [u8] {
  if self is :text(text) { text.bytes } else { [] }
}

spec fn Block.allows(self, index: Int, kind: Kind, number: Int) -> Bool {
  0 <= index < @layout.size() and @layout.plans()[index].allows(kind, number)
}

spec fn Block.accepts_at(self, index: Int, value: Value) -> Bool {
  @allows(index, value.kind(), value.as_number())
}

// Whether the block has a parameter of this name, which allows the value.
spec fn Block.accepts(self, name: Str, value: Value) -> Bool {
  any plan in @layout.plans() {
    plan.name == name and plan.allows(value.kind(), value.as_number())
  }
}

spec fn Block.has_records(self, recorded: [u8]) -> Bool {
  @bytes.size == spare_size + recorded.size and every at, byte in recorded {
    @bytes[spare_size + at] == byte
      or any plan in @layout.plans() { is_in_a_hole(spare_size + at, plan) }
  }
}

spec fn Block.text_of(self, index: Int) -> [u8] {
  require 0 <= index < @layout.size()

  @layout.plans()[index].text_in(@bytes[spare_size..])
}

spec fn Block.has_setting(self, index: Int, number: Int, text: [u8]) -> Bool {
  0 <= index < @parameters.size
    and @parameters[index].is_bound()
    and @parameters[index].number == number
    and @text_of(index) == text
}

// A text is known by its bytes, and any other value by its number.
spec fn Block.has_preset(self, preset: Preset) -> Bool {
  if preset.index >= @layout.size() { return false }
  if @layout.plans()[preset.index].kind is :text {
    @has_setting(preset.index, preset.text.size, preset.text)
  } else {
    @has_setting(preset.index, preset.number, [])
  }
}

// Whether each of these is a value that the block has, and none of the first few is left out.
spec fn Block.lists_values(self, presets: [Preset], count: Int) -> Bool {
  require 0 <= count <= @parameters.size

  (every preset in presets { @has_preset(preset) })
    and every index, parameter in @parameters[..count] {
      not parameter.is_bound() or any preset in presets { preset.index == index }
    }
}

// Whether the parameter now has this value, which each of its holes holds, and nothing else
// changed.
spec fn is_binding(before: Block, after: Block, index: Int, value: Value, rewritten: Int) -> Bool {
  (number, text) = (value.as_number(), value.as_text())
  is_patch(before, after, index, value.kind(), number, text, rewritten)
    and every site in before.layout.plans()[index].sites {
      site.holds(after.bytes[spare_size..], number, text)
    }
}

// Whether the parameter allowed this value and now has it. If it had it already, nothing at all
// changed, and otherwise all of its holes were counted.
spec fn is_patch(
  before: Block,
  after: Block,
  index: Int,
  kind: Kind,
  number: Int,
  text: [u8],
  rewritten: Int,
) -> Bool {
  before.allows(index, kind, number)
    and after.has_setting(index, number, text)
    and kept_others(before, after, index)
    and if before.has_setting(index, number, text) {
      rewritten == 0 and identical(after, before)
    } else {
      rewritten == before.layout.plans()[index].sites.size
    }
}

// Whether each parameter that's named has the last value that it was given, and nothing else
// changed.
spec fn is_batch(before: Block, after: Block, values: [(Str, Value)]) -> Bool {
  identical(after.layout, before.layout)
    and after.bytes.size == before.bytes.size
    and (every index, plan in before.layout.plans() {
      match last_value(values, plan.name) {
        some(value) => after.has_setting(index, value.as_number(), value.as_text())
        none => kept_parameter(before, after, index)
      }
    })
    and every at, byte in before.bytes {
      after.bytes[at] == byte or any plan in before.layout.plans() {
        last_value(values, plan.name) is not none and is_in_a_hole(at, plan)
      }
    }
}

spec fn last_value(values: [(Str, Value)], name: [u8]) -> Value? {
  claim (result is not none) == any given in values { given.0 == name }

  (last_name, value) = try values.last()
  if last_name == name { value } else { last_value(values[..values.size - 1], name) }
}

// How many holes belong to the parameters that changed.
spec fn changed_holes(before: Block, after: Block) -> Int {
  range_list(0, before.layout.size()).sum(index => changed_holes_of(before, after, index))
}

spec fn changed_holes_of(before: Block, after: Block, index: Int) -> Int {
  plan = before.layout.plans().get(index) else return 0
  if kept_parameter(before, after, index) { 0 } else { plan.sites.size }
}

// Whether the block kept its layout, its other parameters, and every byte outside this one's holes.
spec fn kept_others(before: Block, after: Block, index: Int) -> Bool {
  0 <= index < before.parameters.size
    and identical(after.layout, before.layout)
    and wrote_only_holes(before.bytes, after.bytes, before.layout.plans()[index])
    and every other in 0..before.parameters.size {
      other == index or kept_parameter(before, after, other)
    }
}

spec fn kept_parameter(before: Block, after: Block, index: Int) -> Bool {
  0 <= index < min(before.parameters.size, after.parameters.size)
    and after.parameters[index] == before.parameters[index]
    and after.text_of(index) == before.text_of(index)
}

spec fn wrote_only_holes(before: [u8], after: [u8], plan: Plan) -> Bool {
  after.size == before.size
    and every at, byte in before { after[at] == byte or is_in_a_hole(at, plan) }
}

// The offset counts the spare bytes.
spec fn is_in_a_hole(at: Int, plan: Plan) -> Bool {
  any site in plan.sites { site.at <= at - spare_size < site.end() }
}

// Whether this parameter has no value, and has a hole that would be drawn.
spec fn Block.is_missing(self, index: Int) -> Bool {
  0 <= index < @parameters.size
    and not @parameters[index].is_bound()
    and any site in @layout.plans()[index].sites { @is_drawn(site.region) }
}

spec fn Block.is_drawn(self, region: Int) -> Bool {
  every start in starts_around(@layout.edges, region) {
    is_switched_on(@layout, @parameters, start)
  }
}

// Whether the section that starts at this edge has a condition that's bound, and holds.
spec fn is_switched_on(layout: Layout, parameters: [Parameter], start: Int) -> Bool {
  any index, parameter in parameters {
    index < layout.size() and parameter.is_bound() and any site in layout.plans()[index].sites {
      site.region == start and site.is_on_for(parameter.number)
    }
  }
}

// Whether these are the names of the missing parameters among the first few, in order.
spec fn Block.lists_missing(self, names: [Text], count: Int) -> Bool {
  require 0 <= count <= @layout.size()

  names.map(name => name.bytes) == range_list(0, count)
    .filter(index => @is_missing(index))
    .map(index => @layout.plans()[index].name)
}
