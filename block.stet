// A finished recording, whose holes are patched in place. This file has what a block holds, and
// each job that's done on one has a part in block/. tracker.stet keeps its sections up to date.

part block/assembly, block/batches, block/binding, block/clearing, block/listing, block/patching
part block/presets, block/slots, block/submitting
part proofs/block, proofs/clearing, proofs/submit

import ./formula { Range, any_int }
import ./holes { Hole, Kind, text_at, write_text }
import ./layout { Layout, Preset, Rule, names_of_plans, plan_of_parameter }
import ./name_index { hash_of }
import ./parameter { Parameter }
import ./plans {
  Plan, Site, are_laid_out, gathered, keeping_the_holes, own_holes_are_apart, patching,
}
import ./recorder { Mistake, Recorder }
import ./saving
import ./sections { active_region, blocked_by_active_holes, starts_around }
import ./shortcut { Shortcut }
import ./tracker {
  Tracker, count_in, counted_sites, is_switched_on, is_tracked, tracking_needs_no_update,
  tracking_starts, unfilled_sites,
}
import ./wire { Color, Opcode, alignment, word_size }

// `patch_by_shortcut` needs one word, and this keeps the records aligned.
const spare_size = alignment

pub type Block {
  bytes: List<u8>,  // The records come after a few spare bytes.
  internal readonly layout: Frozen<Layout>,
  parameters: List<Parameter>,
  shortcuts: List<Shortcut>,  // There's one for each rule.
  names_hash: u64,            // This is the layout's, kept where it's quicker to reach.
  tracker: Tracker,
}
  claim @bytes.size >= spare_size and @bytes.load_le32(0) == 0

  // The parameters are the layout's, whose holes are inside the records and don't overlap. Each
  // text fits its room, with only zeros after it.
  claim are_parameters_of(@layout, @parameters)
  claim are_laid_out(@layout.plans(), @bytes[spare_size..], @layout.edges)

  // Every hole of a parameter that has a value holds that value, or its formula's answer for it.
  claim every index, parameter in @parameters {
    if parameter.is_bound() {
      @layout.plans()[index].is_filled(@bytes[spare_size..], parameter.number)
    }
  }

  // The sections know which holes are unfilled, and which of the markers around those are on.
  claim @tracker.tracks(@layout, @parameters)

  // What's kept to make binding quicker agrees with the layout.
  claim @names_hash == @layout.names_hash
  claim @shortcuts.size == @layout.rules.size
  claim every index, rule in @layout.rules { rule.is_served_by(@shortcuts[index]) }

inline fn Block.rule_of(self, index: Size) -> read Rule { @parameters[index].rule_in(@layout) }

// Says whether the block has a parameter of this name.
pub fn Block.has(self, name: Str) -> Bool {
  claim result == any plan in @layout.plans() { plan.name == name }

  @layout.find(name) is not none
}

fn Block.index_of(self, name: Str) -> Size fails Refusal {
  claim if succeeds {
    result < @parameters.size and @layout.plans()[result].name == name
  } else {
    every plan in @layout.plans() { plan.name != name }
  }

  @layout.find(name) else fail :unknown(name)
}

internal fn Block.records(self) -> [u8] { @bytes[spare_size..] }

// Returns bytes that `load` makes the same block from, filled or not. They can't be replayed.
pub fn Block.save(self) -> List<u8> { saving.save(self) }

// The claims of several parts are written in terms of these definitions.

spec fn Block.allows(self, index: Int, kind: Kind, number: Int) -> Bool {
  0 <= index < @layout.size() and @layout.plans()[index].allows(kind, number)
}

spec fn Block.text_of(self, index: Int) -> [u8] {
  require 0 <= index < @layout.size()

  @layout.plans()[index].text_in(@bytes[spare_size..])
}

spec fn Block.has_setting(self, index: Int, number: Int, text: [u8]) -> Bool {
  0 <= index < @parameters.size
    and @parameters[index].is_bound()
    and @parameters[index].number == number
    and @text_of(index) == text
}

// Whether the block kept its layout, its other parameters, and every byte outside this one's holes.
spec fn kept_others(before: Block, after: Block, index: Int) -> Bool {
  0 <= index < before.parameters.size
    and identical(after.layout, before.layout)
    and wrote_only_holes(before.bytes, after.bytes, before.layout.plans()[index])
    and every other in 0..before.parameters.size {
      other == index or kept_parameter(before, after, other)
    }
}

spec fn kept_parameter(before: Block, after: Block, index: Int) -> Bool {
  0 <= index < min(before.parameters.size, after.parameters.size)
    and after.parameters[index] == before.parameters[index]
    and after.text_of(index) == before.text_of(index)
}

spec fn wrote_only_holes(before: [u8], after: [u8], plan: Plan) -> Bool {
  after.size == before.size
    and every at, byte in before { after[at] == byte or is_in_a_hole(at, plan) }
}

// The offset counts the spare bytes.
spec fn is_in_a_hole(at: Int, plan: Plan) -> Bool {
  any site in plan.sites { site.at <= at - spare_size < site.end() }
}
