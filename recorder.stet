// Writes commands as records, and remembers where their holes are.

import ./block { Block }
import ./formula { Range, Step, accepted_range, any_i32, any_int, fits, low_word }
import ./holes { Kind, Patch, Place, same_outside, write_text }
import ./layout {
  Layout, Mention, Nest, Preset, lay_out, moving_a_nest, moving_mentions, names_of_plans, plans_of,
}
import ./operands { ColorOperand, Condition, Field, NumberOperand, TextOperand, Wording }
import ./plans {
  Plan, Site, adding_a_hole, are_before, are_laid_out, gathered, gathering_keeps_the_layout,
  joining, moved_plans, word_at, writing_after_the_holes,
}
import ./sections { Edge }
import ./wire { Align, Opcode, alignment, header_size, max_block_size, word_size }

// Why a recording was refused.
pub type Mistake =
  | out_of_range(Int)  // A fixed number doesn't fit in an i32.
  | too_large
  | overflowing(Text)  // No range of values keeps this parameter's formulas from overflowing.
  | mixed_kinds(Text)  // This name is used for two kinds of parameter.
  | bad_rename(Text)  // The nested block has no such parameter, or it's renamed twice.
  | clashing_value(Text)  // A nested block's value differs from another's, or doesn't fit a hole.
  | clashing_prefixes(Text)  // Two nested parameters get this name from different prefixes.

Mistake is Shown {
  fn text(self) -> Text {
    match self {
      :out_of_range(number) => "{number} doesn't fit in a command's 32 bits"
      :too_large => "a block must be smaller than 4 GiB"
      :overflowing(name) => "the formulas that use {name} would overflow"
      :mixed_kinds(name) => "{name} is used for two kinds of value"
      :bad_rename(name) => "{name} isn't in the nested block, or is renamed twice"
      :clashing_value(name) => "a nested block's value for {name} doesn't suit its other holes"
      :clashing_prefixes(name) =>
        "two different prefixes make the name {name}, so add a separator or rename one parameter"
    }
  }
}

// Collects the commands of a block. A method that fails adds nothing.
//
// A number can be an Int or a Formula, a color can be a Color or a ColorHole, and a text can be a
// Str, a Text or a TextHole.
pub type Recorder {
  internal readonly bytes: List<u8> = [],
  mentions: List<Mention> = [],
  edges: List<Edge> = [],
}
  claim every mention in @mentions { mention.is_well_formed() }
  // Every hole is inside the bytes, and no two overlap.
  claim are_laid_out(plans_of(@mentions), @bytes, @edges)
  claim every pub method {
    if fails { identical(self, old self) }
  }

pub fn Recorder.rect(
  edit self,
  x: any NumberOperand,
  y: any NumberOperand,
  width: any NumberOperand,
  height: any NumberOperand,
  color: any ColorOperand,
) fails Mistake {
  @add(:rect, [x.field(), y.field(), width.field(), height.field(), color.field()])
}

// Draws one of the renderer's pictures, which it knows by their ids.
pub fn Recorder.image(
  edit self,
  x: any NumberOperand,
  y: any NumberOperand,
  width: any NumberOperand,
  height: any NumberOperand,
  id: any NumberOperand,
) fails Mistake {
  @add(:image, [x.field(), y.field(), width.field(), height.field(), id.field()])
}

pub fn Recorder.text(
  edit self,
  x: any NumberOperand,
  y: any NumberOperand,
  size: any NumberOperand,
  color: any ColorOperand,
  text: any TextOperand,
  align: Align = :left,
) fails Mistake {
  // A text's hole is where a fixed text would have been, and its room is the size that was asked
  // for.
  claim if succeeds {
    @has_wording(old @bytes.size + header_size + 5 * word_size, text.wording())
  }

  fields = [x.field(), y.field(), size.field(), color.field(), :fixed(Int(align))]
  match text.wording() {
    :fixed(words) => {
      at = @add(:text, fields, word_size + words.size)
      write_text(edit @bytes, at, words)
    }
    :hole(name, max_bytes) => {
      at = @add(:text, fields, word_size + max_bytes)
      @mention(name, :text, Range { low: 0, high: max_bytes }, @place(at), :text(u32(max_bytes)))
    }
  }
}

// Draws a number in decimal, padded with zeros to at least min_digits.
pub fn Recorder.digits(
  edit self,
  x: any NumberOperand,
  y: any NumberOperand,
  size: any NumberOperand,
  color: any ColorOperand,
  value: any NumberOperand,
  align: Align = :left,
  min_digits: u8 = 1,
) fails Mistake {
  @add(:digits, [
    x.field(),
    y.field(),
    size.field(),
    color.field(),
    :fixed(Int(align)),
    value.field(),
    :fixed(min_digits),
  ])
}

// Moves all that draw records by x and y.
pub fn Recorder.offset<E>(
  edit self,
  x: any NumberOperand,
  y: any NumberOperand,
  draw: fn(edit Recorder) fails Mistake | E,
) fails Mistake | E {
  @enclose(:push_offset, [x.field(), y.field()], recorded(draw))
}

// Hides whatever draw records outside an area.
pub fn Recorder.clip<E>(
  edit self,
  x: any NumberOperand,
  y: any NumberOperand,
  width: any NumberOperand,
  height: any NumberOperand,
  draw: fn(edit Recorder) fails Mistake | E,
) fails Mistake | E {
  @enclose(:push_clip, [x.field(), y.field(), width.field(), height.field()], recorded(draw))
}

// Puts all that draw records in a section, which is skipped unless the condition holds.
pub fn Recorder.section<E>(
  edit self,
  condition: Condition,
  draw: fn(edit Recorder) fails Mistake | E,
) fails Mistake | E {
  @add_section(condition, recorded(draw))
}

fn Recorder.add_section(edit self, condition: Condition, take inner: Recorder) fails Mistake {
  spec start = old @bytes.size
  spec region = old @edges.size
  spec count = (old self).plans().size

  claim if fails { identical(self, old self) }

  // The marker's size covers just the inner records, whose holes move to just inside the section.
  claim if succeeds {
    @bytes.size >= start + header_size
      and @bytes[start + header_size..] == inner.bytes
      and (old @bytes).is_prefix_of(@bytes)
      and word_at(@bytes, start + word_size) == @bytes.size - start
      and @edges == old @edges + [Edge.start] + inner.edges + [Edge.end]
  }

  claim if succeeds {
    @plans().size > count
      and @plans()
        == (old self).plans()
          + [@plans()[count]]
          + moved_plans(inner.plans(), start + header_size, region + 1)
      and is_marker_for(@plans()[count], condition, start, region)
  }

  size = header_size + inner.bytes.size
  @check_room(size)
  accepts =
    accepted_range(condition.test.steps, any_int) else fail Mistake.overflowing(condition.name)

  marker = @end()
  @add_header(:skip, size)
  @edges.push(:start)
  @mention(condition.name, condition.kind, accepts, marker, :marker(Frozen.of(condition.test)))
  @append(inner)
  @edges.push(:end)
}

// Adds a copy of a block, with any values that it has. Its parameters get the prefix, apart from
// those in renames, which pairs a name in the block with the whole name that it's to have here.
// Parameters that end up with the same name become one. But if two different prefixes make that
// name, and neither is empty, `record` fails.
pub fn Recorder.nest(edit self, block: Block, prefix: Str = "", renames: [(Str, Str)] = [])
    fails Mistake {
  spec inner_plans = block.layout.plans()

  // The copy has the block's own bytes, sections and holes, all moved by the same distance.
  claim if succeeds {
    @bytes == old @bytes + block.records()
      and @edges == old @edges + block.layout.edges
      and @plans()
        == (old self).plans() + renamed_plans(
          moved_plans(inner_plans, old @bytes.size, old @edges.size),
          prefix,
          renames,
        )
  }

  proof names_of_plans(block.layout)
  var new_names = Map<u32, Text>()
  for done, (name, new_name) in renames {
    invariant every index: u32 {
      if index < inner_plans.size {
        has_rename(new_names.get(index), renames[..done], inner_plans[index].name)
      }
    }

    index = block.layout.find(name) else fail :bad_rename(name)
    if new_names.put(index, new_name) is not none { fail :bad_rename(name) }
  }

  @check_room(block.records().size)
  spec by_index = new_names
  if block.layout.size() > 0 {
    nest = Nest {
      layout: block.layout,
      prefix,
      renames: new_names.into_list().sorted_by(((index, _)) => index),
      presets: block.presets(),
    }

    place = @end()
    spec moved = nest.plans(place)
    prove every index, plan in inner_plans {
      nest.new_name(index) == nested_name(plan.name, prefix, renames)
    } by {
      prove has_rename(by_index.get(u32(index)), renames, plan.name)
    }

    prove moved == renamed_plans(moved_plans(inner_plans, place.at, place.region), prefix, renames)
    proof moving_a_nest(nest, place)
    proof joining(
      @plans(),
      @bytes,
      @edges,
      block.layout.plans(),
      block.records(),
      block.layout.edges,
      moved,
    )
    @mentions.push(Mention { place, subject: :nest(nest) })
    prove plans_of(@mentions) == (old self).plans() + moved
  } else {
    proof writing_after_the_holes(
      @plans(),
      @bytes,
      @bytes + block.records(),
      @edges,
      block.layout.edges,
      @bytes.size,
    )
  }

  @bytes.extend(block.records())
  @edges.extend(block.layout.edges)
}

// Returns the records, their layout, and the values that came along with nested blocks.
internal fn Recorder.finish(take self) -> (List<u8>, Layout, List<Preset>) fails Mistake {
  claim if succeeds {
    result.0 == @bytes and result.1.edges == @edges and result.1.plans() == gathered(@plans())
  }

  claim if succeeds { are_laid_out(result.1.plans(), result.0, result.1.edges) }

  proof gathering_keeps_the_layout(@plans(), @bytes, @edges)
  (layout, presets) = lay_out(take @mentions, take @edges)
  (take @bytes, layout, presets)
}

fn Recorder.place(self, at: u32) -> Place { Place { at, region: u32(@edges.size) } }
fn Recorder.end(self) -> Place { @place(u32(@bytes.size)) }

// Each closure gets a recorder of its own, so one that fails can't leave a push without its pop.
internal fn recorded<E>(draw: fn(edit Recorder) fails Mistake | E) -> Recorder fails Mistake | E {
  var recorder = Recorder {}
  draw(edit recorder)
  recorder
}

fn Recorder.enclose(edit self, push: Opcode, fields: [Field], take inner: Recorder) {
  spec start = old @bytes.size
  spec inner_start = start + record_size(fields.size * word_size)
  spec count = (old self).plans().size + fields.count(field => field is not :fixed(_))

  claim if fails { identical(self, old self) }

  // The inner records and their holes come between the push, with its own holes, and the pop.
  claim if succeeds {
    @bytes.size == inner_start + inner.bytes.size + header_size
      and @bytes[inner_start..][..inner.bytes.size] == inner.bytes
      and (old @bytes).is_prefix_of(@bytes)
      and @edges == old @edges + inner.edges
  }

  claim if succeeds {
    @plans().size >= count
      and (old self).plans().is_prefix_of(@plans())
      and @plans()[count..] == moved_plans(inner.plans(), inner_start, old @edges.size)
  }

  @check_room(record_size(fields.size * word_size) + inner.bytes.size + header_size)
  @add(push, fields)
  @append(inner)
  @add(:pop, [])
}

// Adds another recording to the end of this one, and relocates its holes.
fn Recorder.append(edit self, take inner: Recorder) {
  spec moved = moved_plans((old inner).plans(), old @bytes.size, old @edges.size)

  claim @plans() == (old self).plans() + moved
  claim @bytes == old @bytes + inner.bytes and @edges == old @edges + inner.edges

  start = @end()
  proof joining(@plans(), @bytes, @edges, inner.plans(), inner.bytes, inner.edges, moved)
  for edit mention in inner.mentions { mention.place = start.plus(mention.place) }
  proof moving_mentions((old inner).mentions, inner.mentions, start)
  @bytes.extend(inner.bytes)
  @edges.extend(inner.edges)
  @mentions.append(take inner.mentions)
}

// Adds a record. After its fields comes a tail of zeros, whose offset is returned.
fn Recorder.add(edit self, opcode: Opcode, fields: [Field], tail_size: Int = 0) -> ignorable u32 {
  proved require tail_size >= 0
  claim if fails { identical(self, old self) }
  claim if fails and fields.is_empty() { old @bytes.size + record_size(tail_size) > max_block_size }
  claim if succeeds {
    @bytes.size == old @bytes.size + record_size(fields.size * word_size + tail_size)
      and (old @bytes).is_prefix_of(@bytes)
      and (old self).plans().is_prefix_of(@plans())
      and @plans().size == (old self).plans().size + fields.count(field => field is not :fixed(_))
  }

  // A hole is just where a fixed value would have been.
  claim if succeeds {
    every index, field in fields {
      @has_field(old @bytes.size + header_size + index * word_size, field)
    }
  }

  // The tail comes after every hole.
  claim if succeeds {
    result == old @bytes.size + header_size + fields.size * word_size
      and are_before(@plans(), result, @edges.size)
      and result + tail_size <= @bytes.size
      and every at in result..@bytes.size { @bytes[at] == 0 }
  }

  size = record_size(fields.size * word_size + tail_size)
  @check_room(size)

  start = @bytes.size
  mention_count = @mentions.size
  @add_header(opcode, size)
  @bytes.grow_to(start + size, 0)
  for index, field in fields {
    @set_field(u32(start + header_size + index * word_size), field) catch mistake {
      @bytes.truncate(start)
      @mentions.truncate(mention_count)
      fail mistake
    }
  }

  u32(start + header_size + fields.size * word_size)
}

fn Recorder.add_header(edit self, opcode: Opcode, size: Int) {
  claim @bytes.size == old @bytes.size + header_size and (old @bytes).is_prefix_of(@bytes)
  claim word_at(@bytes, old @bytes.size + word_size) == size
  claim @mentions == old @mentions and @edges == old @edges

  @bytes.put_le32(opcode.code())
  @bytes.put_le32(u32(size))
}

inline fn Recorder.set_field(edit self, at: u32, field: Field) {
  proved require are_before(@plans(), at, @edges.size) and at + word_size <= @bytes.size
  claim are_before(@plans(), at + word_size, @edges.size)
  claim same_outside(old @bytes, @bytes, at, at + word_size) and @edges == old @edges
  claim (old @mentions).is_prefix_of(@mentions) and (old self).plans().is_prefix_of(@plans())
  claim if succeeds {
    @has_field(at, field) and @plans().size == (old self).plans().size + Int(field is not :fixed(_))
  }

  match field {
    :fixed(number) => {
      @bytes.store_le32(at, u32.wrap(i32.of(number) else fail Mistake.out_of_range(number)))
    }
    :number(name, steps) => {
      accepts = accepted_range(steps, any_i32) else fail Mistake.overflowing(name)
      @mention(name, :number, accepts, @place(at), Patch.of(steps))
    }
    :color(name) => @mention(name, :color, any_int, @place(at), Patch.of([]))
  }
}

fn Recorder.mention(
  edit self,
  name: Str,
  kind: Kind,
  accepts: Range,
  place: Place,
  take patch: Patch,
) {
  spec site = Site { at: place.at, region: place.region, patch: old patch }
  spec plan = Plan { name, kind, low: accepts.low, high: accepts.high, sites: [site] }

  proved require patch.suits(kind, accepts) and site.is_in(@bytes) and site.is_among(@edges)
  proved require are_before(@plans(), place.at, place.region)
  claim @plans() == (old self).plans() + [plan] and (old @mentions).is_prefix_of(@mentions)
  claim @bytes == old @bytes and @edges == old @edges

  proof adding_a_hole(@plans(), plan, @bytes, @edges)
  @mentions.push(Mention { place, subject: :hole(name, kind, accepts, patch) })
}

fn record_size(content_size: Int) -> Int { (header_size + content_size).round_up(alignment) }

fn Recorder.check_room(self, size: Int) {
  if size > max_block_size - @bytes.size { fail Mistake.too_large }
}

// The claims above are written in terms of these definitions.

internal spec fn Recorder.plans(self) -> [Plan] { plans_of(@mentions) }

spec fn Recorder.has_field(self, at: Int, field: Field) -> Bool {
  match field {
    :fixed(number) => any_i32.covers(number) and word_at(@bytes, at) == low_word(number)
    :number(name, steps) => any plan in @plans() {
      is_word_for(plan, name, :number, steps, at, @edges.size)
        and allows_what_fits(plan, steps, any_i32)
    }
    :color(name) => any plan in @plans() {
      is_word_for(plan, name, :color, [], at, @edges.size) and allows_what_fits(plan, [], any_int)
    }
  }
}

spec fn Recorder.has_wording(self, at: Int, wording: Wording) -> Bool {
  match wording {
    :fixed(words) => word_at(@bytes, at) == words.size and appears_at(@bytes, words, at + word_size)
    :hole(name, max_bytes) => @plans().last() is some(plan)
      and plan.name == name
      and plan.kind is :text
      and plan.low == 0
      and plan.high == max_bytes
      and plan.sites is [site]
      and site.at == at
      and site.region == @edges.size
      and site.patch is :text(room)
      and room == max_bytes
  }
}

spec fn is_word_for(
  plan: Plan,
  name: [u8],
  kind: Kind,
  steps: [Step],
  at: Int,
  region: Int,
) -> Bool {
  plan.name == name
    and plan.kind == kind
    and plan.sites is [site]
    and site.at == at
    and site.region == region
    and site.patch.follows(steps)
}

spec fn is_marker_for(plan: Plan, condition: Condition, at: Int, region: Int) -> Bool {
  plan.name == condition.name
    and plan.kind == condition.kind
    and allows_what_fits(plan, condition.test.steps, any_int)
    and plan.sites is [site]
    and site.at == at
    and site.region == region
    and site.patch is :marker(test)
    and test.value == condition.test
}

spec fn allows_what_fits(plan: Plan, steps: [Step], target: Range) -> Bool {
  every n: Int { plan.allows(plan.kind, n) == fits(steps, n, target) }
}

spec fn renamed_plans(plans: [Plan], prefix: Str, renames: [(Str, Str)]) -> [Plan] {
  plans.map(plan => Plan { ..plan, name: nested_name(plan.name, prefix, renames) })
}

spec fn nested_name(name: [u8], prefix: Str, renames: [(Str, Str)]) -> [u8] {
  if renames.first_where(rename => rename.0 == name) is some(rename) {
    rename.1.bytes
  } else {
    prefix.bytes + name
  }
}

// Whether this is the new name in each of the renames that has the name, or none if none does.
spec fn has_rename(found: Text?, renames: [(Str, Str)], name: [u8]) -> Bool {
  (found is not none) == (any rename in renames { rename.0 == name }) and every rename in renames {
    rename.0 != name or (found is some(new_name) and new_name == rename.1)
  }
}
