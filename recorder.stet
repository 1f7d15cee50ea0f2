// Writes commands as records, and remembers where their holes are.

import ./block { Block }
import ./formula { Range, accepted_range, any_i32, any_int }
import ./holes { Kind, Patch, Place, write_text }
import ./layout { Layout, Mention, Nest, Preset, lay_out, plans_of }
import ./operands { ColorOperand, Condition, Field, NumberOperand, TextOperand }
import ./plans { gathered }
import ./sections { Edge }
import ./wire { Align, Opcode, alignment, header_size, word_size }

// Sizes and offsets are 32 bits wide.
const max_block_size = 0xffff_ffff

// Why a recording was refused.
pub type Mistake =
  | out_of_range(Int)  // A fixed number doesn't fit in an i32.
  | too_large
  | overflowing(Text)     // No range of values keeps this parameter's formulas from overflowing.
  | mixed_kinds(Text)     // This name is used for two kinds of parameter.
  | bad_rename(Text)      // The nested block has no such parameter, or it's renamed twice.
  | clashing_value(Text)  // A nested block's value differs from another's, or doesn't fit a hole.

Mistake is Shown {
  fn text(self) -> Text {
    match self {
      :out_of_range(number) => "{number} doesn't fit in a command's 32 bits"
      :too_large => "a block must be smaller than 4 GiB"
      :overflowing(name) => "the formulas that use {name} would overflow"
      :mixed_kinds(name) => "{name} is used for two kinds of value"
      :bad_rename(name) => "{name} isn't in the nested block, or is renamed twice"
      :clashing_value(name) => "a nested block's value for {name} doesn't suit its other holes"
    }
  }
}

// Collects the commands of a block. A method that fails adds nothing.
//
// A number can be an Int or a Formula, a color can be a Color or a ColorHole, and a text can be a
// Str, a Text or a TextHole.
pub type Recorder { bytes: List<u8> = [], mentions: List<Mention> = [], edges: List<Edge> = [] }
  claim every mention in @mentions { mention.is_well_formed() }

pub fn Recorder.rect(
  edit self,
  x: any NumberOperand,
  y: any NumberOperand,
  width: any NumberOperand,
  height: any NumberOperand,
  color: any ColorOperand,
) fails Mistake {
  @add(:rect, [x.field(), y.field(), width.field(), height.field(), color.field()])
}

// Draws one of the renderer's pictures, which it knows by their ids.
pub fn Recorder.image(
  edit self,
  x: any NumberOperand,
  y: any NumberOperand,
  width: any NumberOperand,
  height: any NumberOperand,
  id: any NumberOperand,
) fails Mistake {
  @add(:image, [x.field(), y.field(), width.field(), height.field(), id.field()])
}

pub fn Recorder.text(
  edit self,
  x: any NumberOperand,
  y: any NumberOperand,
  size: any NumberOperand,
  color: any ColorOperand,
  text: any TextOperand,
  align: Align = :left,
) fails Mistake {
  fields = [x.field(), y.field(), size.field(), color.field(), :fixed(Int(align))]
  match text.wording() {
    :fixed(words) => {
      at = @add(:text, fields, word_size + words.size)
      write_text(edit @bytes, at, words)
    }
    :hole(name, max_bytes) => {
      at = @add(:text, fields, word_size + max_bytes)
      @mention(name, :text, Range { low: 0, high: max_bytes }, at, :text)
    }
  }
}

// Draws a number in decimal, padded with zeros to at least min_digits.
pub fn Recorder.digits(
  edit self,
  x: any NumberOperand,
  y: any NumberOperand,
  size: any NumberOperand,
  color: any ColorOperand,
  value: any NumberOperand,
  align: Align = :left,
  min_digits: u8 = 1,
) fails Mistake {
  @add(:digits, [
    x.field(),
    y.field(),
    size.field(),
    color.field(),
    :fixed(Int(align)),
    value.field(),
    :fixed(min_digits),
  ])
}

// Moves all that draw records by x and y.
pub fn Recorder.offset<E>(
  edit self,
  x: any NumberOperand,
  y: any NumberOperand,
  draw: fn(edit Recorder) fails E,
) fails Mistake | E {
  @enclose(:push_offset, [x.field(), y.field()], recorded(draw))
}

// Hides whatever draw records outside an area.
pub fn Recorder.clip<E>(
  edit self,
  x: any NumberOperand,
  y: any NumberOperand,
  width: any NumberOperand,
  height: any NumberOperand,
  draw: fn(edit Recorder) fails E,
) fails Mistake | E {
  @enclose(:push_clip, [x.field(), y.field(), width.field(), height.field()], recorded(draw))
}

// Puts all that draw records in a section, which is skipped unless the condition holds.
pub fn Recorder.section<E>(edit self, condition: Condition, draw: fn(edit Recorder) fails E)
    fails Mistake | E {
  inner = recorded(draw)
  size = header_size + inner.bytes.size
  @check_room(size)
  accepts =
    accepted_range(condition.test.steps, any_int) else fail Mistake.overflowing(condition.name)

  marker = Patch.marker(Frozen.of(condition.test))
  @mention(condition.name, condition.kind, accepts, u32(@bytes.size), marker)
  @add_header(:skip, size)
  @edges.push(:start)
  @append(inner)
  @edges.push(:end)
}

// Adds a copy of a block, with any values that it has. Its parameters get the prefix, apart from
// those in renames, which pairs a name in the block with the whole name that it's to have here.
// Parameters that end up with the same name become one.
pub fn Recorder.nest(edit self, block: Block, prefix: Str = "", renames: [(Str, Str)] = [])
    fails Mistake {
  var new_names = Map<u32, Text>()
  for (name, new_name) in renames {
    index = block.layout.find(name) else fail :bad_rename(name)
    if new_names.put(index, new_name) is not none { fail :bad_rename(name) }
  }

  @check_room(block.records().size)
  if block.layout.size() > 0 {
    nest = Nest {
      layout: block.layout,
      prefix,
      renames: new_names.into_list().sorted_by(((index, _)) => index),
      presets: block.presets(),
    }

    @mentions.push(Mention { place: @end(), subject: :nest(nest) })
  }

  @bytes.extend(block.records())
  @edges.extend(block.layout.edges)
}

// Returns the records, their layout, and the values that came along with nested blocks.
internal fn Recorder.finish(take self) -> (List<u8>, Layout, List<Preset>) fails Mistake {
  claim if succeeds { result.1.plans() == gathered(plans_of(@mentions)) }

  (layout, presets) = lay_out(take @mentions, take @edges)
  (take @bytes, layout, presets)
}

fn Recorder.end(self) -> Place { Place { at: u32(@bytes.size), region: u32(@edges.size) } }

// Each closure gets a recorder of its own, so one that fails can't leave a push without its pop.
internal fn recorded<E>(draw: fn(edit Recorder) fails E) -> Recorder fails E {
  var recorder = Recorder {}
  draw(edit recorder)
  recorder
}

fn Recorder.enclose(edit self, push: Opcode, fields: [Field], take inner: Recorder) {
  @check_room(record_size(fields.size * word_size) + inner.bytes.size + header_size)
  @add(push, fields)
  @append(inner)
  @add(:pop, [])
}

// Adds another recording to the end of this one, and relocates its holes.
fn Recorder.append(edit self, take inner: Recorder) {
  start = @end()
  for edit mention in inner.mentions { mention.place = start.plus(mention.place) }
  @bytes.extend(inner.bytes)
  @edges.extend(inner.edges)
  @mentions.append(take inner.mentions)
}

// Adds a record. After its fields comes a tail of zeros, whose offset is returned.
fn Recorder.add(edit self, opcode: Opcode, fields: [Field], tail_size: Int = 0) -> ignorable u32 {
  size = record_size(fields.size * word_size + tail_size)
  @check_room(size)

  start = @bytes.size
  mention_count = @mentions.size
  @add_header(opcode, size)
  @bytes.grow_to(start + size, 0)
  for index, field in fields {
    @set_field(u32(start + header_size + index * word_size), field) catch mistake {
      @bytes.truncate(start)
      @mentions.truncate(mention_count)
      fail mistake
    }
  }

  u32(start + header_size + fields.size * word_size)
}

fn Recorder.add_header(edit self, opcode: Opcode, size: Int) {
  @bytes.put_le32(opcode.code())
  @bytes.put_le32(u32(size))
}

inline fn Recorder.set_field(edit self, at: u32, field: Field) {
  match field {
    :fixed(number) => {
      @bytes.store_le32(at, u32.wrap(i32.of(number) else fail Mistake.out_of_range(number)))
    }
    :number(name, steps) => {
      accepts = accepted_range(steps, any_i32) else fail Mistake.overflowing(name)
      @mention(name, :number, accepts, at, Patch.of(steps))
    }
    :color(name) => @mention(name, :color, any_int, at, Patch.of([]))
  }
}

fn Recorder.mention(edit self, name: Str, kind: Kind, accepts: Range, at: u32, take patch: Patch) {
  @mentions.push(Mention {
    place: Place { ..@end(), at },
    subject: :hole(name, kind, accepts, patch),
  })
}

fn record_size(content_size: Int) -> Int { (header_size + content_size).round_up(alignment) }

fn Recorder.check_room(self, size: Int) {
  if size > max_block_size - @bytes.size { fail Mistake.too_large }
}
