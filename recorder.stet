// Writes commands as records.

import ./wire { Align, Color, Opcode, alignment, header_size, word_size }

// Sizes and offsets are 32 bits wide.
const max_block_size = 0xffff_ffff

// Why a recording was refused.
pub type Mistake =
  | out_of_range(Int)  // A fixed number doesn't fit in an i32.
  | too_large

Mistake is Shown {
  fn text(self) -> Text {
    match self {
      :out_of_range(number) => "{number} doesn't fit in a command's 32 bits"
      :too_large => "a block must be smaller than 4 GiB"
    }
  }
}

// Collects the commands of a block. A method that fails adds nothing.
pub type Recorder { internal bytes: List<u8> = [] }

pub fn Recorder.rect(edit self, x: Int, y: Int, width: Int, height: Int, color: Color)
    fails Mistake {
  @add(:rect, [x, y, width, height, color_field(color)])
}

// Draws one of the renderer's pictures, which it knows by their ids.
pub fn Recorder.image(edit self, x: Int, y: Int, width: Int, height: Int, id: Int) fails Mistake {
  @add(:image, [x, y, width, height, id])
}

pub fn Recorder.text(
  edit self,
  x: Int,
  y: Int,
  size: Int,
  color: Color,
  text: Str,
  align: Align = :left,
) fails Mistake {
  tail = @add(:text, [x, y, size, color_field(color), Int(align)], word_size + text.size)
  @bytes.store_le32(tail, u32(text.size))
  @bytes[tail + word_size..][..text.size].copy_from(text)
}

// Draws a number in decimal, padded with zeros to at least min_digits.
pub fn Recorder.digits(
  edit self,
  x: Int,
  y: Int,
  size: Int,
  color: Color,
  value: Int,
  align: Align = :left,
  min_digits: u8 = 1,
) fails Mistake {
  @add(:digits, [x, y, size, color_field(color), Int(align), value, Int(min_digits)])
}

// Moves all that draw records by x and y.
pub fn Recorder.offset<E>(edit self, x: Int, y: Int, draw: fn(edit Recorder) fails E)
    fails Mistake | E {
  @enclose(:push_offset, [x, y], recorded(draw))
}

// Hides whatever draw records outside an area.
pub fn Recorder.clip<E>(
  edit self,
  x: Int,
  y: Int,
  width: Int,
  height: Int,
  draw: fn(edit Recorder) fails E,
) fails Mistake | E {
  @enclose(:push_clip, [x, y, width, height], recorded(draw))
}

// Each closure gets a recorder of its own, so one that fails can't leave a push without its pop.
internal fn recorded<E>(draw: fn(edit Recorder) fails E) -> Recorder fails E {
  var recorder = Recorder {}
  draw(edit recorder)
  recorder
}

fn color_field(color: Color) -> Int { i32.wrap(color.rgba) }

fn Recorder.enclose(edit self, push: Opcode, fields: [Int], inner: Recorder) {
  @check_room(record_size(fields.size * word_size) + inner.bytes.size + header_size)
  @add(push, fields)
  @bytes.extend(inner.bytes)
  @add(:pop, [])
}

// Adds a record. After its fields comes a tail of zeros, whose offset is returned.
fn Recorder.add(edit self, opcode: Opcode, fields: [Int], tail_size: Size = 0) -> ignorable Size {
  for field in fields {
    if i32.of(field) is none { fail Mistake.out_of_range(field) }
  }

  size = record_size(fields.size * word_size + tail_size)
  @check_room(size)
  start = @bytes.size
  @bytes.grow_by(size, 0)
  @bytes.store_le32(start, opcode.code())
  @bytes.store_le32(start + word_size, u32(size))
  var at = start + header_size
  for field in fields {
    @bytes.store_le32(at, u32.wrap(field))
    at += word_size
  }

  at
}

fn record_size(content_size: Int) -> Int { (header_size + content_size).round_up(alignment) }

fn Recorder.check_room(self, size: Int) {
  if size > max_block_size - @bytes.size { fail Mistake.too_large }
}
