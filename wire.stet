// The byte format of a block, and its reader.
//
// A block is a series of records. Each starts at a multiple of 8 bytes, and is made of
// little-endian 32-bit words: an opcode, the record's size in bytes, the fields below, and zeros
// for padding.
//
//   1 rect         x, y, width, height, color
//   2 image        x, y, width, height, id
//   3 text         x, y, size, color, align, length, then that many bytes of UTF-8, and spare room
//   4 digits       x, y, size, color, align, value, min_digits
//   5 push_offset  x, y
//   6 push_clip    x, y, width, height
//   7 pop
//   8 enter        the records of a section that's switched on
//   9 skip         the records of a section that's switched off
//
// The size of `enter` or `skip` covers its whole section, so the two differ only in their opcode.

must not panic

internal const alignment = 8
internal const header_size = 8
internal const word_size = 4

// These are in the order of their codes, which start at 1.
internal type Opcode = rect | image | text | digits | push_offset | push_clip | pop | enter | skip

internal fn Opcode.code(self) -> u32 { u32(Int(self) + 1) }

// Red, green, blue and opacity, as in 0xRRGGBBAA.
pub data Color { rgba: u32 }

// Which part of a line of text is at its x.
pub type Align = left | center | right

pub data Area { x: i32, y: i32, width: i32, height: i32 }

// Where and how to write a line. Its baseline is at y.
pub data Pen { x: i32, y: i32, size: i32, color: Color, align: Align }

// One step for a renderer. Each push lasts until its pop, and a text borrows the block's bytes.
pub type Command =
  | rect(Area, Color)
  | image(Area, i32)
  | text(Pen, Str)
  | digits(Pen, i32, u8)  // A number in decimal, and how many digits to pad it to with zeros.
  | push_offset(i32, i32)
  | push_clip(Area)
  | pop

Command is Shown {
  fn text(self) -> Text {
    match self {
      :rect(area, color) => "rect {describe_area(area)} {describe_color(color)}"
      :image(area, id) => "image {describe_area(area)} {id}"
      :text(pen, words) => "text {describe_pen(pen)} {words}"
      :digits(pen, value, min_digits) =>
        "digits {describe_pen(pen)} {spell_digits(value, min_digits)}"
      :push_offset(x, y) => "push_offset {x},{y}"
      :push_clip(area) => "push_clip {describe_area(area)}"
      :pop => "pop"
    }
  }
}

// A minus sign doesn't count as a digit, though `zero_pad` counts it toward the width.
internal fn spell_digits(value: i32, min_digits: u8) -> Text {
  Int(value).zero_pad(Int(min_digits) + Int(value < 0))
}

fn describe_area(area: Area) -> Text { "{area.x},{area.y} {area.width}x{area.height}" }
fn describe_color(color: Color) -> Text { "#{Int(color.rgba).hex(8)}" }

fn describe_pen(pen: Pen) -> Text {
  "{pen.x},{pen.y} {pen.size}px {describe_color(pen.color)} {pen.align.name}"
}

// Each case has the offset at which the problem was found.
pub type Damaged = truncated(Size) | bad_record(Size) | unbalanced(Size)

Damaged is Shown {
  fn text(self) -> Text {
    match self {
      :truncated(at) => "the record at byte {at} is incomplete"
      :bad_record(at) => "the record at byte {at} has an impossible opcode, size or field"
      :unbalanced(at) => "the pushes and pops don't match, at byte {at}"
    }
  }
}

// Goes through the commands that aren't skipped, and never gives a pop that has no push.
pub type Reader { bytes: [u8], at: Size = 0, depth: Size = 0 } where depth <= at <= bytes.size

internal fn Reader.new(bytes: [u8]) -> Reader { Reader { bytes } }

pub Reader is Iterator {
  inline fn next(edit self) -> Command? fails Damaged {
    claim never allocates
    claim terminates
    claim if succeeds and result is not none { @at > old @at }

    while @at < @bytes.size {
      decreases @bytes.size - @at

      record = record_at(@bytes, @at)
      opcode = Opcode.all.get(Int(record.load_le32(0)) - 1) else fail :bad_record(@at)
      match opcode {
        :enter => @at += header_size
        :skip => @at += record.size
        else => {
          command = read_command(opcode, record[header_size..]) else fail :bad_record(@at)
          if opcode is :push_offset | :push_clip { @depth += 1 }
          if opcode is :pop { @depth = Size.of(@depth - 1) else fail :unbalanced(@at) }
          @at += record.size
          return command
        }
      }
    }

    if @depth > 0 { fail :unbalanced(@at) }
    none
  }
}

inline fn record_at(bytes: [u8], at: Size) -> [u8] fails Damaged {
  claim if succeeds { header_size <= result.size <= bytes.size - at }

  size = Int(bytes.le32(at + word_size) else fail :truncated(at))
  if size < header_size or size % alignment != 0 { fail :bad_record(at) }
  bytes.slice(at, at + size) else fail :truncated(at)
}

inline fn read_command(opcode: Opcode, fields: [u8]) -> Command? {
  match opcode {
    :rect if fields.size == 24 => :rect(read_area(fields), Color { rgba: word(fields, 4) })
    :image if fields.size == 24 => :image(read_area(fields), signed_word(fields, 4))
    :text if fields.size >= 24 => {
      text = try fields.slice(24, 24 + Int(word(fields, 5)))
      :text(try read_pen(fields), try text.utf8())
    }
    :digits if fields.size == 32 => {
      :digits(try read_pen(fields), signed_word(fields, 5), try u8.of(word(fields, 6)))
    }
    :push_offset if fields.size == 8 => {
      :push_offset(signed_word(fields, 0), signed_word(fields, 1))
    }
    :push_clip if fields.size == 16 => :push_clip(read_area(fields))
    :pop if fields.is_empty() => :pop
    else => none
  }
}

inline fn read_area(fields: [u8]) -> Area {
  require fields.size >= 16

  Area {
    x: signed_word(fields, 0),
    y: signed_word(fields, 1),
    width: signed_word(fields, 2),
    height: signed_word(fields, 3),
  }
}

inline fn read_pen(fields: [u8]) -> Pen? {
  require fields.size >= 20

  Pen {
    x: signed_word(fields, 0),
    y: signed_word(fields, 1),
    size: signed_word(fields, 2),
    color: Color { rgba: word(fields, 3) },
    align: try Align.all.get(word(fields, 4)),
  }
}

inline fn word(fields: [u8], index: Size) -> u32 {
  require (index + 1) * word_size <= fields.size

  fields.load_le32(index * word_size)
}

inline fn signed_word(fields: [u8], index: Size) -> i32 {
  require (index + 1) * word_size <= fields.size

  i32.wrap(word(fields, index))
}
