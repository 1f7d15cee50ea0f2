// The byte format of a block, and its reader.
//
// A block is a series of records. Each starts at a multiple of 8 bytes, and is made of
// little-endian 32-bit words: an opcode, the record's size in bytes, the fields below, and zeros
// for padding.
//
//   1 rect         x, y, width, height, color
//   2 image        x, y, width, height, id
//   3 text         x, y, size, color, align, length, then that many bytes of UTF-8, and spare room
//   4 digits       x, y, size, color, align, value, min_digits
//   5 push_offset  x, y
//   6 push_clip    x, y, width, height
//   7 pop
//   8 enter        the records of a section that's switched on
//   9 skip         the records of a section that's switched off
//
// The size of `enter` or `skip` covers its whole section, so the two differ only in their opcode.

must not panic

internal const alignment = 8
internal const header_size = 8
internal const word_size = 4

// Sizes and offsets are 32 bits wide.
internal const max_block_size = 0xffff_ffff

// These are in the order of their codes, which start at 1.
internal type Opcode = rect | image | text | digits | push_offset | push_clip | pop | enter | skip

internal fn Opcode.code(self) -> u32 { u32(Int(self) + 1) }

// Red, green, blue and opacity, as in 0xRRGGBBAA.
pub data Color { rgba: u32 }

// Which part of a line of text is at its x.
pub type Align = left | center | right

pub data Area { x: i32, y: i32, width: i32, height: i32 }

// Where and how to write a line. Its baseline is at y.
pub data Pen { x: i32, y: i32, size: i32, color: Color, align: Align }

// One step for a renderer. Each push lasts until its pop, and a text borrows the block's bytes.
pub type Command =
  | rect(Area, Color)
  | image(Area, i32)
  | text(Pen, Str)
  | digits(Pen, i32, u8)  // A number in decimal, and how many digits to pad it to with zeros.
  | push_offset(i32, i32)
  | push_clip(Area)
  | pop

Command is Shown {
  fn text(self) -> Text {
    match self {
      :rect(area, color) => "rect {describe_area(area)} {describe_color(color)}"
      :image(area, id) => "image {describe_area(area)} {id}"
      :text(pen, words) => "text {describe_pen(pen)} {words}"
      :digits(pen, value, min_digits) =>
        "digits {describe_pen(pen)} {spell_digits(value, min_digits)}"
      :push_offset(x, y) => "push_offset {x},{y}"
      :push_clip(area) => "push_clip {describe_area(area)}"
      :pop => "pop"
    }
  }
}

// A minus sign doesn't count as a digit, though `zero_pad` counts it toward the width.
internal fn spell_digits(value: i32, min_digits: u8) -> Text {
  Int(value).zero_pad(Int(min_digits) + Int(value < 0))
}

fn describe_area(area: Area) -> Text { "{area.x},{area.y} {area.width}x{area.height}" }
fn describe_color(color: Color) -> Text { "#{Int(color.rgba).hex(8)}" }

fn describe_pen(pen: Pen) -> Text {
  "{pen.x},{pen.y} {pen.size}px {describe_color(pen.color)} {pen.align.name}"
}

// Each case has the offset at which the problem was found.
pub type Damaged = truncated(Size) | bad_record(Size) | unbalanced(Size)

Damaged is Shown {
  fn text(self) -> Text {
    match self {
      :truncated(at) => "the record at byte {at} is incomplete"
      :bad_record(at) => "the record at byte {at} has an impossible opcode, size or field"
      :unbalanced(at) => "the pushes and pops don't match, at byte {at}"
    }
  }
}

// Goes through the commands that aren't skipped, and never gives a pop that has no push.
pub type Reader { bytes: [u8], at: Size = 0, depth: Size = 0 } where depth <= at <= bytes.size

internal fn Reader.new(bytes: [u8]) -> Reader { Reader { bytes } }

// A record whose size is fixed is recognized by its whole header, in one comparison.
const rect_header = header_of(:rect, 32)
const image_header = header_of(:image, 32)
const digits_header = header_of(:digits, 40)
const offset_header = header_of(:push_offset, 16)
const clip_header = header_of(:push_clip, 24)
internal const pop_header = header_of(:pop, 8)

fn header_of(opcode: Opcode, size: u32) -> u64 { (u64(size) << 32) | opcode.code() }

// A text's bytes start this far into its record.
internal const text_start = 32

pub Reader is Iterator {
  // Each command has a `return` of its own, so that the compiler can jump from there to the
  // caller's `match` arm without building a Command. The commonest records are tested first, which
  // is faster than a `match`. Anything wrong leaves the loop, and `damage_at` then works out what
  // it was.
  inline fn next(edit self) -> Command? fails Damaged {
    claim never allocates
    claim terminates
    claim if succeeds and result is not none { @at > old @at }
    claim if succeeds and result is some(:text(_, text)) and not is_marker_at(@bytes, old @at) {
      @bytes.le32(old @at + text_start - word_size) is some(length) and length == text.size
    }

    bytes = @bytes
    while @at <= bytes.size - header_size {
      invariant @at == old @at or is_marker_at(bytes, old @at)
      decreases bytes.size - @at

      at = @at
      header = bytes.load_le64(at)
      opcode = u32.wrap(header)
      if opcode == Opcode.text.code() {
        size = size_at(bytes, at, text_start) else break
        fields = bytes[at + header_size..at + text_start]
        length = Int(word(fields, 5))
        if text_start + length > size { break }
        text = read_text(bytes, at + text_start, length) else break
        pen = read_pen(fields) else break
        @at += size
        return :text(pen, text)
      } else if header == offset_header {
        fields = fields_at(bytes, at, 16) else break
        @at += 16
        @depth += 1
        return :push_offset(signed_word(fields, 0), signed_word(fields, 1))
      } else if header == pop_header {
        if @depth == 0 { break }
        @depth -= 1
        @at += 8
        return :pop
      } else if header == rect_header {
        fields = fields_at(bytes, at, 32) else break
        @at += 32
        return :rect(read_area(fields), Color { rgba: word(fields, 4) })
      } else if header == digits_header {
        fields = fields_at(bytes, at, 40) else break
        pen = read_pen(fields) else break
        min_digits = u8.of(word(fields, 6)) else break
        @at += 40
        return :digits(pen, signed_word(fields, 5), min_digits)
      } else if opcode == Opcode.skip.code() {
        @at += size_at(bytes, at, header_size) else break
      } else if opcode == Opcode.enter.code() {
        if size_at(bytes, at, header_size) is none { break }
        @at += header_size
      } else if header == image_header {
        fields = fields_at(bytes, at, 32) else break
        @at += 32
        return :image(read_area(fields), signed_word(fields, 4))
      } else if header == clip_header {
        fields = fields_at(bytes, at, 24) else break
        @at += 24
        @depth += 1
        return :push_clip(read_area(fields))
      } else {
        break
      }
    }

    if @at < bytes.size or @depth > 0 { fail damage_at(bytes, @at) }
    none
  }
}

// Says why the reader couldn't go on from this offset.
fn damage_at(bytes: [u8], at: Size) -> Damaged {
  if at == bytes.size { return :unbalanced(at) }
  size = Int(bytes.le32(at + word_size) else return :truncated(at))
  if size < header_size or size % alignment != 0 { return :bad_record(at) }
  if at + size > bytes.size { return :truncated(at) }
  if bytes.le64(at) == pop_header { :unbalanced(at) } else { :bad_record(at) }
}

// Returns the size of a record that can have any, if it's a possible one.
internal inline fn size_at(bytes: [u8], at: Size, least: Size) -> Size? {
  require at + header_size <= bytes.size

  size = Int(bytes.load_le32(at + word_size))
  if size % alignment != 0 or size < least or at + size > bytes.size { return none }
  size
}

inline fn fields_at(bytes: [u8], at: Size, size: Size) -> [u8]? {
  bytes.slice(at + header_size, at + size)
}

// A short text is checked together with the bytes after it, since a fixed number of bytes takes no
// loop. Those are nearly always zeros or the next header, and so are ASCII too.
inline fn read_text(bytes: [u8], at: Size, length: Size) -> Str? {
  require text_start <= at, at + length <= bytes.size

  if at + 32 <= bytes.size {
    window = if length <= 16 {
      bytes[at..at + 16].ascii()
    } else if length <= 32 {
      bytes[at..at + 32].ascii()
    } else {
      none
    }

    if window is some(ascii) { return ascii[..length].as_str() }
  }

  read_any_text(bytes, at, length)
}

fn read_any_text(bytes: [u8], at: Size, length: Size) -> Str? {
  require text_start <= at, at + length <= bytes.size

  // `utf8` checks 35 bytes as one vector, and fewer by a slower loop. The three before the text are
  // the top of its length, which are zeros. For a character or two, the loop is quicker.
  if 4 < length <= 32 and at + 32 <= bytes.size and bytes[at - 3..at + 32].utf8() is some(window) {
    return window.slice(3, 3 + length)
  }

  bytes[at..at + length].utf8()
}

inline fn read_area(fields: [u8]) -> Area {
  require fields.size >= 16

  Area {
    x: signed_word(fields, 0),
    y: signed_word(fields, 1),
    width: signed_word(fields, 2),
    height: signed_word(fields, 3),
  }
}

inline fn read_pen(fields: [u8]) -> Pen? {
  require fields.size >= 20

  Pen {
    x: signed_word(fields, 0),
    y: signed_word(fields, 1),
    size: signed_word(fields, 2),
    color: Color { rgba: word(fields, 3) },
    align: try Align.all.get(word(fields, 4)),
  }
}

inline fn word(fields: [u8], index: Size) -> u32 {
  require (index + 1) * word_size <= fields.size

  fields.load_le32(index * word_size)
}

inline fn signed_word(fields: [u8], index: Size) -> i32 {
  require (index + 1) * word_size <= fields.size

  i32.wrap(word(fields, index))
}

internal spec fn is_marker_at(bytes: [u8], at: Size) -> Bool {
  bytes.le64(at) is some(header)
    and (u32.wrap(header) == Opcode.enter.code() or u32.wrap(header) == Opcode.skip.code())
}
