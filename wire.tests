import random { Rng }
import ./patchblock { decode, replay }
import ./tests/handwritten { bytes_of }

const hi = 0x6968  // The bytes of "hi".

// One record of each kind, worked by hand.
const sample: List<List<Int>> = [
  [5, 16, -1, 2],
  [6, 24, 1, 2, 3, 4],
  [8, 40],
  [1, 32, 1, 2, 3, 4, 0xff00_00ff, 0],
  [9, 40],
  [1, 32, 9, 9, 9, 9, 9, 0],
  [2, 32, 1, 2, 3, 4, 77, 0],
  [3, 48, 5, 6, 7, 8, 2, 2, hi, 0, 0, 0],
  [4, 40, 5, 6, 7, 8, 2, -42, 3, 0],
  [7, 8],
  [7, 8],
]

test "every kind of record is read, and a skipped section isn't" {
  area = Area { x: 1, y: 2, width: 3, height: 4 }
  pen = Pen { x: 5, y: 6, size: 7, color: Color { rgba: 8 }, align: :right }
  bytes = bytes_of(sample.flatten())
  expect decode(bytes) == [
    :push_offset(-1, 2),
    :push_clip(area),
    :rect(area, Color { rgba: 0xff00_00ff }),
    :image(area, 77),
    :text(pen, "hi"),
    :digits(pen, -42, 3),
    :pop,
    :pop,
  ]

  expect decode([]).is_empty()
}

test "commands can be printed" {
  bytes = bytes_of(sample.flatten())
  expect decode(bytes).map(command => "{command}") == [
    "push_offset -1,2",
    "push_clip 1,2 3x4",
    "rect 1,2 3x4 #ff0000ff",
    "image 1,2 3x4 77",
    "text 5,6 7px #00000008 right hi",
    "digits 5,6 7px #00000008 right -042",
    "pop",
    "pop",
  ]
}

test "the sample is refused wherever it's cut short" {
  bytes = bytes_of(sample.flatten())
  for size in 1..bytes.size {
    expect decode(bytes[..size]) fails :truncated(_) | :unbalanced(_)
  }
}

fn damage(words: [Int]) -> Damaged? {
  bytes = bytes_of(words)
  _ = decode(bytes) catch e { return e }
  none
}

test damage {
  [8, 8, 0, 8]                           => :bad_record(8)  // No such opcode.
  [9, 0]                                 => :bad_record(0)  // This would skip forever.
  [9, 12, 0, 0]                          => :bad_record(0)  // Not aligned.
  [9, 16]                                => :truncated(0)
  [1, 24, 0, 0, 0, 0]                    => :bad_record(0)  // Too small for a rectangle.
  [3, 32, 0, 0, 0, 0, 3, 0]              => :bad_record(0)  // No such alignment.
  [3, 40, 0, 0, 0, 0, 0, 9, hi, 0, 8, 8] => :bad_record(0)  // The text overruns its record.
  [3, 40, 0, 0, 0, 0, 0, 1, 0xff, 0]     => :bad_record(0)  // Not UTF-8.
  [4, 40, 0, 0, 0, 0, 0, 0, 256, 0]      => :bad_record(0)  // Too much padding.
  [7, 8]                                 => :unbalanced(0)
  [5, 16, 0, 0]                          => :unbalanced(16)
}

// The plain reader finds each record's end, and only then looks at what's in it.
type PlainReader { bytes: [u8], at: Size = 0, depth: Size = 0 }

fn PlainReader.next(edit self) -> Command? fails Damaged {
  while @at < @bytes.size {
    size = Int(@bytes.le32(@at + 4) else fail :truncated(@at))
    if size < 8 or size % 8 != 0 { fail :bad_record(@at) }
    record = @bytes.slice(@at, @at + size) else fail :truncated(@at)
    match record.load_le32(0) {
      8 => @at += 8
      9 => @at += size
      opcode => {
        command = plain_command(opcode, record[8..]) else fail :bad_record(@at)
        if command is :push_offset(_, _) | :push_clip(_) { @depth += 1 }
        if command is :pop { @depth = Size.of(@depth - 1) else fail :unbalanced(@at) }
        @at += size
        return command
      }
    }
  }

  if @depth > 0 { fail :unbalanced(@at) }
  none
}

fn plain_command(opcode: u32, fields: [u8]) -> Command? {
  words = fields.load_le32s(bits => i32.wrap(bits))
  match (opcode, words) {
    (1, [x, y, width, height, rgba, _]) =>
      :rect(Area { x, y, width, height }, Color { rgba: u32.wrap(rgba) })
    (2, [x, y, width, height, id, _]) => :image(Area { x, y, width, height }, id)
    (3, [_, _, _, _, _, length, ..]) =>
      :text(try plain_pen(words), try (try fields.slice(24, 24 + Int(u32.wrap(length)))).utf8())
    (4, [_, _, _, _, _, value, min_digits, _]) =>
      :digits(try plain_pen(words), value, try u8.of(min_digits))
    (5, [x, y]) => :push_offset(x, y)
    (6, [x, y, width, height]) => :push_clip(Area { x, y, width, height })
    (7, []) => :pop
    else => none
  }
}

fn plain_pen(words: [i32]) -> Pen? {
  color = Color { rgba: u32.wrap(words[3]) }
  Pen { x: words[0], y: words[1], size: words[2], color, align: try Align.all.get(words[4]) }
}

fn expect_plain_reading(bytes: [u8]) {
  var fast = replay(bytes), plain = PlainReader { bytes }
  loop {
    expected = plain.next() catch damage {
      _ = fast.next() catch found {
        expect found == damage
        return
      }

      panic("the damage wasn't noticed")
    }

    expect fast.next() == expected
    if expected is none { return }
  }
}

// Its spare room may hold more text, and its length may end inside a character.
fn random_text_record(edit rng: Rng) -> List<u8> {
  letters: List<Text> = ["a", "b", "\0", "ë", "€", "🏆"]
  kinds = 1 + rng.below(letters.size)
  var room = copy List.filled_by(rng.below(40), _ => copy letters[rng.below(kinds)]).join("").bytes
  length = if rng.below(3) == 0 { rng.below(room.size + 1) } else { room.size }
  room.grow_to((room.size + rng.below(3) * 12).round_up(8), 0)
  bytes_of([3, 32 + room.size, -1, 2, 3, -4, rng.below(3), length]) + room
}

test "the reader agrees with a plain one, whatever the damage" (seed: u64) {
  var rng = random.new(seed)
  for _ in 0..20 {
    var bytes = bytes_of([5, 16, 0, 0])
    for _ in 0..rng.below(6) {
      bytes.append(
        if rng.below(2) == 0 {
          random_text_record(edit rng)
        } else {
          bytes_of(sample[rng.below(11)])
        }
      )
    }

    if rng.below(2) == 0 { bytes.append(bytes_of([7, 8])) }
    expect_plain_reading(bytes)
    expect_plain_reading(bytes[..rng.below(bytes.size)])
    bytes[rng.below(bytes.size)] = u8(rng.below(256))
    expect_plain_reading(bytes)
    bytes.store_le32(4 * rng.below(bytes.size / 4), u32(rng.below(10) * (1 + 7 * rng.below(2))))
    expect_plain_reading(bytes)
  }
}

test "the reader agrees with a plain one on any bytes" (bytes: List<u8>) {
  expect_plain_reading(bytes)
}

test "the reader agrees with a plain one when any word of the sample is changed" {
  words = sample.flatten()
  for at in 0..words.size {
    for changed in [-8, -1, 0, 1, 2, 3, 4, 5, 6, 7, 8, 9, 10, 16, 17, 24, 32, 33, 40, 255, 256] {
      bytes = bytes_of(words[..at].list() + [changed] + words[at + 1..])
      expect_plain_reading(bytes)
    }
  }
}
