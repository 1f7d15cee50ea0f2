import ./patchblock { decode }

fn bytes_of(words: [Int]) -> List<u8> {
  var bytes = List<u8>()
  for word in words { bytes.put_le32(u32.wrap(word)) }
  bytes
}

const hi = 0x6968  // The bytes of "hi".

// One record of each kind, worked by hand.
const sample: List<List<Int>> = [
  [5, 16, -1, 2],
  [6, 24, 1, 2, 3, 4],
  [8, 40],
  [1, 32, 1, 2, 3, 4, 0xff00_00ff, 0],
  [9, 40],
  [1, 32, 9, 9, 9, 9, 9, 0],
  [2, 32, 1, 2, 3, 4, 77, 0],
  [3, 48, 5, 6, 7, 8, 2, 2, hi, 0, 0, 0],
  [4, 40, 5, 6, 7, 8, 2, -42, 3, 0],
  [7, 8],
  [7, 8],
]

test "every kind of record is read, and a skipped section isn't" {
  area = Area { x: 1, y: 2, width: 3, height: 4 }
  pen = Pen { x: 5, y: 6, size: 7, color: Color { rgba: 8 }, align: :right }
  bytes = bytes_of(sample.flatten())
  expect decode(bytes) == [
    :push_offset(-1, 2),
    :push_clip(area),
    :rect(area, Color { rgba: 0xff00_00ff }),
    :image(area, 77),
    :text(pen, "hi"),
    :digits(pen, -42, 3),
    :pop,
    :pop,
  ]

  expect decode([]).is_empty()
}

test "commands can be printed" {
  bytes = bytes_of(sample.flatten())
  expect decode(bytes).map(command => "{command}") == [
    "push_offset -1,2",
    "push_clip 1,2 3x4",
    "rect 1,2 3x4 #ff0000ff",
    "image 1,2 3x4 77",
    "text 5,6 7px #00000008 right hi",
    "digits 5,6 7px #00000008 right -042",
    "pop",
    "pop",
  ]
}

test "the sample is refused wherever it's cut short" {
  bytes = bytes_of(sample.flatten())
  for size in 1..bytes.size {
    expect decode(bytes[..size]) fails :truncated(_) | :unbalanced(_)
  }
}

fn damage(words: [Int]) -> Damaged? {
  bytes = bytes_of(words)
  _ = decode(bytes) catch e { return e }
  none
}

test damage {
  [8, 8, 0, 8]                           => :bad_record(8)  // No such opcode.
  [9, 0]                                 => :bad_record(0)  // This would skip forever.
  [9, 12, 0, 0]                          => :bad_record(0)  // Not aligned.
  [9, 16]                                => :truncated(0)
  [1, 24, 0, 0, 0, 0]                    => :bad_record(0)  // Too small for a rectangle.
  [3, 32, 0, 0, 0, 0, 3, 0]              => :bad_record(0)  // No such alignment.
  [3, 40, 0, 0, 0, 0, 0, 9, hi, 0, 8, 8] => :bad_record(0)  // The text overruns its record.
  [3, 40, 0, 0, 0, 0, 0, 1, 0xff, 0]     => :bad_record(0)  // Not UTF-8.
  [4, 40, 0, 0, 0, 0, 0, 0, 256, 0]      => :bad_record(0)  // Too much padding.
  [7, 8]                                 => :unbalanced(0)
  [5, 16, 0, 0]                          => :unbalanced(16)
}
