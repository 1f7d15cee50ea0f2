import ./formula { Test, any_int }
import ./tests/handwritten { bytes_of }

fn is_accepted(words: [Int]) -> Bool {
  records = bytes_of(words)
  _ = Blanks(records) catch _ { return false }
  true
}

test "a record has to be as the recorder writes it" {
  expect is_accepted([])
  expect is_accepted([1, 32, 1, 2, 3, 4, 5, 0])
  expect not is_accepted([1, 32, 1, 2, 3, 4, 5, 1])
  expect not is_accepted([1, 32, 1, 2, 3, 4, 5])
  expect not is_accepted([each(0, 10), 8])

  expect is_accepted([4, 40, 1, 2, 3, 4, 2, 5, 255, 0])
  expect not is_accepted([4, 40, 1, 2, 3, 4, 3, 5, 255, 0])
  expect not is_accepted([4, 40, 1, 2, 3, 4, 2, 5, 256, 0])
}

test "a fixed text is UTF-8, with only padding after it" {
  expect is_accepted([3, 40, 1, 2, 3, 4, 0, 1, 0x41, 0])
  expect not is_accepted([3, 40, 1, 2, 3, 4, 0, 1, 0xc3, 0])
  expect not is_accepted([3, 40, 1, 2, 3, 4, 0, 1, 0x4141, 0])
  expect not is_accepted([3, 48, 1, 2, 3, 4, 0, 1, 0x41, 0, 0, 0])
}

test "a section is switched off, and what's inside it is still checked" {
  expect is_accepted([9, 16, 9, 8])
  expect not is_accepted([9, 16, 8, 8])
  expect not is_accepted([9, 16, 0, 0])
  expect not is_accepted([9, each(0, 12, 24), 9, 8])
}

test "a section that's switched on isn't taken for the command inside it" {
  expect not is_accepted([8, 40, 3, 32, 1, 2, 3, 4, 0, 0])
}

test "sections and pushes are wholly inside one another" {
  expect is_accepted([9, 32, 5, 16, 1, 2, 7, 8])
  expect is_accepted([5, 16, 1, 2, 9, 8, 7, 8])
  expect not is_accepted([9, each(16, 24), 5, 16, 1, 2, 7, 8])
  expect not is_accepted([5, 16, 1, 2, 9, 16, 7, 8])
  expect not is_accepted([9, 16, 9, 16, 9, 8])
  expect not is_accepted([5, 16, 1, 2])
  expect not is_accepted([7, 8])
}

test "a hole needs a field of its kind that's zero, and that no other hole has" {
  records = bytes_of([9, 48, 4, 40, 0, 7, 0, 0, 0, 0, 0, 0])
  var blanks = Blanks(records), taken = List<(Kind, u32)>()
  for kind in [Kind.number, :color, :number, :color] {
    for at in 0..u32(60) {
      place = blanks.occupy(at, kind, Patch.of([])) catch _ { continue }
      expect place == Place { at, region: 1 }
      taken.push((kind, at))
    }
  }

  expect taken == [(:number, 16), (:number, 24), (:number, 36), (:color, 28)]
}

test "a text's room needs a hole of that size" {
  records = bytes_of([3, 48, 1, 2, 3, 4, 0, 0, 0, 0, 0, 0])
  var blanks = Blanks(records)
  expect blanks.lacks_a_hole()
  room = u32(each(0, 8, 9, 16, 17, 0xffff_ffff))
  if 9 <= room <= 16 {
    expect blanks.occupy(28, :text, :text(room)) == Place { at: 28 }
    expect not blanks.lacks_a_hole()
  } else {
    expect blanks.occupy(28, :text, :text(room)) fails :damaged
  }
}

test "a section needs a condition" {
  records = bytes_of([9, 8])
  var blanks = Blanks(records)
  expect blanks.edges == [:start, :end]
  expect blanks.lacks_a_hole()
  expect blanks.occupy(0, :flag, :marker(Frozen.of(Test { range: any_int }))) == Place {}
  expect not blanks.lacks_a_hole()
}
