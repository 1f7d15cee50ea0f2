import crc
import patchblock { Damaged, replay }
import ./cards { card, filled_card, red }

test "the filled card is saved as FORMAT.md says" {
  var records = List<u8>()
  for words in [
    [3, 48, 0, 30, 24, -1, 0, 0, 0, 0, 0, 0][..],
    [1, 32, 0, 40, 0, 6, 0, 0],
    [9, 152],
    [3, 48, 0, 60, 12, -1, 0, 0, 0, 0, 0, 0],
    [4, 40, 90, 60, 12, -1, 0, 0, 1, 0],
    [3, 56, 0, 80, 12, -1, 0, 0, 0, 0, 0, 0, 0, 0],
  ] {
    records.put_le32s(words, word => u32.wrap(word))
  }

  // Each parameter's line has its name, kind, holes and value.
  limits: List<u8> = [0xff, 0xff, 0xff, 0xff, 7, 0xfe, 0xff, 0xff, 0xff, 7]
  var expected = concat([
    concat(["PATCHBLK", [1, 0, 0, 0], [0x3d, 1, 0, 0, 0, 0, 0, 0]]),
    concat([[0xe8, 1], records, [5]]),
    concat([[4], "name", [2], [2, 28, 16, 116, 12], [1, 4], "Zoë"]),
    concat([[5], "share", [0], limits, [2, 64, 0, 4, 0, 0xa4, 1, 1, 1, 2, 20], [1, 110]]),
    concat([[3], "kit", [1], [1, 72], [1, 0xff, 0x81, 0x80, 0xf8, 0x0f]]),
    concat([[4], "more", [3], [1, 80, 0], [1, 0]]),
    concat([[4], "role", [2], [1, 0xcc, 1, 20], [0]]),
  ])

  expected.put_le32(crc.crc32(0, expected))
  expect filled_card().save() == expected
}

test "the saved bytes don't depend on earlier values, or on the order of binding" {
  var block = card()
  block.bind("more", :flag(true))
  block.bind("share", :number(9))
  block.bind("name", :text("Confidential"))
  block.bind("kit", :color(red))
  block.bind("name", :text("Zoë"))
  block.bind("more", :flag(false))
  block.bind("share", :number(55))
  expect block.save() == filled_card().save()
}

test "the command reader refuses saved bytes before it gives a command" {
  saved = each(card(), filled_card()).save()
  var reader = replay(saved)
  expect reader.next() fails Damaged(_)
}
