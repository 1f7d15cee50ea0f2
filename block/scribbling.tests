// These two tests catch a needless write of the same bytes. In a sound block that leaves nothing to
// see, since each hole already holds its value. So they scribble on the holes first, which breaks
// the block's claims on purpose. The proofs aren't wrong: no caller can reach those bytes.
//
// `stet test --coverage` tries a module's claims on that module's own tests, and would report them
// as false for these. It passes because this file belongs to no module. So don't move them to
// block.tests, or add a scribbling.stet. For the coverage of just the other tests, run
// `stet test *.tests tests demo --coverage`.

import /block { all_bytes_of, bound_meter, scribble_on_all, scribble_on_records }
import /patchblock { number, record }

test "only a changed parameter's holes are written" {
  var meter = bound_meter()
  scribble_on_all(edit meter, 0xee)
  expect meter.bind("x", :number(5)) == 0
  expect all_bytes_of(meter).all(byte => byte == 0xee)

  expect meter.bind("x", :number(6)) == 2
  records = meter.records()
  written = List.filled_by(records.size, at => at).filter(at => records[at] != 0xee)
  expect written == [8, 9, 10, 11, 40, 41, 42, 43]
}

test "a number with one hole is only written when it changes" {
  var image = record((edit r) => r.image(0, number("y").clamp(0, 50).times(3).over(2), 0, 0, 0))
  y = image.slot("y")
  image.bind_slot(y, :number(1))
  scribble_on_records(edit image, 0xee)
  scribbled = copy image
  expect image.bind_slot(y, :number(1)) == 0
  expect image == scribbled

  // The last of these is beyond the formula's shortcut.
  for (value, word) in [(9, 13), (-9, 0), (51, 75), (1 << 40, 75)] {
    expect image.bind_slot(y, :number(value)) == 1
    expect image.records().load_le32(12) == u32(word)
    expect image.records().count(byte => byte != 0xee) == 4
  }
}
