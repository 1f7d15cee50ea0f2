import ./patchblock { Area, Color, Pen, decode, record, rgb }

const red = rgb(0xff0000)

test "each command reads back as it was recorded" {
  block = record((edit r) => {
    r.offset(-1, 2, (edit moved) => {
      moved.clip(1, 2, 3, 4, (edit clipped) => clipped.rect(1, 2, 3, 4, red))
      moved.image(1, 2, 3, 4, 77)
    })

    r.text(5, 6, 7, red, "Ødegaard", :right)
    r.digits(5, 6, 7, red, -42, :right, 3)
  })

  area = Area { x: 1, y: 2, width: 3, height: 4 }
  pen = Pen { x: 5, y: 6, size: 7, color: Color { rgba: 0xff00_00ff }, align: :right }
  expect decode(block.submit()) == [
    :push_offset(-1, 2),
    :push_clip(area),
    :rect(area, red),
    :pop,
    :image(area, 77),
    :pop,
    :text(pen, "Ødegaard"),
    :digits(pen, -42, 3),
  ]
}

test "a text of any length leaves the next record aligned" (words: Text) {
  block = record((edit r) => {
    r.text(0, 0, 9, red, words)
    r.image(0, 0, 0, 0, 1)
  })

  bytes = block.submit()
  expect bytes.size % 8 == 0
  expect decode(bytes) is [:text(_, found), :image(_, 1)] and found == words
}

test "a command that's refused leaves nothing behind" {
  var r = Recorder {}
  expect r.rect(0, 0, 1 << 31, 0, red) fails :out_of_range(0x8000_0000)
  expect r.offset(
    -(1 << 31) - 1,
    0,
    (edit inner) => inner.image(0, 0, 0, 0, 1),
  ) fails :out_of_range(_)
  expect r.clip(0, 0, 1, 1, (edit inner) => inner.image(0, 0, 0, 0, 1 << 40)) fails :out_of_range(_)
  expect r.bytes.is_empty()
  expect r.rect(-(1 << 31), (1 << 31) - 1, 0, 0, red) succeeds
}
