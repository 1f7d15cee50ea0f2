// tests/version1.block was written by the first release that could save. Never write it again,
// since it stands for the templates that users have kept.

import patchblock { Block, color, flag, load, number, record, text }
import ./cards { drawn, red, white }

pub const saved_sample: [u8] = embed "version1.block"

// This has every command, kind, step and form of hole.
fn sample() -> Block {
  var block = record((edit r) => {
    r.offset(number("x").times(-3).plus(7), 0, (edit moved) => {
      moved.rect(
        0,
        1,
        number("x").plus(5).times(4).over(3).modulo(50).clamp(-1, 40),
        2,
        color("kit"),
      )
      moved.section(flag("hidden").negated(), (edit s) => s.text(1, 2, 3, white, text("name", 5)))
    })

    r.section(number("x").over(2).is_at_most(9), (edit s) => {
      s.clip(1, 2, 3, 4, (edit clipped) => clipped.text(1, 2, 3, color("kit"), "Live", :center))
      s.digits(1, 2, 3, white, number("x"), :right, 3)
      s.section(number("x").is_exactly(-2).negated(), (edit t) => t.image(1, 2, 3, 4, number("id")))
    })
  })

  block.bind_all([("x", :number(-2)), ("kit", :color(red))])
  block.bind_all([("hidden", :flag(false)), ("name", :text("Zoë"))])
  block
}

test "a block that version 1 saved still loads" {
  var loaded = load(saved_sample), recorded = sample()
  expect loaded.list() == recorded.list()
  expect loaded.save() == recorded.save()
  expect drawn(loaded) == [
    "push_offset 13,0",
    "rect 0,1 4x2 #ff0000ff",
    "text 1,2 3px #ffffffff left Zoë",
    "pop",
    "push_clip 1,2 3x4",
    "text 1,2 3px #ff0000ff center Live",
    "pop",
    "digits 1,2 3px #ffffffff right -002",
  ]

  x = each(-100, 19, 20)
  loaded.bind_all([("x", :number(x)), ("id", :number(8))])
  recorded.bind_all([("x", :number(x)), ("id", :number(8))])
  expect loaded.submit() == recorded.submit()
}
