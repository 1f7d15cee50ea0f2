// A name card, two colors and a way to read what a block draws, for any test in this folder.

import patchblock { Block, color, decode, flag, number, record, rgb, text }

pub const white = rgb(0xffffff)
pub const red = rgb(0xff0000)

pub fn card() -> Block {
  record((edit r) => {
    r.text(0, 30, 24, white, text("name", 16))
    r.rect(0, 40, number("share").times(2), 6, color("kit"))
    r.section(flag("more"), (edit s) => {
      s.text(0, 60, 12, white, text("name", 12))
      s.digits(90, 60, 12, white, number("share").over(10))
      s.text(0, 80, 12, white, text("role", 20))
    })
  })
}

// Only the role has no value.
pub fn filled_card() -> Block {
  var block = card()
  block.bind_all([("name", :text("Zoë")), ("share", :number(55))])
  block.bind_all([("kit", :color(red)), ("more", :flag(false))])
  block
}

pub fn drawn(block: Block) -> List<Text> { decode(block.submit()).map(command => "{command}") }
