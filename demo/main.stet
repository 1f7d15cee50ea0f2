// Records a football match's graphics once, patches them for three moments of the match, and prints
// the three frames as one SVG picture.
import markup
import patchblock { Block, Value, color, flag, number, record, rgb, text }
import ./svg

const white = rgb(0xffffff)
const navy = rgb(0x101c36)
const gold = rgb(0xffc933)

// One team's half of the score.
fn team() -> Block {
  record((edit r) => {
    r.rect(0, 0, 150, 44, navy)
    r.rect(0, 0, 10, 44, color("kit"))
    r.text(22, 31, 24, white, text("name", 4))
    r.digits(136, 32, 28, gold, number("goals"), :right)
    r.section(
      number("red_cards").is_at_least(1),
      (edit card) => card.rect(88, 13, 12, 18, rgb(0xff3030)),
    )
  })
}

fn caption() -> Block {
  record((edit r) => {
    r.rect(0, 0, 110, 52, gold)
    r.text(55, 35, 26, navy, text("title", 8), :center)
    r.rect(110, 0, 330, 52, white)
    r.text(126, 35, 26, navy, text("name", 32))
  })
}

fn graphics() -> Block {
  record((edit r) => {
    r.rect(32, 24, 96, 44, white)
    r.digits(75, 54, 24, navy, number("seconds").over(60), :right, min_digits: 2)
    r.text(80, 53, 24, navy, ":", :center)
    r.digits(85, 54, 24, navy, number("seconds").modulo(60), min_digits: 2)
    r.offset(128, 24, (edit left) => left.nest(team(), "home."))
    r.offset(278, 24, (edit right) => right.nest(team(), "away."))

    // The home team's share of possession, as a percentage. This shares the teams' colors.
    r.rect(128, 68, 300, 6, color("away.kit"))
    r.rect(128, 68, number("possession").clamp(0, 100).times(3), 6, color("home.kit"))

    r.section(flag("show_caption"), (edit shown) => {
      shown.offset(32, 124, (edit placed) => placed.nest(caption(), "caption.", [
        ("name", "player"),
      ]))
    })

    r.rect(0, 200, 720, 30, navy)
    r.clip(32, 200, 656, 30, (edit ticker) => {
      ticker.text(
        number("seconds").modulo(600).times(-1).plus(400),
        221,
        16,
        white,
        text("news", 120),
      )
    })
  })
}

// Binds what has changed, and draws the frame.
fn frame(edit block: Block, changes: [(Str, Value)]) -> Html {
  rewritten = block.bind_all(changes)
  Log.line("rewrote {rewritten} holes in a block of {block.submit().size} bytes")
  svg.draw(block.submit())
}

fn main() {
  var block = graphics()
  kickoff = frame(edit block, [
    ("home.name", :text("RIV")),
    ("home.kit", :color(rgb(0xe8463c))),
    ("home.goals", :number(0)),
    ("home.red_cards", :number(0)),
    ("away.name", :text("HAR")),
    ("away.kit", :color(rgb(0x4db5ff))),
    ("away.goals", :number(0)),
    ("away.red_cards", :number(0)),
    ("seconds", :number(7)),
    ("possession", :number(50)),
    ("news", :text("Riverside v Harbour Town  •  The winners go top of the table")),
    ("show_caption", :flag(false)),
  ])

  // The caption's holes didn't matter while it was hidden, but now they do.
  block.bind("show_caption", :flag(true))
  _ = block.submit() catch unfilled { Log.line("not ready: {unfilled}") }

  goal = frame(edit block, [
    ("seconds", :number(1412)),
    ("possession", :number(64)),
    ("home.goals", :number(1)),
    ("caption.title", :text("GOAL")),
    ("player", :text("Zoë Lindqvist")),
  ])

  sending_off = frame(edit block, [
    ("seconds", :number(4695)),
    ("away.red_cards", :number(1)),
    ("show_caption", :flag(false)),
  ])

  Console.print(svg.stack([kickoff, goal, sending_off]).xml())
}
