// Catches mistakes as a user's program would. `expect … fails` isn't enough here, since it compiles
// where a `catch` doesn't.

import patchblock { Block, Mistake, Recorder, color, flag, number, record }
import ./cards { drawn, white }

test "a user can catch a recording's mistake, and say what it was" {
  message = "{record((edit r) => r.image(0, 0, 0, 0, 1 << 31)).unfilled()}" catch e { "{e}" }
  expect message == "2147483648 doesn't fit in a command's 32 bits"
}

// Every call that takes a closure.
type Call = record | offset | clip | section

// A failure of the user's own.
type NoPicture {}

fn draw_picture(edit r: Recorder, id: Int?) fails Mistake | NoPicture {
  r.image(0, 0, 0, 0, id else fail NoPicture {})
}

fn outcome(edit r: Recorder, call: Call, id: Int?) -> Text {
  {
    match call {
      :record => r.nest(record((edit s) => draw_picture(edit s, id)))
      :offset => r.offset(0, 0, (edit s) => draw_picture(edit s, id))
      :clip => r.clip(0, 0, 9, 9, (edit s) => draw_picture(edit s, id))
      :section => r.section(flag("on"), (edit s) => draw_picture(edit s, id))
    }

    "drawn"
  } catch e {
    match e {
      Mistake(mistake) => "{mistake}"
      NoPicture(_) => "no picture"
    }
  }
}

test "each call hands on its closure's mistake, or the user's own failure, and adds nothing" {
  call = each(Call.all)
  block = record((edit r) => {
    expect outcome(edit r, call, 1 << 31) == "2147483648 doesn't fit in a command's 32 bits"
    expect outcome(edit r, call, none) == "no picture"
  })

  expect block.submit().is_empty()
  _ = record((edit r) => { expect outcome(edit r, call, 7) == "drawn" })
}

fn mistake_in(draw: fn(edit Recorder) fails Mistake) -> Text {
  _ = record(draw) catch mistake { return "{mistake}" }
  "accepted"
}

test "every remainder of a modulo has to fit, even one that the steps before it rule out" {
  small = number("x").clamp(0, 5)
  var block = record((edit r) => r.digits(0, 0, 9, white, small.modulo(2_147_483_648)))
  block.bind("x", :number(9))
  expect drawn(block) == ["digits 0,0 9px #ffffffff left 5"]
  expect mistake_in((edit r) => r.digits(0, 0, 9, white, small.modulo(2_147_483_649)))
    == "the formulas that use x would overflow"
}

fn cell(votes: Int) -> Block {
  var block = record((edit r) => r.digits(0, 0, 9, white, number("votes")))
  block.bind("votes", :number(votes))
  block
}

test "a mistake's message names the parameter" {
  expect mistake_in((edit r) => r.rect(number("a"), 0, 0, 0, color("a")))
    == "a is used for two kinds of value"

  cells = [cell(1), cell(2)]
  expect mistake_in((edit r) => r.nest(cells[0], "", [("vote", "count")]))
    == "vote isn't in the nested block, or is renamed twice"
  expect mistake_in((edit r) => {
    for one in cells { r.nest(one) }
  }) == "a nested block's value for votes doesn't suit its other holes"
}

test "a block that can't be submitted says which values it lacks" {
  block = record((edit r) => r.rect(number("x"), 0, 0, 0, color("kit")))
  message = "{block.submit().size}" catch unfilled { "{unfilled}" }
  expect message == "no value has been bound for x, kit"
}
