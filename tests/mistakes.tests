// Catches mistakes as a user's program would. `expect … fails` isn't enough here, since it compiles
// where a `catch` doesn't.

import patchblock { Mistake, Recorder, flag, record }

test "a user can catch a recording's mistake, and say what it was" {
  message = "{record((edit r) => r.image(0, 0, 0, 0, 1 << 31)).unfilled()}" catch e { "{e}" }
  expect message == "2147483648 doesn't fit in a command's 32 bits"
}

// Every call that takes a closure.
type Call = record | offset | clip | section

// A failure of the user's own.
type NoPicture {}

fn draw_picture(edit r: Recorder, id: Int?) fails Mistake | NoPicture {
  r.image(0, 0, 0, 0, id else fail NoPicture {})
}

fn outcome(edit r: Recorder, call: Call, id: Int?) -> Text {
  {
    match call {
      :record => r.nest(record((edit s) => draw_picture(edit s, id)))
      :offset => r.offset(0, 0, (edit s) => draw_picture(edit s, id))
      :clip => r.clip(0, 0, 9, 9, (edit s) => draw_picture(edit s, id))
      :section => r.section(flag("on"), (edit s) => draw_picture(edit s, id))
    }

    "drawn"
  } catch e {
    match e {
      Mistake(mistake) => "{mistake}"
      NoPicture(_) => "no picture"
    }
  }
}

test "each call hands on its closure's mistake, or the user's own failure, and adds nothing" {
  call = each(Call.all)
  block = record((edit r) => {
    expect outcome(edit r, call, 1 << 31) == "2147483648 doesn't fit in a command's 32 bits"
    expect outcome(edit r, call, none) == "no picture"
  })

  expect block.submit().is_empty()
  _ = record((edit r) => { expect outcome(edit r, call, 7) == "drawn" })
}
