// Different prefixes can make the same full name, as "seat1" + "11.votes" and "seat11" + "1.votes"
// do.

import patchblock { Block, Mistake, flag, load, number, record }
import ./cards { white }

fn digits_from(name: Str) -> Block { record((edit r) => r.digits(0, 0, 9, white, number(name))) }

fn row() -> Block {
  record((edit r) => {
    for index in 1..=11 { r.nest(digits_from("votes"), "{index}.") }
  })
}

fn board(one: Block, seats: Int, separator: Str = "") -> Block {
  record((edit r) => {
    for seat in 1..=seats { r.nest(one, "seat{seat}{separator}") }
  })
}

test "two seats that would share a count are refused" {
  one = each(row(), load(row().save()))
  expect board(one, 11) fails Mistake.clashing_prefixes("seat111.votes")
}

test "the mistake gives the name, and two ways to mend it" {
  message = "{board(row(), 11).list().size}" catch e { "{e}" }
  expect message
    == "two different prefixes make the name seat111.votes, so add a separator or rename one "
      + "parameter"
}

test "prefixes whose full names all differ are accepted" {
  var separated = board(row(), 11, ".")
  expect separated.list().size == 121
  expect separated.bind("seat1.11.votes", :number(1)) == 1

  var shorter = board(row(), 10)
  expect shorter.list().size == 110
  expect shorter.bind("seat111.votes", :number(1)) == 1
}

fn board_with_rename(new_name: Str) -> Block {
  record((edit r) => {
    for seat in 1..=10 { r.nest(row(), "seat{seat}") }
    r.nest(row(), "seat11", [("1.votes", new_name)])
  })
}

test "a rename keeps two seats apart, or joins them on purpose" {
  expect board_with_rename("other").list().size == 121

  var joined = board_with_rename("seat111.votes")
  expect joined.list().size == 120
  var outer = record((edit r) => r.nest(load(joined.save()), "b."))
  expect joined.bind("seat111.votes", :number(1)) == 2
  expect outer.bind("b.seat111.votes", :number(1)) == 2
}

test "the same prefix, an empty prefix and a direct hole share a parameter" {
  var block = record((edit r) => {
    for _ in 0..2 { r.nest(digits_from("votes"), "a.") }
    r.nest(digits_from("a.votes"))
    r.digits(0, 0, 9, white, number("a.votes"))
  })

  expect block.list().size == 1
  expect block.bind("a.votes", :number(1)) == 4
}

test "neither a section nor a direct hole hides a clash, in any order" {
  order = each("csd", "cds", "scd", "sdc", "dcs", "dsc")
  expect record((edit r) => {
    for part in order.bytes {
      match part {
        'c' => r.nest(digits_from("votes"), "home.away.")
        's' => r.section(flag("on"), (edit s) => s.nest(digits_from("away.votes"), "home."))
        else => r.digits(0, 0, 9, white, number("home.away.votes"))
      }
    }
  }) fails Mistake.clashing_prefixes("home.away.votes")
}
