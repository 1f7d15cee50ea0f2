// Different prefixes can make the same full name, as "seat1" + "11.votes" and "seat11" + "1.votes"
// do.

import patchblock { Block, Mistake, Recorder, flag, load, number, record }
import random { Rng }
import ./cards { white }

fn digits_from(name: Str) -> Block { record((edit r) => r.digits(0, 0, 9, white, number(name))) }

fn row() -> Block {
  record((edit r) => {
    for index in 1..=11 { r.nest(digits_from("votes"), "{index}.") }
  })
}

fn board(one: Block, seats: Int, separator: Str = "") -> Block {
  record((edit r) => {
    for seat in 1..=seats { r.nest(one, "seat{seat}{separator}") }
  })
}

test "two seats that would share a count are refused" {
  one = each(row(), load(row().save()))
  expect board(one, 11) fails Mistake.clashing_prefixes("seat111.votes")
}

test "the mistake gives the name, and two ways to mend it" {
  message = "{board(row(), 11).list().size}" catch e { "{e}" }
  expect message
    == "two different prefixes make the name seat111.votes, so add a separator or rename one "
      + "parameter"
}

test "prefixes whose full names all differ are accepted" {
  var separated = board(row(), 11, ".")
  expect separated.list().size == 121
  expect separated.bind("seat1.11.votes", :number(1)) == 1

  var shorter = board(row(), 10)
  expect shorter.list().size == 110
  expect shorter.bind("seat111.votes", :number(1)) == 1
}

fn board_with_rename(new_name: Str) -> Block {
  record((edit r) => {
    for seat in 1..=10 { r.nest(row(), "seat{seat}") }
    r.nest(row(), "seat11", [("1.votes", new_name)])
  })
}

test "a rename keeps two seats apart, or joins them on purpose" {
  expect board_with_rename("other").list().size == 121

  var joined = board_with_rename("seat111.votes")
  expect joined.list().size == 120
  var outer = record((edit r) => r.nest(load(joined.save()), "b."))
  expect joined.bind("seat111.votes", :number(1)) == 2
  expect outer.bind("b.seat111.votes", :number(1)) == 2
}

test "the same prefix, an empty prefix and a direct hole share a parameter" {
  var block = record((edit r) => {
    for _ in 0..2 { r.nest(digits_from("votes"), "a.") }
    r.nest(digits_from("a.votes"))
    r.digits(0, 0, 9, white, number("a.votes"))
  })

  expect block.list().size == 1
  expect block.bind("a.votes", :number(1)) == 4
}

test "neither a section nor a direct hole hides a clash, in any order" {
  order = each("csd", "cds", "scd", "sdc", "dcs", "dsc")
  expect record((edit r) => {
    for part in order.bytes {
      match part {
        'c' => r.nest(digits_from("votes"), "home.away.")
        's' => r.section(flag("on"), (edit s) => s.nest(digits_from("away.votes"), "home."))
        else => r.digits(0, 0, 9, white, number("home.away.votes"))
      }
    }
  }) fails Mistake.clashing_prefixes("home.away.votes")
}

// Random recordings, whose names and prefixes are runs of one letter, so that they often meet.

// One hole's full name, and the prefix that made it. That's empty if no prefix did.
data Naming { name: Text, prefix: Text = "" }

fn random_run(edit rng: Rng, longest: Int) -> Text { "a".repeat(rng.below(longest + 1)) }

// The block may have prefixes of its own inside, which don't count where it's nested.
fn nest_one(edit rng: Rng, edit r: Recorder, edit namings: List<Naming>) fails Mistake {
  inner_prefix = random_run(edit rng, 1)
  stems = Set.of(List.filled_by(3, _ => random_run(edit rng, 3))).keys()
  inner = record((edit s) => {
    for stem in stems { s.nest(digits_from(stem), inner_prefix) }
  })

  prefix = random_run(edit rng, 3)
  var renames = List<(Text, Text)>()
  for stem in stems {
    name = inner_prefix + stem
    if rng.below(4) == 0 {
      new_name = random_run(edit rng, 7)
      renames.push((name, new_name))
      namings.push(Naming { name: new_name })
    } else {
      namings.push(Naming { name: prefix + name, prefix })
    }
  }

  r.nest(inner, prefix, renames.map(((name, new_name)) => (name[..], new_name[..])))
}

fn draw(edit rng: Rng, edit r: Recorder, edit namings: List<Naming>, parts: Int) fails Mistake {
  for _ in 0..parts {
    match rng.below(8) {
      0 => r.offset(0, 0, (edit s) => draw(edit rng, edit s, edit namings, 1))
      1 => r.clip(0, 0, 9, 9, (edit s) => draw(edit rng, edit s, edit namings, 1))
      2 => {
        name = random_run(edit rng, 7)
        namings.push(Naming { name })
        r.section(number(name).is_at_least(0), (edit s) => draw(edit rng, edit s, edit namings, 1))
      }
      3 => {
        name = random_run(edit rng, 7)
        namings.push(Naming { name })
        r.digits(0, 0, 9, white, number(name))
      }
      else => nest_one(edit rng, edit r, edit namings)
    }
  }
}

fn is_shared_by_accident(namings: [Naming], name: Str) -> Bool {
  prefixes = namings.filter(naming => naming.name == name and not naming.prefix.is_empty())
  prefixes.any(naming => naming.prefix != prefixes[0].prefix)
}

test "a recording is refused just if copies would share a parameter by accident" {
  var refused = 0
  for seed in 0..u64(2000) {
    var rng = random.new(seed), namings = List<Naming>()
    var block = record((edit r) => draw(edit rng, edit r, edit namings, 4)) catch mistake {
      expect mistake is :clashing_prefixes(name) and is_shared_by_accident(namings, name)
      refused += 1
      continue
    }

    for name in Set.of(namings.map(naming => naming.name)) {
      expect not is_shared_by_accident(namings, name)
      expect block.bind(name, :number(1)) == namings.count(naming => naming.name == name)
    }
  }

  // This would say little if nearly all of them went the same way.
  expect 500 < refused < 1500
}
