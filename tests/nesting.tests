import patchblock { Block, Mistake, Unfilled, decode, flag, number, record, rgb, text }

const white = rgb(0xffffff)

fn row() -> Block {
  record((edit r) => {
    r.text(0, 0, number("size"), white, text("name", 8))
    r.section(flag("scored"), (edit s) => s.digits(90, 0, number("size"), white, number("goals")))
  })
}

fn named_row(name: Str) -> Block {
  var block = row()
  block.bind("name", :text(name))
  block
}

fn words(block: Block) -> List<Text> {
  decode(block.submit()).filter_map(command => match command {
    :text(pen, words) => "{words}/{pen.size}"
    :digits(pen, value, _) => "{value}/{pen.size}"
    else => none
  })
}

test "two copies share only the parameter that's given one name" {
  var board = record((edit r) => {
    r.nest(row(), "home.", [("size", "size")])
    r.offset(0, 40, (edit below) => below.nest(row(), "away.", [("size", "size")]))
  })

  expect board.unfilled() == ["size", "home.name", "home.scored", "away.name", "away.scored"]
  expect board.bind("size", :number(30)) == 4
  expect board.bind("home.name", :text("ARS")) == 1
  board.bind("away.name", :text("LIV"))
  board.bind("home.scored", :flag(false))
  board.bind("away.scored", :flag(true))
  expect board.submit() fails Unfilled { names: ["away.goals"] }
  board.bind("away.goals", :number(2))
  expect words(board) == ["ARS/30", "LIV/30", "2/30"]
}

test "prefixes add up, and a section hides the blocks in it" {
  middle = record((edit r) => r.section(flag("on"), (edit s) => s.nest(row(), "b.")))
  var top = record((edit r) => r.nest(middle, "a."))
  top.bind("a.on", :flag(false))
  expect words(top).is_empty()
  top.bind("a.on", :flag(true))
  expect top.unfilled() == ["a.b.size", "a.b.name", "a.b.scored"]
}

test "renames apply all at once, so two names can be swapped" {
  var swapped = record((edit r) => r.nest(row(), renames: [("size", "name"), ("name", "size")]))
  expect swapped.bind("name", :number(9)) == 2
  expect swapped.bind("size", :text("ARS")) == 1
}

test "a nested block brings its values, which fill shared holes and can be changed" {
  inner = named_row("ARS")
  var board = record((edit r) => {
    r.text(0, 0, 5, white, text("name", 3))
    r.nest(inner)
    r.nest(inner)
  })

  board.bind("size", :number(9))
  board.bind("scored", :flag(false))
  expect words(board) == ["ARS/5", "ARS/9", "ARS/9"]
  board.bind("name", :text("L"))
  expect words(board) == ["L/5", "L/9", "L/9"]
}

test "values that clash are refused" {
  expect record((edit r) => {
    r.nest(named_row("ARS"))
    r.nest(named_row("LIV"))
  }) fails Mistake.clashing_value("name")

  expect record((edit r) => {
    r.nest(named_row("Arsenal"))
    r.text(0, 0, 5, white, text("name", 3))
  }) fails Mistake.clashing_value("name")
}

test "a rename that's misspelled, repeated or of the wrong kind is refused" {
  expect record((edit r) => r.nest(row(), "", [("nmae", "x")])) fails Mistake.bad_rename("nmae")
  expect record((edit r) => r.nest(row(), "", [
    ("name", "x"),
    ("name", "y"),
  ])) fails Mistake.bad_rename("name")
  expect record((edit r) => r.nest(row(), "", [("name", "size")])) fails Mistake.mixed_kinds("size")
}

test "blocks with the same names keep their own formulas" {
  var board = record((edit r) => {
    for factor in [1, 2, 1] {
      r.nest(record((edit s) => s.image(0, 0, 0, 0, number("id").times(factor))), "{factor}.")
    }
  })

  board.bind_all([("1.id", :number(5)), ("2.id", :number(5))])
  expect decode(board.submit()) is [:image(_, 5), :image(_, 10), :image(_, 5)]
}

// With this many, some have the same tag in the same bucket of the index.
test "names that differ only in their prefix, or only after it, are told apart" {
  var board = record((edit r) => {
    for n in 1000..2000 {
      r.nest(record((edit s) => s.image(0, 0, 0, 0, number("id"))), "{n}.")
      r.image(0, 0, 0, 0, number("id.{n}"))
    }
  })

  for n in 1000..2000 {
    expect board.bind_all([("{n}.id", :number(n)), ("id.{n}", :number(n))]) == 2
    expect not board.has("{n + 1000}.id") and not board.has("id.{n + 1000}")
  }

  ids = decode(board.submit()).map(command => if command is :image(_, id) { Int(id) } else { 0 })
  expect ids == List.filled_by(2000, at => 1000 + at / 2)
}
