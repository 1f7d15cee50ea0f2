// Tries a block that's far wider, and one that's far deeper, than the generated tests reach.
import patchblock { Block, decode, flag, number, record }

const rows = 100_000
const depth = 1000

fn row() -> Block {
  record((edit r) => r.section(flag("on"), (edit s) => s.image(number("x"), 0, 0, 0, number("id"))))
}

fn check_wide() {
  one = row()
  var block = record((edit r) => {
    for index in 0..rows { r.nest(one, "{index}.", [("x", "x")]) }
  })

  if block.bind("x", :number(7)) != rows { panic("x has a hole in every row") }
  for index in 0..rows { block.bind("{index}.on", :flag(index % 2 == 0)) }
  if block.unfilled().size != rows / 2 { panic("half of the rows are on, and lack an id") }
  for index in 0..rows by 2 { block.bind("{index}.id", :number(index)) }

  commands = decode(block.submit())
  if commands.size != rows / 2 { panic("half of the rows are drawn") }
  for index, command in commands {
    if not (command is :image(area, id) and area.x == 7 and id == index * 2) {
      panic("a row is wrong")
    }
  }
}

fn check_deep() {
  var block = row()
  for _ in 0..depth {
    block = record((edit r) => r.section(flag("on"), (edit s) => s.nest(block)))
  }

  if block.bind("on", :flag(true)) != depth + 1 { panic("each level has a marker") }
  if block.unfilled() != ["x", "id"] { panic("the innermost holes are drawn") }
  block.bind("on", :flag(false))
  if not decode(block.submit()).is_empty() { panic("everything is skipped") }
  block.bind_all([("on", :flag(true)), ("x", :number(1)), ("id", :number(2))])
  if decode(block.submit()) is not [:image(_, 2)] { panic("the innermost image is drawn") }
}

fn main() {
  check_wide()
  check_deep()
}
