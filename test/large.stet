// Records blocks that are far wider, and nested far deeper, than the generated tests reach.
import patchblock { Block, decode, flag, load, number, record }

const rows = 100_000
const depth = 1000

fn row() -> Block {
  record((edit r) => r.section(flag("on"), (edit s) => s.image(number("x"), 0, 0, 0, number("id"))))
}

fn check_saving(block: Block) {
  loaded = load(block.save())
  if loaded.submit() != block.submit() { panic("a loaded block submits the same bytes") }
  if loaded.list() != block.list() { panic("a loaded block has the same parameters") }
}

// This takes a fraction of a second, or minutes if each clearing visits the whole block.
fn check_wide_clearing(edit block: Block) {
  start = Clock.monotonic()
  for index in 0..rows { block.bind("{index}.id", :number(index)) }
  for index in 0..rows {
    is_on = index % 2 == 1
    block.bind("{index}.on", :flag(is_on))
    if block.clear("{index}.id") != 1 { panic("a row's id has one hole") }
    if not is_on { _ = block.submit() }
    block.bind("{index}.id", :number(index))
  }

  if Clock.monotonic() - start > 20s { panic("clearing a row doesn't visit the others") }
  if block.clear("x") != rows { panic("x is cleared in every row") }
  if block.unfilled() != ["x"] { panic("only x is missing") }
}

fn check_wide() {
  one = row()
  var block = record((edit r) => {
    for index in 0..rows { r.nest(one, "{index}.", [("x", "x")]) }
  })

  if block.bind("x", :number(7)) != rows { panic("x has a hole in every row") }
  for index in 0..rows { block.bind("{index}.on", :flag(index % 2 == 0)) }
  if block.unfilled().size != rows / 2 { panic("half of the rows are on, and lack an id") }
  for index in 0..rows by 2 { block.bind("{index}.id", :number(index)) }

  commands = decode(block.submit())
  if commands.size != rows / 2 { panic("half of the rows are drawn") }
  for index, command in commands {
    if not (command is :image(area, id) and area.x == 7 and id == index * 2) {
      panic("a row is wrong")
    }
  }

  check_saving(block)
  check_wide_clearing(edit block)
}

fn check_nested() {
  var block = row()
  for _ in 0..depth {
    block = record((edit r) => r.section(flag("on"), (edit s) => s.nest(block)))
  }

  if block.bind("on", :flag(true)) != depth + 1 { panic("each level has a marker") }
  if block.unfilled() != ["x", "id"] { panic("the innermost holes are drawn") }
  block.bind("on", :flag(false))
  if not decode(block.submit()).is_empty() { panic("everything is skipped") }
  block.bind_all([("on", :flag(true)), ("x", :number(1)), ("id", :number(2))])
  if decode(block.submit()) is not [:image(_, 2)] { panic("the innermost image is drawn") }
  check_saving(block)

  block.bind("on", :flag(false))
  block.clear("id")
  if not block.unfilled().is_empty() { panic("the cleared hole is hidden") }
  if block.clear("on") != depth + 1 { panic("each level's marker is cleared") }
  if block.unfilled() != ["on"] { panic("only the outermost marker is drawn") }
}

fn main() {
  check_wide()
  check_nested()
}
