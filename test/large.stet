// Tries a block that's far wider, and one that's far deeper, than the generated tests reach.
import crc
import cursor { put_length_prefixed }
import leb128
import patchblock { Block, decode, flag, load, number, record }

const rows = 100_000
const depth = 1000
const saved_depth = 300_000

fn row() -> Block {
  record((edit r) => r.section(flag("on"), (edit s) => s.image(number("x"), 0, 0, 0, number("id"))))
}

fn check_saving(block: Block) {
  loaded = load(block.save())
  if loaded.submit() != block.submit() { panic("a loaded block submits the same bytes") }
  if loaded.list() != block.list() { panic("a loaded block has the same parameters") }
}

// This takes a fraction of a second, or minutes if each clearing visits the whole block.
fn check_wide_clearing(edit block: Block) {
  start = Clock.monotonic()
  for index in 0..rows { block.bind("{index}.id", :number(index)) }
  for index in 0..rows {
    is_on = index % 2 == 1
    block.bind("{index}.on", :flag(is_on))
    if block.clear("{index}.id") != 1 { panic("a row's id has one hole") }
    if not is_on { _ = block.submit() }
    block.bind("{index}.id", :number(index))
  }

  if Clock.monotonic() - start > 20s { panic("clearing a row doesn't visit the others") }
  if block.clear("x") != rows { panic("x is cleared in every row") }
  if block.unfilled() != ["x"] { panic("only x is missing") }
}

fn check_wide() {
  one = row()
  var block = record((edit r) => {
    for index in 0..rows { r.nest(one, "{index}.", [("x", "x")]) }
  })

  if block.bind("x", :number(7)) != rows { panic("x has a hole in every row") }
  for index in 0..rows { block.bind("{index}.on", :flag(index % 2 == 0)) }
  if block.unfilled().size != rows / 2 { panic("half of the rows are on, and lack an id") }
  for index in 0..rows by 2 { block.bind("{index}.id", :number(index)) }

  commands = decode(block.submit())
  if commands.size != rows / 2 { panic("half of the rows are drawn") }
  for index, command in commands {
    if not (command is :image(area, id) and area.x == 7 and id == index * 2) {
      panic("a row is wrong")
    }
  }

  check_saving(block)
  check_wide_clearing(edit block)
}

fn check_deep() {
  var block = row()
  for _ in 0..depth {
    block = record((edit r) => r.section(flag("on"), (edit s) => s.nest(block)))
  }

  if block.bind("on", :flag(true)) != depth + 1 { panic("each level has a marker") }
  if block.unfilled() != ["x", "id"] { panic("the innermost holes are drawn") }
  block.bind("on", :flag(false))
  if not decode(block.submit()).is_empty() { panic("everything is skipped") }
  block.bind_all([("on", :flag(true)), ("x", :number(1)), ("id", :number(2))])
  if decode(block.submit()) is not [:image(_, 2)] { panic("the innermost image is drawn") }
  check_saving(block)

  block.bind("on", :flag(false))
  block.clear("id")
  if not block.unfilled().is_empty() { panic("the cleared hole is hidden") }
  if block.clear("on") != depth + 1 { panic("each level's marker is cleared") }
  if block.unfilled() != ["on"] { panic("only the outermost marker is drawn") }
}

// Sections inside one another, each on a flag that's true. Recording so many would take too long,
// but another tool could write them.
fn saved_sections() -> List<u8> {
  var contents = List<u8>()
  leb128.put(edit contents, 8 * saved_depth)
  for level in 0..saved_depth {
    contents.put_le32s([9, 8 * (saved_depth - level)], word => u32(word))
  }

  leb128.put(edit contents, saved_depth)
  for level in 0..saved_depth {
    put_length_prefixed(edit contents, "on{level}")
    for item in [3, 1, 8 * level, 0, 1, 1] { leb128.put(edit contents, u64(item)) }
  }

  var bytes = concat(["PATCHBLK", u32(1).le_bytes(), u64(contents.size).le_bytes(), contents])
  bytes.put_le32(crc.crc32(0, bytes))
  bytes
}

// This takes a fraction of a second, or minutes if the time grows with the square of the depth.
fn check_deep_loading() {
  saved = saved_sections()
  start = Clock.monotonic()
  loaded = load(saved)
  if Clock.monotonic() - start > 20s { panic("deep sections don't hang loading") }
  if not decode(loaded.submit()).is_empty() { panic("the sections have no commands") }
  if loaded.save() != saved { panic("a loaded block is saved as the same bytes") }
}

// So does this, whether it starts with the outermost section or the innermost.
fn check_deep_clearing() {
  loaded = load(saved_sections())
  var inward = copy loaded, outward = copy loaded
  start = Clock.monotonic()
  for level in 0..saved_depth {
    inward.clear("on{level}")
    outward.clear("on{saved_depth - 1 - level}")
  }

  if Clock.monotonic() - start > 20s { panic("deep sections don't hang clearing") }
  if inward.unfilled() != ["on0"] or outward.unfilled() != ["on0"] {
    panic("only the outermost marker is drawn")
  }
}

fn main() {
  check_wide()
  check_deep()
  check_deep_loading()
  check_deep_clearing()
}
