// Times clearing in blocks that are too deep to record, but that another tool could write.
import crc
import cursor { put_length_prefixed }
import leb128
import patchblock { Block, decode, load }

// A saved block in the making. Its parameters are the flags "on" and "off", which are true and
// false, and the number "x", which is 5.
type Design {
  records: List<u8> = [],
  open_sections: List<Int> = [],
  holes: Map<Text, List<List<u8>>> = Map(),
}

// The hole is this far into the next record. Its form is what FORMAT.md has after the offset.
fn Design.add_hole(edit self, name: Str, distance: Int, form: [u8]) {
  var hole = List<u8>()
  leb128.put(edit hole, u64(@records.size + distance))
  @holes.get_or_insert(name, []).push(hole + form)
}

fn Design.open(edit self, name: Str, form: [u8] = [0]) {
  @add_hole(name, 0, form)
  @open_sections.push(@records.size)
  @records.put_le32s([9, 0], word => u32(word))
}

fn Design.close(edit self) {
  start = @open_sections.pop() else panic("a section is open")
  @records.store_le32(start + 4, u32(@records.size - start))
}

// Adds a 1 by 1 rectangle at x,0.
fn Design.add_rect(edit self) {
  @add_hole("x", 8, [0, 2, 0])
  @records.put_le32s([1, 32, 0, 0, 1, 1, 0, 0], word => u32(word))
}

fn Design.save(self) -> List<u8> {
  var contents = List<u8>()
  put_length_prefixed(edit contents, @records)
  leb128.put(edit contents, u64(@holes.size))
  for name, holes in @holes {
    put_length_prefixed(edit contents, name)
    if name == "x" { contents.extend([0, 0, 18]) } else { contents.push(3) }  // x is from 0 to 9.
    leb128.put(edit contents, u64(holes.size))
    contents.extend(holes.join([]))
    contents.extend([1, if name == "x" { 10 } else { u8(Int(name == "on")) }])
  }

  var bytes = concat(["PATCHBLK", u32(1).le_bytes(), u64(contents.size).le_bytes(), contents])
  bytes.put_le32(crc.crc32(0, bytes))
  bytes
}

fn refused_names(block: Block) -> List<Text> {
  _ = block.submit() catch unfilled { return unfilled.names }
  []
}

fn check_hidden_holes_in_deep_sections() {
  count = 40_000
  var design = Design {}
  for _ in 0..count { design.open("on") }
  for _ in 0..count {
    design.open("off")
    design.add_rect()
    design.close()
  }

  for _ in 0..count { design.close() }

  var block = load(design.save())
  start = Clock.monotonic()
  if block.clear("x") != count { panic("x is cleared in every section") }
  took = Clock.monotonic() - start
  if took > 500ms { panic("clearing x took {took}") }

  if not decode(block.submit()).is_empty() { panic("the cleared holes are hidden") }
  if block.bind("off", :flag(true)) != count { panic("each hidden section has a marker") }
  if refused_names(block) != ["x"] { panic("only x is missing") }

  if block.bind("x", :number(5)) != count { panic("x is bound in every section") }
  commands = decode(block.submit())
  if commands.size != count
      or not commands.all(c => c is :rect(at, _) and at.x == 5 and at.y == 0) {
    panic("every rectangle is drawn at 5,0")
  }
}

fn main() { check_hidden_holes_in_deep_sections() }
