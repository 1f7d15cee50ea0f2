// Checks that a saved block's records are ones that a recorder could have written, and finds the
// places in them that a hole could have.

must not panic

import ./envelope { Unloadable }
import ./holes { Kind, Patch, Place }
import ./sections { Edge }
import ./wire {
  Opcode, Reader, alignment, header_size, max_block_size, pop_header, size_at, text_start,
  word_size,
}

// A text has the bytes that follow its length, which are its room and any padding.
type Purpose = number | color | text(Size) | marker

// A field that's zero, an empty text, or a section's marker.
data Blank { region: u32, purpose: Purpose }

// `vacant` has the blanks that no hole has taken, by their offsets.
internal type Blanks {
  internal readonly records: [u8],
  internal readonly edges: List<Edge> = [],
  vacant: Map<u32, Blank> = Map(),
} where records.size <= max_block_size

// What a record is inside of. A section has the offset at which it ends.
type Enclosure = push | section(Int)

internal fn Blanks.new(records: [u8]) -> Blanks fails Unloadable {
  if records.size > max_block_size { fail :damaged }
  var blanks = Blanks { records }, around = List<Enclosure>(), at = 0
  while at < records.size or not around.is_empty() {
    // A section that ends inside a record, a push or another section is never closed, so the
    // records run out.
    if around.last() == :section(at) {
      _ = around.pop()
      blanks.edges.push(:end)
      continue
    }

    header = records.le64(at) else fail :damaged
    size = size_at(records, at, header_size) else fail :damaged
    opcode = u32.wrap(header)
    if opcode == Opcode.enter.code() { fail :damaged }
    if opcode == Opcode.skip.code() {
      blanks.add(at, :marker)
      blanks.edges.push(:start)
      around.push(:section(at + size))
      at += header_size
    } else if header == pop_header {
      if around.pop() != :push { fail :damaged }
      at += size
    } else {
      blanks.add_command(at, size)
      if opcode == Opcode.push_offset.code() or opcode == Opcode.push_clip.code() {
        around.push(:push)
      }

      at += size
    }
  }

  blanks
}

fn Blanks.add_command(edit self, start: Size, size: Size) fails Unloadable {
  require start + size <= @records.size

  record = @records[start..start + size]
  var reader = Reader(record)
  command = (reader.next() catch _ { none }) else fail :damaged

  // Each field is a number, a color, or something else.
  fields = match command {
    :rect(_, _) => "nnnnc"
    :image(_, _) => "nnnnn"
    :text(_, _) => "nnnc--"
    :digits(_, _, _) => "nnnc-n-"
    :push_offset(_, _) => "nn"
    :push_clip(_) => "nnnn"
    :pop => ""
  }

  for index, field in fields.bytes {
    offset = header_size + index * word_size
    if field != '-' and record.le32(offset) == 0 {
      @add(start + offset, if field == 'c' { :color } else { :number })
    }
  }

  text_size = if command is :text(_, text) { text.size } else { 0 }
  rest = record.slice(header_size + fields.size * word_size + text_size, size) else fail :damaged
  if rest.any(byte => byte != 0) { fail :damaged }
  if command is :text(_, "") {
    @add(start + text_start - word_size, :text(rest.size))
  } else if rest.size >= alignment {
    fail :damaged
  }
}

fn Blanks.add(edit self, at: Size, purpose: Purpose) {
  @vacant[u32(at)] = Blank { region: u32(@edges.size), purpose }
}

// Gives a hole the blank at this offset, so that no other can have it.
internal fn Blanks.occupy(edit self, at: u32, kind: Kind, patch: Patch) -> Place fails Unloadable {
  blank = @vacant.get(at) else fail :damaged
  is_suited = match patch {
    :linear(_) | :computed(_) => blank.purpose == if kind is :color { :color } else { :number }
    :text(room) => blank.purpose == :text(Int(room).round_up(alignment))
    :marker(_) => blank.purpose is :marker
  }

  if not is_suited { fail :damaged }
  @vacant.swap_remove(at)
  Place { at, region: blank.region }
}

// A zero or an empty text can be a fixed one, but only a hole has a marker or spare room.
internal fn Blanks.lacks_a_hole(self) -> Bool {
  @vacant.any((_, blank) => match blank.purpose {
    :number | :color => false
    :text(space) => space > 0
    :marker => true
  })
}
