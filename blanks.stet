// Checks that a saved block's records are ones that a recorder could have written, and finds the
// places in them that a hole could have.

import ./envelope { Unloadable }
import ./holes { Kind, Patch, Place }
import ./plans { Site }
import ./sections { Edge }
import ./wire {
  Opcode, Reader, alignment, header_size, is_marker_at, max_block_size, pop_header, size_at,
  text_start, word_size,
}

// A text has the bytes that follow its length, which are its room and any padding.
type Purpose = number | color | text(Size) | marker

// A field that's zero, an empty text, or a section's marker.
data Blank { region: u32, purpose: Purpose }

// `vacant` has the blanks that no hole has taken, by their offsets.
internal type Blanks {
  internal readonly records: [u8],
  internal readonly edges: List<Edge> = [],
  vacant: Map<u32, Blank> = Map(),
} where records.size <= max_block_size
  // The blanks are inside the records, and no two overlap.
  claim every at, blank in @vacant { blank.is_in(at, @records, @edges) }
  claim every at, blank in @vacant {
    every other_at, other in @vacant {
      at >= other_at or blank.is_before(at, other_at, other.region)
    }
  }

// What a record is inside of. A section has the offset at which it ends.
type Enclosure = push | section(Int)

internal fn Blanks.new(records: [u8]) -> Blanks fails Unloadable {
  claim never panics
  claim terminates

  if records.size > max_block_size { fail :damaged }
  var blanks = Blanks { records }, around = List<Enclosure>(), at = 0
  while at < records.size or not around.is_empty() {
    invariant 0 <= at <= records.size and blanks.records == records and blanks.are_before(at)
    invariant blanks.edges.size + around.size <= at
    decreases records.size - at + around.size

    // A section that ends inside a record, a push or another section is never closed, so the
    // records run out.
    if around.last() == :section(at) {
      _ = around.pop()
      blanks.edges.push(:end)
      continue
    }

    header = records.le64(at) else fail :damaged
    size = size_at(records, at, header_size) else fail :damaged
    opcode = u32.wrap(header)
    if opcode == Opcode.enter.code() { fail :damaged }
    if opcode == Opcode.skip.code() {
      blanks.add(at, :marker)
      around.push(:section(at + size))
      at += header_size
    } else if header == pop_header {
      if around.pop() != :push { fail :damaged }
      at += size
    } else {
      blanks.add_command(at, size)
      if opcode == Opcode.push_offset.code() or opcode == Opcode.push_clip.code() {
        around.push(:push)
      }

      at += size
    }
  }

  blanks
}

fn Blanks.add_command(edit self, start: Size, size: Size) fails Unloadable {
  require start + size <= @records.size
  proved require @edges.size <= start and @are_before(start)
  proved require size >= header_size and not is_marker_at(@records, start)
  claim @records == old @records and @edges == old @edges
  claim if succeeds { @are_before(start + size) }

  record = @records[start..start + size]
  var reader = Reader(record)
  command = (reader.next() catch _ { none }) else fail :damaged

  // Each field is a number, a color, or something else.
  fields = match command {
    :rect(_, _) => "nnnnc"
    :image(_, _) => "nnnnn"
    :text(_, _) => "nnnc--"
    :digits(_, _, _) => "nnnc-n-"
    :push_offset(_, _) => "nn"
    :push_clip(_) => "nnnn"
    :pop => ""
  }

  for index, field in fields.bytes {
    offset = header_size + index * word_size
    if field != '-' and record.le32(offset) == 0 {
      @add(start + offset, if field == 'c' { :color } else { :number })
    }
  }

  text_size = if command is :text(_, text) { text.size } else { 0 }
  rest = record.slice(header_size + fields.size * word_size + text_size, size) else fail :damaged
  if rest.any(byte => byte != 0) { fail :damaged }
  if command is :text(_, "") {
    @add(start + text_start - word_size, :text(rest.size))
  } else if rest.size >= alignment {
    fail :damaged
  }
}

fn Blanks.add(edit self, at: Size, purpose: Purpose) {
  proved require @edges.size <= at and @are_before(at) and purpose.is_in(at, @records)
  claim @records == old @records and @are_before(at + purpose.size())
  claim @edges == if purpose is :marker { old @edges + [Edge.start] } else { old @edges }

  @vacant[u32(at)] = Blank { region: u32(@edges.size), purpose }
  if purpose is :marker { @edges.push(:start) }
}

// Gives a hole the blank at this offset, so that no other can have it.
internal fn Blanks.occupy(edit self, at: u32, kind: Kind, patch: Patch) -> Place fails Unloadable {
  claim never panics
  claim @records == old @records and @edges == old @edges

  // The hole is inside the records, and apart from all that were given blanks before it.
  claim if succeeds {
    site = Site { at, region: result.region, patch }
    result.at == at
      and site.is_in(@records)
      and site.is_among(@edges)
      and @are_apart_from(site)
      and every other: Site {
        if (old self).are_apart_from(other) { @are_apart_from(other) and other.is_apart_from(site) }
      }
  }

  blank = @vacant.get(at) else fail :damaged
  is_suited = match patch {
    :linear(_) | :computed(_) => blank.purpose == if kind is :color { :color } else { :number }
    :text(room) => blank.purpose == :text(Int(room).round_up(alignment))
    :marker(_) => blank.purpose is :marker
  }

  if not is_suited { fail :damaged }
  @vacant.swap_remove(at)
  Place { at, region: blank.region }
}

// A zero or an empty text can be a fixed one, but only a hole has a marker or spare room.
internal fn Blanks.lacks_a_hole(self) -> Bool {
  @vacant.any((_, blank) => match blank.purpose {
    :number | :color => false
    :text(space) => space > 0
    :marker => true
  })
}

// The claims above are written in terms of these definitions.

spec fn Purpose.size(self) -> Int {
  if self is :text(space) { word_size + space } else { word_size }
}

spec fn Purpose.is_in(self, start: Int, records: [u8]) -> Bool {
  0 <= start <= records.size - @size()
    and (self is not :text(_) or every at in start..start + @size() { records[at] == 0 })
}

spec fn Blank.is_in(self, start: Int, records: [u8], edges: [Edge]) -> Bool {
  @purpose.is_in(start, records)
    and @is_before(start, records.size, edges.size)
    and (@purpose is not :marker or edges[@region] is :start)
}

spec fn Blank.is_before(self, start: Int, at: Int, region: Int) -> Bool {
  start + @purpose.size() <= at and @region + Int(@purpose is :marker) <= region
}

spec fn Blanks.are_before(self, end: Int) -> Bool {
  every at, blank in @vacant { blank.is_before(at, end, @edges.size) }
}

internal spec fn Blanks.are_apart_from(self, site: Site) -> Bool {
  every at, blank in @vacant {
    blank.is_before(at, site.at, site.region) or site.is_before(at, blank.region)
  }
}
