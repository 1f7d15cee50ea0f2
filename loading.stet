// Reads a block in the format that FORMAT.md describes. A faulty tool can write a correct checksum,
// so nothing in the contents is trusted. A list only grows as its entries are read, whatever its
// count says.

import cursor { Cursor }
import leb128
import ./blanks { Blanks }
import ./block { Block }
import ./envelope { Unloadable, is_sealed, unseal }
import ./formula {
  Linear, Positive, Range, Step, Test, accepted_range, any_i32, any_int, fits, only_true,
}
import ./holes { Hole, Kind, Patch, Place }
import ./layout { Declaration, Layout, Preset, Rule }
import ./plans { Plan, Site, are_laid_out }

internal fn load(bytes: [u8]) -> Block fails Unloadable {
  claim if succeeds { is_sealed(bytes) }
  claim if succeeds {
    every plan in result.layout.plans() { plan.has_safe_limits() }
  }

  var input = cursor.new(unseal(bytes))
  read_block(edit input) catch _ { fail :damaged }
}

fn read_block(edit input: Cursor) -> Block {
  claim if succeeds {
    every plan in result.layout.plans() { plan.has_safe_limits() }
  }

  var blanks = Blanks(input.bytes(read_u32(edit input)))
  var declarations = List<Declaration>(), presets = List<Preset>()
  for index in 0..read_u32(edit input) {
    invariant have_taken_blanks(declarations.map(known => known.plan()), blanks)

    declaration = read_declaration(edit input, edit blanks)
    if declarations.last() is some(last) { check(last.place.at < declaration.place.at) }
    if read_bool(edit input) {
      presets.push(read_value(edit input, index, declaration.rule.kind))
    }

    declarations.push(declaration)
  }

  check(input.is_at_end() and not blanks.lacks_a_hole())
  layout = Layout.of(declarations, blanks.edges) else fail Unloadable.damaged
  Block.assemble(blanks.records, layout, presets)
}

fn read_declaration(edit input: Cursor, edit blanks: Blanks) -> Declaration {
  claim never panics
  claim if succeeds { took_blanks(result.plan().sites, old blanks, blanks) }
  claim if succeeds { result.plan().has_safe_limits() }

  name = read_text(edit input)
  kind = Kind.all.get(read_u32(edit input)) else fail Unloadable.damaged
  var accepts = if kind is :number { read_range(edit input) } else { any_int }
  var holes = List<Hole>(), first = Place {}
  for _ in 0..read_u32(edit input) {
    invariant holes.is_empty() or holes[0].place == Place {}
    invariant kind is :number | :text or accepts == any_int
    invariant took_blanks(
      Plan.of(name, kind, accepts, holes, first.at, first.region).sites,
      old blanks,
      blanks,
    )

    at = read_u32(edit input)
    patch = read_patch(edit input, kind, accepts)
    place = blanks.occupy(at, kind, patch)
    if holes.is_empty() { first = place } else { check(first.at < at) }
    if patch is :text(room) { accepts = Range { low: 0, high: min(accepts.high, room) } }
    holes.push(Hole { place: place.minus(first), patch })
  }

  check(not holes.is_empty())
  Declaration { name, place: first, rule: Rule(kind, accepts, holes) }
}

fn read_patch(edit input: Cursor, kind: Kind, accepts: Range) -> Patch {
  claim if succeeds { (result is :text(_)) == (kind is :text) }
  claim if succeeds and kind is :number { result.fits_all(accepts.low, accepts.high) }

  match kind {
    :number => read_formula(edit input, accepts)
    :color => Patch.of([])
    :text => :text(read_u32(edit input))
    :flag => :marker(Frozen.of(Test { range: only_true, is_negated: read_bool(edit input) }))
  }
}

// Binding only compares a number with its limits, so all that's within them has to fit.
fn read_formula(edit input: Cursor, accepts: Range) -> Patch {
  claim if succeeds {
    result.fits_all(accepts.low, accepts.high) and result is not :text(_)
  }

  match read_unsigned(edit input) {
    0 => {
      linear = Linear { factor: read_word(edit input), offset: read_word(edit input) }
      check(linear.is_straight_over(accepts))
      :linear(linear)
    }
    1 => {
      patch = Patch.of(read_steps(edit input, accepts, any_i32))
      check(patch is :computed(_))
      patch
    }
    2 => :marker(Frozen.of(Test {
      steps: read_steps(edit input, accepts, any_int),
      range: read_range(edit input),
      is_negated: read_bool(edit input),
    }))
    else => fail Unloadable.damaged
  }
}

fn read_steps(edit input: Cursor, accepts: Range, target: Range) -> List<Step> {
  claim if succeeds {
    every n in accepts.low..=accepts.high { fits(result, n, target) }
  }

  var steps = List<Step>()
  for _ in 0..read_size(edit input) {
    steps.push(match read_unsigned(edit input) {
      0 => :plus(read_signed(edit input))
      1 => :times(read_signed(edit input))
      2 => :over(read_divisor(edit input))
      3 => :modulo(read_divisor(edit input))
      4 => :clamp(read_range(edit input))
      else => fail Unloadable.damaged
    })
  }

  fitting = accepted_range(steps, target) else fail Unloadable.damaged
  check(fitting.has(accepts.low) and fitting.has(accepts.high))
  steps
}

fn read_value(edit input: Cursor, index: u32, kind: Kind) -> Preset {
  text = if kind is :text { read_text(edit input) } else { "" }
  number = match kind {
    :number => read_signed(edit input)
    :color => Int(read_u32(edit input))
    :text => text.size
    :flag => Int(read_bool(edit input))
  }

  Preset { index, number, text: text.bytes }
}

fn read_range(edit input: Cursor) -> Range {
  (low, high) = (read_signed(edit input), read_signed(edit input))
  check(low <= high)
  Range { low, high }
}

fn read_text(edit input: Cursor) -> Str {
  input.bytes(read_size(edit input)).utf8() else fail Unloadable.damaged
}

fn read_bool(edit input: Cursor) -> Bool {
  number = read_unsigned(edit input)
  check(number <= 1)
  number == 1
}

fn read_divisor(edit input: Cursor) -> Positive {
  Positive.of(read_signed(edit input)) else fail Unloadable.damaged
}

fn read_word(edit input: Cursor) -> u32 {
  u32.wrap(i32.of(read_signed(edit input)) else fail Unloadable.damaged)
}

fn read_u32(edit input: Cursor) -> u32 {
  u32.of(read_unsigned(edit input)) else fail Unloadable.damaged
}

fn read_size(edit input: Cursor) -> Size {
  Size.of(read_unsigned(edit input)) else fail Unloadable.damaged
}

fn read_signed(edit input: Cursor) -> Int { leb128.from_zigzag(read_unsigned(edit input)) }

// A number that's padded is refused, since its block would be saved as other bytes.
fn read_unsigned(edit input: Cursor) -> u64 {
  start = input.remaining()
  number = input.varint()
  check(start - input.remaining() == max(Int(number.bit_width()).ceil_div(7), 1))
  number
}

fn check(is_sound: Bool) {
  if not is_sound { fail Unloadable.damaged }
}

// Whether these holes could be a recording's, and no vacant blank overlaps one.
spec fn have_taken_blanks(plans: [Plan], blanks: Blanks) -> Bool {
  are_laid_out(plans, blanks.records, blanks.edges) and every plan in plans {
    every site in plan.sites { blanks.are_apart_from(site) }
  }
}

// Whether these holes were given blanks that were vacant before, and no longer are.
spec fn took_blanks(sites: [Site], before: Blanks, after: Blanks) -> Bool {
  after.records == before.records
    and after.edges == before.edges
    and (every site in sites {
      site.is_in(after.records)
        and site.is_among(after.edges)
        and after.are_apart_from(site)
        and every other in sites { other == site or other.is_apart_from(site) }
    })
    and every other: Site {
      if before.are_apart_from(other) {
        after.are_apart_from(other) and every site in sites { other.is_apart_from(site) }
      }
    }
}
