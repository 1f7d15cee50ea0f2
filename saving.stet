// Writes a block in the format that FORMAT.md describes.

import cursor { put_length_prefixed }
import leb128 { put, put_zigzag }
import ./block { Block, Value }
import ./envelope { is_sealed, seal }
import ./formula { Range, Step }
import ./holes { Kind, Patch }

internal fn save(block: Block) -> List<u8> {
  claim is_sealed(result)

  var out = List<u8>()
  put_length_prefixed(edit out, blank_records(block))
  put(edit out, u64(block.layout.size()))
  for index in 0..block.layout.size() { put_parameter(edit out, block, index) }
  seal(out)
}

// A value is only saved with its parameter, so its holes can't disagree with it.
fn blank_records(block: Block) -> List<u8> {
  var records = copy block.records()
  for index in 0..block.layout.size() {
    for hole in block.layout.holes_of(index) { hole.patch().erase(edit records, hole.at()) }
  }

  records
}

fn put_parameter(edit out: List<u8>, block: Block, index: Size) {
  listing = block.listing_at(index)
  rule = block.layout.rule_of(index)
  holes = block.layout.holes_of(index)
  put_length_prefixed(edit out, listing.name)
  put(edit out, u64(Int(rule.kind)))
  if rule.kind is :number { put_range(edit out, rule.accepts) }

  put(edit out, u64(rule.holes.size))
  for hole in holes {
    put(edit out, hole.at())
    put_patch(edit out, rule.kind, hole.patch())
  }

  put_bool(edit out, listing.value() is not none)
  if listing.value() is some(value) { put_value(edit out, value) }
}

fn put_patch(edit out: List<u8>, kind: Kind, patch: Patch) {
  match patch {
    :linear(_) if kind is :color => {}
    :text(room) => put(edit out, room)
    :marker(test) if kind is :flag => put_bool(edit out, test.is_negated)
    :linear(linear) => {
      put(edit out, 0)
      put_zigzag(edit out, i32.wrap(linear.factor))
      put_zigzag(edit out, i32.wrap(linear.offset))
    }
    :computed(computation) => {
      put(edit out, 1)
      put_steps(edit out, computation.steps)
    }
    :marker(test) => {
      put(edit out, 2)
      put_steps(edit out, test.steps)
      put_range(edit out, test.range)
      put_bool(edit out, test.is_negated)
    }
  }
}

fn put_steps(edit out: List<u8>, steps: [Step]) {
  put(edit out, u64(steps.size))
  for step in steps {
    match step {
      :plus(amount) => put_step(edit out, 0, [amount])
      :times(factor) => put_step(edit out, 1, [factor])
      :over(divisor) => put_step(edit out, 2, [divisor])
      :modulo(divisor) => put_step(edit out, 3, [divisor])
      :clamp(range) => put_step(edit out, 4, [range.low, range.high])
    }
  }
}

fn put_step(edit out: List<u8>, code: u64, operands: [Int]) {
  put(edit out, code)
  for operand in operands { put_zigzag(edit out, operand) }
}

fn put_value(edit out: List<u8>, value: Value) {
  match value {
    :number(number) => put_zigzag(edit out, number)
    :color(color) => put(edit out, color.rgba)
    :text(text) => put_length_prefixed(edit out, text)
    :flag(is_set) => put_bool(edit out, is_set)
  }
}

fn put_range(edit out: List<u8>, range: Range) {
  put_zigzag(edit out, range.low)
  put_zigzag(edit out, range.high)
}

fn put_bool(edit out: List<u8>, is_true: Bool) { put(edit out, u64(Int(is_true))) }
