// Compares the package with a plain block, which keeps a list of items and a Map of parameters, and
// writes its bytes afresh each time. Unlike tests/model.tests, this compares every byte, mistake
// and refusal, with long and clashing names, large numbers, batches and nested values.

import random { Rng }
import ./formula { Step, accepted_range, any_i32, any_int, evaluate }

type Setting = number(Int) | color(u32) | text(Text) | flag(Bool)
type Shape = image(List<Step>) | rect | label(Size) | flagged(Bool) | ranged(List<Step>, Int) | end

// Each item but an `end` has one hole. The last three shapes start and end sections.
data Item { name: Text, shape: Shape }
data Parameter { kind: Kind, accepts: Range, value: Setting? = none }
data Plain { items: List<Item> = [], parameters: Map<Text, Parameter> = Map() }
data Draft { items: List<Item> = [], mentions: List<(Text, Parameter)> = [] }

fn Setting.value(self) -> Value {
  match self {
    :number(n) => :number(n)
    :color(rgba) => :color(Color { rgba })
    :text(words) => :text(words)
    :flag(is_set) => :flag(is_set)
  }
}

fn Setting.measure(self) -> (Kind, Int) {
  match self {
    :number(n) => (:number, n)
    :color(rgba) => (:color, rgba)
    :text(words) => (:text, words.size)
    :flag(is_set) => (:flag, Int(is_set))
  }
}

fn Draft.finish(self) -> Plain fails Mistake {
  var plain = Plain { items: @items }
  for (name, mention) in @mentions {
    edit known = plain.parameters.get_or_insert(name, Parameter { ..mention, value: none })
    if known.kind != mention.kind { fail :mixed_kinds(name) }
    known.accepts = known.accepts.overlap(mention.accepts) else fail :overflowing(name)
  }

  for (name, mention) in @mentions {
    value = mention.value else continue
    edit known = plain.parameters[name]
    is_free = known.value is none or known.value == value
    if not (is_free and known.accepts.has(value.measure().1)) { fail :clashing_value(name) }
    known.value = value
  }

  plain
}

fn Plain.bind_all(edit self, settings: [(Text, Setting)]) -> Int fails Refusal {
  for (name, setting) in settings {
    known = @parameters.get(name) else fail :unknown(name)
    (kind, number) = setting.measure()
    if kind != known.kind { fail :wrong_kind(name, known.kind) }
    if known.accepts.has(number) { continue }
    if kind is :text { fail :too_long(name, known.accepts.high) }
    fail :out_of_range(name, known.accepts)
  }

  var rewritten = 0
  for (name, setting) in settings {
    if @parameters[name].value == setting { continue }
    @parameters[name].value = setting
    rewritten += @items.count(item => item.name == name and item.shape is not :end)
  }

  rewritten
}

// Returns the bytes, and the names that are missing from what would be drawn.
fn Plain.write(self) -> (List<u8>, List<Text>) {
  var bytes = List<u8>(), missing = Set<Text>(), open = List<(Int, Bool)>()
  for item in @items {
    if item.shape is :end {
      (start, _) = open.pop() else panic("sections are balanced")
      bytes.store_le32(start + 4, u32(bytes.size - start))
      continue
    }

    value = @parameters[item.name].value
    if value is none and open.all(((_, is_on)) => is_on) { missing.add(item.name) }
    number = value.map(setting => setting.measure().1)
    words: List<Int> = match item.shape {
      :image(steps) => [2, 32, 1, 2, 3, 4, number.map(n => evaluate(steps, n)) else 0, 0]
      :rect => [1, 32, 1, 2, 3, 4, number else 0, 0]
      :label(room) => [3, 32 + room.round_up(8), 1, 2, 3, 4, 0, number else 0]
      :flagged(wanted) => [if number == Int(wanted) { 8 } else { 9 }, 0]
      :ranged(steps, low) => [
        if number is some(n) and evaluate(steps, n) >= low { 8 } else { 9 },
        0,
      ]
      :end => panic("this was handled")
    }

    start = bytes.size
    if words[0] >= 8 { open.push((start, words[0] == 8)) }
    bytes.put_le32s(words, word => u32.wrap(word))
    if value is some(:text(text)) { bytes.extend(text) }
    bytes.grow_to(start + words[1], 0)
  }

  (bytes, @parameters.keys().filter(name => missing.has(name)))
}

// The same random steps, through both.

data Twins { block: Block, plain: Plain }

// Different pairs of these make the same name, and some make one of over 32 bytes.
const stems: List<Text> = [
  "", "a", "a.", "a.a", "seat.", "seat.a.", "candidate.of.é", "0123456789ab.",
]

fn random_stem(edit rng: Rng) -> Text { stems[rng.below(stems.size)] }

// A name usually ends in its kind, so that kinds are only sometimes mixed.
fn random_name(edit rng: Rng, kind: Kind) -> Text {
  random_stem(edit rng) + if rng.below(12) == 0 { "" } else { kind.name.first_bytes(2) }
}

// Numbers of every width are equally likely, apart from small ones, which are likelier.
fn random_number(edit rng: Rng) -> Int {
  if rng.below(40) == 0 { return [Int.min_value(), Int.max_value()][rng.below(2)] }
  limit = 1 << rng.below([4, 12, 34, 62][rng.below(4)])
  rng.below(2 * limit + 1) - limit
}

fn random_steps(edit rng: Rng) -> List<Step> {
  List.filled_by(rng.below(4), _ => {
    (a, b) = (random_number(edit rng) / 2, random_number(edit rng) / 2)
    match rng.below(5) {
      0 => Step.plus(a)
      1 => :times(a % 1000)
      2 => :over(a.abs() + 1)
      3 => :modulo(a.abs() % 1000 + 1)
      else => :clamp(Range { low: min(a, b), high: max(a, b) })
    }
  })
}

fn formula_of(name: Str, steps: [Step]) -> Formula {
  var built = number(name)
  for step in steps {
    built = match step {
      :plus(k) => built.plus(k)
      :times(k) => built.times(k)
      :over(k) => built.over(k)
      :modulo(k) => built.modulo(k)
      :clamp(range) => built.clamp(range.low, range.high)
    }
  }

  built
}

fn Draft.add(edit self, name: Str, shape: Shape, kind: Kind, accepts: Range) {
  @items.push(Item { name, shape })
  @mentions.push((name, Parameter { kind, accepts }))
}

fn draw(edit rng: Rng, edit r: Recorder, edit draft: Draft, earlier: [Twins], depth: Int)
    fails Mistake {
  ink = Color { rgba: 4 }
  for _ in 0..1 + rng.below(3) {
    choice = rng.below(if depth > 0 { 8 } else { 3 })
    kind = [Kind.number, :color, :text, :flag, :number].get(choice) else :number
    name = random_name(edit rng, kind)
    steps = random_steps(edit rng)
    match choice {
      0 => {
        draft.add(name, :image(steps), kind, accepted_range(steps, any_i32) else continue)
        r.image(1, 2, 3, 4, formula_of(name, steps))
      }
      1 => {
        draft.add(name, :rect, kind, any_int)
        r.rect(1, 2, 3, 4, color(name))
      }
      2 => {
        room = [0, 5, 8, 20, 32, 32, 70][rng.below(7)]
        draft.add(name, :label(room), kind, Range { low: 0, high: room })
        r.text(1, 2, 3, ink, text(name, room))
      }
      3 | 4 => {
        condition = if kind is :number {
          draft.add(name, :ranged(steps, 1), kind, accepted_range(steps, any_int) else continue)
          formula_of(name, steps).is_at_least(1)
        } else {
          wanted = rng.below(3) > 0
          draft.add(name, :flagged(wanted), kind, any_int)
          if wanted { flag(name) } else { flag(name).negated() }
        }

        r.section(condition, (edit s) => draw(edit rng, edit s, edit draft, earlier, depth - 1))
        draft.items.push(Item { name: "", shape: :end })
      }
      else => if rng.choice(earlier) is some(inner) { nest(edit rng, edit r, edit draft, inner) }
    }
  }
}

fn nest(edit rng: Rng, edit r: Recorder, edit draft: Draft, inner: Twins) fails Mistake {
  prefix = random_stem(edit rng)
  var renames = Map<Text, Text>()
  for name, known in inner.plain.parameters {
    if rng.below(6) == 0 { renames[name] = random_name(edit rng, known.kind) }
    draft.mentions.push((renames.get(name) else prefix + name, known))
  }

  for item in inner.plain.items {
    draft.items.push(Item { ..item, name: renames.get(item.name) else prefix + item.name })
  }

  pairs = renames.entry_list()
  r.nest(inner.block, prefix, pairs.map(pair => (pair.key[..], pair.value[..])))
}

fn random_block(edit rng: Rng, edit draft: Draft, earlier: [Twins]) -> Block fails Mistake {
  record((edit r) => draw(edit rng, edit r, edit draft, earlier, 2))
}

fn random_setting(edit rng: Rng, plain: Plain) -> (Text, Setting) {
  if plain.parameters.is_empty() or rng.below(30) == 0 {
    return (random_name(edit rng, :flag), :flag(true))
  }

  at = rng.below(plain.parameters.size)
  known = plain.parameters.value_at(at)
  if known.value is some(same) and rng.below(5) == 0 { return (plain.parameters.key_at(at), same) }
  edges = [known.accepts.low, known.accepts.high, known.accepts.high.saturating_add(1)]
  setting: Setting = match if rng.below(30) == 0 { Kind.all[rng.below(4)] } else { known.kind } {
    :number => :number(edges.get(rng.below(12)) else random_number(edit rng))
    :color => :color(u32.wrap(random_number(edit rng)))
    :flag => :flag(rng.below(3) > 0)
    :text => {
      // Texts of one length differ in just one place, which can be anywhere.
      size = if rng.below(2) == 0 { rng.below(34) } else { known.accepts.high.clamp(0, 80) }
      before = rng.below(size + 1)
      :text(("x".repeat(before) + "é" + "x".repeat(size)).first_bytes(size))
    }
  }

  (plain.parameters.key_at(at), setting)
}

fn Twins.bind_some(edit self, edit rng: Rng) {
  count = [1, 1, 1, 0, 3, 20][rng.below(6)]
  settings = List.filled_by(count, _ => random_setting(edit rng, @plain))
  expected = "{@plain.bind_all(settings)}" catch refusal { "{refusal}" }
  found = {
    rewritten = match settings {
      [(name, setting)] if rng.below(2) == 0 => @block.bind(name, setting.value())
      [(name, setting)] => @block.bind_slot(@block.slot(name), setting.value())
      else => @block.bind_all(settings.map(((name, setting)) => (name[..], setting.value())))
    }

    "{rewritten}"
  } catch refusal {
    "{refusal}"
  }

  expect found == expected
}

fn Twins.expect_agreement(self) {
  (bytes, names) = @plain.write()
  expect @block.is_sound()
  expect @block.unfilled() == names
  if names.is_empty() {
    expect @block.submit() == bytes
  } else {
    expect @block.submit() fails Unfilled(unfilled) and unfilled.names == names
  }
}

test "a block has a plain one's bytes, mistakes and refusals" (seed: u64) {
  var rng = random.new(seed), earlier = List<Twins>()
  for _ in 0..6 {
    var draft = Draft {}
    made = random_block(edit rng, edit draft, earlier) catch e {
      _ = draft.finish() catch expected {
        expect e == expected
        continue
      }

      panic("a good recording was refused")
    }

    var twins = Twins { block: made, plain: draft.finish() }
    twins.expect_agreement()
    earlier.push(twins)
    for step in 0..min(4 * twins.plain.parameters.size, 40) {
      twins.bind_some(edit rng)
      twins.expect_agreement()
      if step == 3 or step == 20 { earlier.push(twins) }
    }

    earlier.retain(kept => kept.plain.items.size < 40)
  }
}
