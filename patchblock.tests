// Compares the package with a plain block, which keeps a list of items and a Map of parameters, and
// writes its bytes afresh each time. Unlike tests/model.tests, this compares every byte, mistake
// and refusal, with long and clashing names, large numbers, batches and nested values.

import random { Rng }
import ./formula { Step, accepted_range, any_i32, any_int, evaluate }
import ./operands { ColorOperand, Field, NumberOperand }

type Setting = number(Int) | color(u32) | text(Text) | flag(Bool)
type Check = is_set | at_least(Int) | at_most(Int) | exactly(Int)
type Shape = word(List<Step>) | label(Size) | marker(List<Step>, Check, Bool)

// A marker starts a section, which lasts until its `end`. Its Bool is false if it's negated.
type Item = words(List<Int>) | hole(Text, Shape) | end
data Parameter { kind: Kind, accepts: Range, value: Setting? = none }
data Plain { items: List<Item> = [], parameters: Map<Text, Parameter> = Map() }

data Draft {
  items: List<Item> = [],
  mentions: List<(Text, Parameter)> = [],
  prefixes: Map<Text, Set<Text>> = Map(),  // For each full name, the prefixes that made it.
}

fn Setting.value(self) -> Value {
  match self {
    :number(n) => :number(n)
    :color(rgba) => :color(Color { rgba })
    :text(words) => :text(words)
    :flag(is_set) => :flag(is_set)
  }
}

fn Setting.measure(self) -> (Kind, Int) {
  match self {
    :number(n) => (:number, n)
    :color(rgba) => (:color, rgba)
    :text(words) => (:text, words.size)
    :flag(is_set) => (:flag, Int(is_set))
  }
}

fn Draft.finish(self) -> Plain fails Mistake {
  var plain = Plain { items: @items }
  for (name, mention) in @mentions {
    edit known = plain.parameters.get_or_insert(name, Parameter { ..mention, value: none })
    if known.kind != mention.kind { fail :mixed_kinds(name) }
    known.accepts = known.accepts.overlap(mention.accepts) else fail :overflowing(name)
  }

  for (name, mention) in @mentions {
    value = mention.value else continue
    edit known = plain.parameters[name]
    is_free = known.value is none or known.value == value
    if not (is_free and known.accepts.has(value.measure().1)) { fail :clashing_value(name) }
    known.value = value
  }

  plain
}

fn Draft.clashing_names(self) -> List<Text> {
  @prefixes.keys().filter(name => @prefixes[name].count(prefix => not prefix.is_empty()) > 1)
}

fn Plain.bind_all(edit self, settings: [(Text, Setting)]) -> Int fails Refusal {
  for (name, setting) in settings {
    known = @parameters.get(name) else fail :unknown(name)
    (kind, number) = setting.measure()
    if kind != known.kind { fail :wrong_kind(name, known.kind) }
    if known.accepts.has(number) { continue }
    if kind is :text { fail :too_long(name, known.accepts.high) }
    fail :out_of_range(name, known.accepts)
  }

  before = copy @parameters
  for (name, setting) in settings { @parameters[name].value = setting }
  @items.count(item => item is :hole(name, _) and @parameters[name].value != before[name].value)
}

fn Plain.clear(edit self, name: Str) -> Int fails Refusal {
  edit known = @parameters.get(name) else fail :unknown(name)
  if known.value.take() is none { return 0 }
  @items.count(item => item is :hole(used, _) and used == name)
}

fn Check.passes(self, number: Int) -> Bool {
  match self {
    :is_set => number == 1
    :at_least(low) => number >= low
    :at_most(high) => number <= high
    :exactly(wanted) => number == wanted
  }
}

// Returns the bytes, and the names that are missing from what would be drawn.
fn Plain.write(self) -> (List<u8>, List<Text>) {
  var bytes = List<u8>(), missing = Set<Text>(), open = List<(Int, Bool)>()
  for item in @items {
    start = bytes.size
    match item {
      :words(words) => bytes.put_le32s(words, word => u32.wrap(word))
      :end => {
        (marker, _) = open.pop() else panic("sections are balanced")
        bytes.store_le32(marker + 4, u32(start - marker))
      }
      :hole(name, shape) => {
        value = @parameters[name].value
        if value is none and open.all(((_, is_on)) => is_on) { missing.add(name) }
        number = value.map(setting => setting.measure().1)
        match shape {
          :word(steps) => bytes.put_le32(u32.wrap(number.map(n => evaluate(steps, n)) else 0))
          :label(room) => {
            bytes.put_le32(u32(number else 0))
            if value is some(:text(text)) { bytes.extend(text) }
            bytes.grow_to(start + 4 + room.round_up(8), 0)
          }
          :marker(steps, check, wanted) => {
            is_on = number is some(n) and check.passes(evaluate(steps, n)) == wanted
            open.push((start, is_on))
            bytes.put_le64(if is_on { 8 } else { 9 })
          }
        }
      }
    }
  }

  (bytes, @parameters.keys().filter(name => missing.has(name)))
}

// The same random steps, through both.

data Twins { block: Block, plain: Plain }

// Different pairs of these make the same name, and some make one of over 32 bytes.
const stems: List<Text> = [
  "", "a", "a.", "a.a", "seat.", "seat.a.", "candidate.of.é", "0123456789ab.",
]

fn random_stem(edit rng: Rng) -> Text { stems[rng.below(stems.size)] }

// A name usually ends in its kind, so that kinds are only sometimes mixed.
fn random_name(edit rng: Rng, kind: Kind) -> Text {
  random_stem(edit rng) + if rng.below(12) == 0 { "" } else { kind.name.first_bytes(2) }
}

// Numbers of every width are equally likely, apart from small ones, which are likelier.
fn random_number(edit rng: Rng) -> Int {
  if rng.below(40) == 0 { return [Int.min_value(), Int.max_value()][rng.below(2)] }
  limit = 1 << rng.below([4, 12, 34, 62][rng.below(4)])
  rng.below(2 * limit + 1) - limit
}

fn random_steps(edit rng: Rng) -> List<Step> {
  List.filled_by(rng.below(4), _ => {
    (a, b) = (random_number(edit rng) / 2, random_number(edit rng) / 2)
    match rng.below(5) {
      0 => Step.plus(a)
      1 => :times(a % 1000)
      2 => :over(a.abs() + 1)
      3 => :modulo(a.abs() % 1000 + 1)
      else => :clamp(Range { low: min(a, b), high: max(a, b) })
    }
  })
}

fn formula_of(name: Str, steps: [Step]) -> Formula {
  var built = number(name)
  for step in steps {
    built = match step {
      :plus(k) => built.plus(k)
      :times(k) => built.times(k)
      :over(k) => built.over(k)
      :modulo(k) => built.modulo(k)
      :clamp(range) => built.clamp(range.low, range.high)
    }
  }

  built
}

fn Draft.add(edit self, name: Str, shape: Shape, kind: Kind, accepts: Range) {
  @items.push(:hole(name, shape))
  @mentions.push((name, Parameter { kind, accepts }))
}

fn Draft.add_words(edit self, words: [Int]) { @items.push(:words(words)) }

// This lets one call give any of a command's fields a hole.
type Operand = fixed(Int) | formula(Formula) | color(ColorHole)

fn Operand.as_field(self) -> Field {
  match self {
    :fixed(number) => :fixed(number)
    :formula(formula) => :number(formula.name, formula.steps)
    :color(hole) => :color(hole.name)
  }
}

Operand is NumberOperand {
  fn field(self) -> Field { @as_field() }
}

Operand is ColorOperand {
  fn field(self) -> Field { @as_field() }
}

// Adds a field for each letter: n for a number, or c for a color.
fn Draft.add_fields(edit self, edit rng: Rng, kinds: Str) -> List<Operand> {
  kinds.bytes.map(letter => {
    kind: Kind = if letter == 'c' { :color } else { :number }
    name = random_name(edit rng, kind)
    steps = random_steps(edit rng)
    is_hole = rng.below(3) == 0
    if is_hole and kind is :color {
      @add(name, :word([]), kind, any_int)
      Operand.color(color(name))
    } else if is_hole and accepted_range(steps, any_i32) is some(accepts) {
      @add(name, :word(steps), kind, accepts)
      :formula(formula_of(name, steps))
    } else {
      fixed = rng.below(2000) - 1000
      @add_words([fixed])
      :fixed(fixed)
    }
  })
}

fn draw_command(edit rng: Rng, edit r: Recorder, edit draft: Draft) fails Mistake {
  align = rng.below(3)
  match rng.below(5) {
    0 => {
      draft.add_words([1, 32])
      f = draft.add_fields(edit rng, "nnnnc")
      draft.add_words([0])
      r.rect(f[0], f[1], f[2], f[3], f[4])
    }
    1 => {
      draft.add_words([2, 32])
      f = draft.add_fields(edit rng, "nnnnn")
      draft.add_words([0])
      r.image(f[0], f[1], f[2], f[3], f[4])
    }
    2 => {
      draft.add_words([4, 40])
      f = draft.add_fields(edit rng, "nnnc")
      draft.add_words([align])
      value = draft.add_fields(edit rng, "n")
      draft.add_words([3, 0])
      r.digits(f[0], f[1], f[2], f[3], value[0], Align.all[align], 3)
    }
    else => {
      name = random_name(edit rng, :text)
      room = [0, 5, 8, 20, 32, 32, 70][rng.below(7)]
      draft.add_words([3, 32 + room.round_up(8)])
      f = draft.add_fields(edit rng, "nnnc")
      draft.add_words([align])
      draft.add(name, :label(room), :text, Range { low: 0, high: room })
      r.text(f[0], f[1], f[2], f[3], text(name, room), Align.all[align])
    }
  }
}

// Starts a section, unless its formula could never be worked out.
fn Draft.add_marker(edit self, edit rng: Rng) -> Condition? {
  limit = rng.below(3)
  check = [Check.at_least(limit), :at_most(limit), :exactly(limit)].get(rng.below(6)) else :is_set
  kind: Kind = if check is :is_set { :flag } else { :number }
  name = random_name(edit rng, kind)
  steps = if kind is :flag { [] } else { random_steps(edit rng) }
  wanted = rng.below(3) > 0
  @add(name, :marker(steps, check, wanted), kind, try accepted_range(steps, any_int))
  condition = match check {
    :is_set => flag(name)
    :at_least(low) => formula_of(name, steps).is_at_least(low)
    :at_most(high) => formula_of(name, steps).is_at_most(high)
    :exactly(number) => formula_of(name, steps).is_exactly(number)
  }

  if wanted { condition } else { condition.negated() }
}

fn draw(edit rng: Rng, edit r: Recorder, edit draft: Draft, earlier: [Twins], depth: Int)
    fails Mistake {
  below = depth - 1
  for _ in 0..1 + rng.below(3) {
    match rng.below(if depth > 0 { 12 } else { 1 }) {
      0..=2 => draw_command(edit rng, edit r, edit draft)
      3..=5 => {
        condition = draft.add_marker(edit rng) else continue
        r.section(condition, (edit s) => draw(edit rng, edit s, edit draft, earlier, below))
        draft.items.push(:end)
      }
      6 => {
        draft.add_words([5, 16])
        f = draft.add_fields(edit rng, "nn")
        r.offset(f[0], f[1], (edit s) => draw(edit rng, edit s, edit draft, earlier, below))
        draft.add_words([7, 8])
      }
      7 => {
        draft.add_words([6, 24])
        f = draft.add_fields(edit rng, "nnnn")
        r.clip(
          f[0],
          f[1],
          f[2],
          f[3],
          (edit s) => draw(edit rng, edit s, edit draft, earlier, below),
        )
        draft.add_words([7, 8])
      }
      else => if rng.choice(earlier) is some(inner) { nest(edit rng, edit r, edit draft, inner) }
    }
  }
}

fn nest(edit rng: Rng, edit r: Recorder, edit draft: Draft, inner: Twins) fails Mistake {
  prefix = random_stem(edit rng)
  var renames = Map<Text, Text>()
  for name, known in inner.plain.parameters {
    if rng.below(6) == 0 { renames[name] = random_name(edit rng, known.kind) }
    draft.mentions.push((renames.get(name) else prefix + name, known))
    if not renames.has(name) {
      draft.prefixes.get_or_insert(prefix + name, Set()).add(prefix)
    }
  }

  for item in inner.plain.items {
    draft.items.push(
      if item is :hole(name, shape) {
        :hole(renames.get(name) else prefix + name, shape)
      } else {
        item
      }
    )
  }

  pairs = renames.entry_list()
  r.nest(inner.block, prefix, pairs.map(pair => (pair.key[..], pair.value[..])))
}

fn random_block(edit rng: Rng, edit draft: Draft, earlier: [Twins]) -> Block fails Mistake {
  record((edit r) => draw(edit rng, edit r, edit draft, earlier, 2))
}

fn random_setting(edit rng: Rng, plain: Plain) -> (Text, Setting) {
  if plain.parameters.is_empty() or rng.below(30) == 0 {
    return (random_name(edit rng, :flag), :flag(true))
  }

  at = rng.below(plain.parameters.size)
  known = plain.parameters.value_at(at)
  if known.value is some(same) and rng.below(5) == 0 { return (plain.parameters.key_at(at), same) }
  edges = [known.accepts.low, known.accepts.high, known.accepts.high.saturating_add(1)]
  setting: Setting = match if rng.below(30) == 0 { Kind.all[rng.below(4)] } else { known.kind } {
    :number => :number(edges.get(rng.below(12)) else random_number(edit rng))
    :color => :color(u32.wrap(random_number(edit rng)))
    :flag => :flag(rng.below(3) > 0)
    :text => {
      // Texts of one length differ in just one place, which can be anywhere.
      size = if rng.below(2) == 0 { rng.below(34) } else { known.accepts.high.clamp(0, 80) }
      before = rng.below(size + 1)
      :text(("x".repeat(before) + "é" + "x".repeat(size)).first_bytes(size))
    }
  }

  (plain.parameters.key_at(at), setting)
}

fn Twins.bind_some(edit self, edit rng: Rng) {
  count = [1, 1, 1, 0, 3, 20][rng.below(6)]
  settings = List.filled_by(count, _ => random_setting(edit rng, @plain))
  expected = "{@plain.bind_all(settings)}" catch refusal { "{refusal}" }
  found = {
    rewritten = match settings {
      [(name, setting)] if rng.below(2) == 0 => @block.bind(name, setting.value())
      [(name, setting)] => @block.bind_slot(@block.slot(name), setting.value())
      else => @block.bind_all(settings.map(((name, setting)) => (name[..], setting.value())))
    }

    "{rewritten}"
  } catch refusal {
    "{refusal}"
  }

  expect found == expected
}

fn Twins.clear_one(edit self, edit rng: Rng) {
  (name, _) = random_setting(edit rng, @plain)
  expected = "{@plain.clear(name)}" catch refusal { "{refusal}" }
  found = {
    "{if rng.below(2) == 0 { @block.clear(name) } else { @block.clear_slot(@block.slot(name)) }}"
  } catch refusal {
    "{refusal}"
  }

  expect found == expected
}

// A loaded block has to agree with the plain one as its original does, and take its slots.
fn Twins.reloaded(self) -> Twins {
  saved = @block.save()
  twins = Twins { block: load(saved), plain: @plain }
  twins.expect_agreement()
  expect twins.block.save() == saved
  for name, _ in @plain.parameters { expect twins.block.slot(name) == @block.slot(name) }
  twins
}

// Only the present values are saved, so setting just those, last to first, saves the same bytes.
fn Twins.expect_no_history(self, take fresh: Block) {
  for listing in reverse @block.list() {
    if listing.value() is some(value) {
      fresh.bind(listing.name, value)
    } else {
      fresh.clear(listing.name)
    }
  }

  expect fresh.save() == @block.save()
}

fn Twins.expect_same_list(self) {
  listed = @block.list()
  expect listed.map(listing => listing.name) == @plain.parameters.keys()
  for listing in listed {
    known = @plain.parameters[listing.name]
    expect @block.listing(listing.name) == listing
    expect listing.kind == known.kind
    expect listing.value() == if known.value is some(setting) { setting.value() } else { none }
    expect known.accepts == match listing.limits {
      :range(range) => range
      :max_bytes(high) => Range { low: 0, high }
      :unlimited => any_int
    }
  }
}

fn Twins.expect_agreement(self) {
  @expect_same_list()
  (bytes, names) = @plain.write()
  expect @block.records() == bytes
  expect @block.unfilled() == names
  if names.is_empty() {
    expect @block.submit() == bytes
  } else {
    expect @block.submit() fails Unfilled(unfilled) and unfilled.names == names
  }
}

fn expect_agreement_throughout(seed: u64, reloads: Bool, clears: Bool = false) {
  var rng = random.new(seed), earlier = List<Twins>()
  for _ in 0..6 {
    var draft = Draft {}
    made = random_block(edit rng, edit draft, earlier) catch e {
      // If a recording has another mistake as well, it may fail with either.
      if e is :clashing_prefixes(name) {
        expect draft.clashing_names().has(name)
        continue
      }

      _ = draft.finish() catch expected {
        expect e == expected
        continue
      }

      panic("a good recording was refused")
    }

    expect draft.clashing_names().is_empty()
    var twins = Twins { block: made, plain: draft.finish() }
    twins.expect_agreement()
    if reloads { twins = twins.reloaded() }
    earlier.push(twins)
    for step in 0..min(4 * twins.plain.parameters.size, 40) {
      if clears and rng.below(4) == 0 {
        twins.clear_one(edit rng)
      } else {
        twins.bind_some(edit rng)
      }

      twins.expect_agreement()
      if reloads and rng.below(4) == 0 { twins = twins.reloaded() }
      if step == 3 or step == 20 { earlier.push(twins) }
    }

    twins.expect_no_history(made)
    earlier.retain(kept => kept.plain.items.count(item => item is not :words(_)) < 40)
  }
}

test "a block has a plain one's bytes, mistakes and refusals" (seed: u64) {
  expect_agreement_throughout(seed, false)
}

test "so has a block that keeps being saved and loaded" (seed: u64) {
  expect_agreement_throughout(seed, true)
}

test "so has a block whose parameters are cleared too" (seed: u64, reloads: Bool) {
  expect_agreement_throughout(seed, reloads, clears: true)
}

// The comparison would say little if most recordings were refused.
test "most random recordings are good ones" {
  good = List.filled_by(200, seed => {
    var rng = random.new(u64(seed)), draft = Draft {}
    _ = random_block(edit rng, edit draft, []) catch _ { return false }
    true
  })

  expect good.count(is_good => is_good) > 150
}
