// Compares the package with a plain version, which keeps a scene as a tree and works out its
// commands afresh from the values. Scenes and values come from a seed, and use few names so that
// holes often share a parameter.

import patchblock { Area, Block, Color, Condition, Formula, Pen, Recorder, Unfilled, Value }
import random { Rng }

type Operation = plus(Int) | times(Int) | over(Int) | modulo(Int) | clamp(Int, Int)
type Check = is_set | at_least(Int) | at_most(Int) | exactly(Int)

// A hole has a formula's operations, or a text's room, if it needs them.
data Hole { name: Text, operations: List<Operation> = [], room: Size = 0 }

// The first three have one or two holes, so that some parameters have no others. In the rest, every
// field is a hole, apart from a caption's text. `kinds` has a letter for each hole.
table Shape | kinds: Str {
  bar       | "nc"
  label     | "t"
  drop      | "n"
  rect      | "nnnnc"
  image     | "nnnnn"
  text      | "nnnct"
  caption   | "nnnc"
  digits    | "nnncn"
  offset    | "nn"
  clip      | "nnnn"
}

fn Shape.encloses(self) -> Bool { self is :drop | :offset | :clip }

type Node =
  | command(Shape, List<Hole>, List<Node>)
  | section(Hole, Check, Bool, List<Node>)  // The Bool is false if the condition is negated.
  | nested(Text, Text, List<Node>)          // This has a prefix, and one name that doesn't get it.

type Setting = number(Int) | color(Color) | text(Text) | flag(Bool)

// The last letter of a name says what kind it is.
const names: List<Text> = ["an", "bn", "cn", "ac", "bc", "at", "bt", "af", "bf"]
const white = Color { rgba: 0xffff_ffff }

fn pick(edit rng: Rng, choices: [Str]) -> Text { choices[rng.below(choices.size)] }

fn random_hole(edit rng: Rng, kind: u8) -> Hole {
  choices = names.filter(name => name[1] == kind)
  name = choices[rng.below(choices.size)]
  if kind != 'n' { return Hole { name, room: 3 + rng.below(10) } }
  operations = List.filled_by(rng.below(4), _ => match rng.below(5) {
    0 => Operation.plus(rng.below(41) - 20)
    1 => :times(rng.below(9) - 4)
    2 => :over(1 + rng.below(5))
    3 => :modulo(1 + rng.below(5))
    else => :clamp(-rng.below(9), rng.below(9))
  })

  Hole { name, operations }
}

fn random_node(edit rng: Rng, depth: Int) -> Node {
  match rng.below(if depth > 0 { 8 } else { 1 }) {
    0..=2 => {
      shape = Shape.all[rng.below(if rng.below(2) == 0 { 3 } else { Shape.all.size })]
      holes = shape.kinds.bytes.map(kind => random_hole(edit rng, kind))
      inner = if shape.encloses() and depth > 0 { random_scene(edit rng, depth - 1) } else { [] }
      :command(shape, holes, inner)
    }
    3..=5 => {
      limit = rng.below(5) - 2
      check = [Check.at_least(limit), :at_most(limit), :exactly(limit)].get(rng.below(6))
      hole = random_hole(edit rng, if check is none { 'f' } else { 'n' })
      :section(hole, check else :is_set, rng.below(2) == 0, random_scene(edit rng, depth - 1))
    }
    else => :nested(
      pick(edit rng, ["", "p.", "q."]),
      names[rng.below(names.size)],
      random_scene(edit rng, depth - 1),
    )
  }
}

fn random_scene(edit rng: Rng, depth: Int) -> List<Node> {
  List.filled_by(rng.below(3) + Int(depth > 2), _ => random_node(edit rng, depth))
}

// Some of these are too large for their holes.
fn random_setting(edit rng: Rng, name: Str) -> Setting {
  match name.last_bytes(1) {
    "n" => :number((rng.below(21) - 10) * if rng.below(6) == 0 { 200_000_000 } else { 1 })
    "c" => :color(Color { rgba: u32(rng.below(4)) * 0x5555_5555 })
    "t" => :text(pick(edit rng, ["", "ARS", "LIV", "Zoë", "Ødegaard", "Alexander-Arnold"]))
    else => :flag(rng.below(2) == 0)
  }
}

// The plain version.

// Writes out each nested scene, with its final names.
fn flattened(scene: [Node], rename: Map<Text, Text>) -> List<Node> {
  scene.flat_map(node => match node {
    :command(shape, holes, inner) => [
      Node.command(shape, holes.map(hole => renamed(hole, rename)), flattened(inner, rename)),
    ]
    :section(hole, check, wanted, inner) => [
      Node.section(renamed(hole, rename), check, wanted, flattened(inner, rename)),
    ]
    :nested(prefix, kept, inner) => {
      flat = flattened(inner, Map())
      prefixed = Map.of(
        uses(flat),
        name => (copy name, if name == kept { copy name } else { prefix + name }),
      )
      flattened(flattened(flat, prefixed), rename)
    }
  })
}

fn renamed(hole: Hole, rename: Map<Text, Text>) -> Hole {
  Hole { ..hole, name: rename.get(hole.name) else hole.name }
}

// Lists the parameter of each hole in a flat scene.
fn uses(scene: [Node]) -> List<Text> {
  scene.flat_map(node => match node {
    :command(_, holes, inner) => holes.map(hole => hole.name) + uses(inner)
    :section(hole, _, _, inner) => [copy hole.name] + uses(inner)
    :nested(_, _, _) => panic("the scene is flat")
  })
}

fn answer(hole: Hole, value: Int) -> Int {
  var n = value
  for operation in hole.operations {
    n = match operation {
      :plus(k) => n + k
      :times(k) => n * k
      :over(k) => n.floor_div(k)
      :modulo(k) => n.floor_mod(k)
      :clamp(low, high) => max(low, min(n, high))
    }
  }

  n
}

// Whether a value fits all of its holes, including those that are hidden.
fn fits(scene: [Node], name: Str, setting: Setting) -> Bool {
  scene.all(node => match node {
    :command(_, holes, inner) => holes.all(hole => hole.name != name or hole_fits(hole, setting))
      and fits(inner, name, setting)
    :section(_, _, _, inner) | :nested(_, _, inner) => fits(inner, name, setting)
  })
}

fn hole_fits(hole: Hole, setting: Setting) -> Bool {
  match setting {
    :number(n) => i32.of(answer(hole, n)) is not none
    :text(words) => words.size <= hole.room
    :color(_) | :flag(_) => true
  }
}

fn passes(check: Check, filling: Setting) -> Bool {
  match (check, filling) {
    (:at_least(low), :number(n)) => n >= low
    (:at_most(high), :number(n)) => n <= high
    (:exactly(wanted), :number(n)) => n == wanted
    else => filling == :flag(true)
  }
}

// Draws a flat scene with fixed values. If it meets a name that has no value, it notes that.
type Painter { settings: Map<Text, Setting>, missing: Set<Text> = Set(), drawn: List<Drawn> = [] }
type Drawn = command(Shape, List<Setting>) | pop

fn Painter.fill(edit self, hole: Hole) -> Setting? {
  if not @settings.has(hole.name) { @missing.add(hole.name) }
  setting = try @settings.get(hole.name)
  if setting is :number(n) { :number(answer(hole, n)) } else { setting }
}

fn Painter.paint(edit self, scene: [Node]) {
  for node in scene {
    match node {
      :command(shape, holes, inner) => {
        fillings = holes.filter_map(hole => @fill(hole))
        @drawn.push(:command(shape, fillings))
        @paint(inner)
        if shape.encloses() { @drawn.push(:pop) }
      }
      :section(hole, check, wanted, inner) => {
        if @fill(hole) is some(filling) and passes(check, filling) == wanted { @paint(inner) }
      }
      :nested(_, _, _) => panic("the scene is flat")
    }
  }
}

// The same scenes, through the package.

fn formula(hole: Hole) -> Formula {
  var built = patchblock.number(hole.name)
  for operation in hole.operations {
    built = match operation {
      :plus(k) => built.plus(k)
      :times(k) => built.times(k)
      :over(k) => built.over(k)
      :modulo(k) => built.modulo(k)
      :clamp(low, high) => built.clamp(low, high)
    }
  }

  built
}

fn condition(hole: Hole, check: Check, wanted: Bool) -> Condition {
  plain = match check {
    :is_set => patchblock.flag(hole.name)
    :at_least(low) => formula(hole).is_at_least(low)
    :at_most(high) => formula(hole).is_at_most(high)
    :exactly(number) => formula(hole).is_exactly(number)
  }

  if wanted { plain } else { plain.negated() }
}

fn record_command(edit r: Recorder, shape: Shape, holes: [Hole], inner: [Node])
    fails patchblock.Mistake {
  n = holes.map(formula)
  c = holes.map(hole => patchblock.color(hole.name))
  t = holes.map(hole => patchblock.text(hole.name, hole.room))
  match shape {
    :bar => r.rect(n[0], 1, 2, 3, c[1])
    :label => r.text(1, 2, 3, white, t[0])
    :drop => r.offset(1, n[0], (edit s) => record_with_holes(edit s, inner))
    :rect => r.rect(n[0], n[1], n[2], n[3], c[4])
    :image => r.image(n[0], n[1], n[2], n[3], n[4])
    :text => r.text(n[0], n[1], n[2], c[3], t[4], :center)
    :caption => r.text(n[0], n[1], n[2], c[3], "Full time")
    :digits => r.digits(n[0], n[1], n[2], c[3], n[4], :right, 2)
    :offset => r.offset(n[0], n[1], (edit s) => record_with_holes(edit s, inner))
    :clip => r.clip(n[0], n[1], n[2], n[3], (edit s) => record_with_holes(edit s, inner))
  }
}

fn record_with_holes(edit r: Recorder, scene: [Node]) fails patchblock.Mistake {
  for node in scene {
    match node {
      :command(shape, holes, inner) => record_command(edit r, shape, holes, inner)
      :section(hole, check, wanted, inner) =>
        r.section(condition(hole, check, wanted), (edit s) => record_with_holes(edit s, inner))
      :nested(prefix, kept, inner) => {
        block = patchblock.record((edit s) => record_with_holes(edit s, inner))
        if block.has(kept) { r.nest(block, prefix, [(kept, kept)]) } else { r.nest(block, prefix) }
      }
    }
  }
}

fn record_afresh(edit r: Recorder, drawn: [Drawn], edit at: Int) fails patchblock.Mistake {
  while drawn.get(at) is some(item) {
    at += 1
    :command(shape, fillings) = item else return
    n = fillings.filter_map(filling => if filling is :number(number) { number } else { none })
    c = fillings.filter_map(filling => if filling is :color(color) { color } else { none })
    t = fillings.filter_map(filling => if filling is :text(words) { copy words } else { none })
    match shape {
      :bar => r.rect(n[0], 1, 2, 3, c[0])
      :label => r.text(1, 2, 3, white, t[0])
      :drop => r.offset(1, n[0], (edit s) => record_afresh(edit s, drawn, edit at))
      :rect => r.rect(n[0], n[1], n[2], n[3], c[0])
      :image => r.image(n[0], n[1], n[2], n[3], n[4])
      :text => r.text(n[0], n[1], n[2], c[0], t[0], :center)
      :caption => r.text(n[0], n[1], n[2], c[0], "Full time")
      :digits => r.digits(n[0], n[1], n[2], c[0], n[3], :right, 2)
      :offset => r.offset(n[0], n[1], (edit s) => record_afresh(edit s, drawn, edit at))
      :clip => r.clip(n[0], n[1], n[2], n[3], (edit s) => record_afresh(edit s, drawn, edit at))
    }
  }
}

fn value_of(setting: Setting) -> Value {
  match setting {
    :number(n) => :number(n)
    :color(color) => :color(color)
    :text(words) => :text(words)
    :flag(is_set) => :flag(is_set)
  }
}

fn expect_agreement(block: Block, flat: [Node], settings: Map<Text, Setting>) {
  var painter = Painter { settings }
  painter.paint(flat)
  expect Set.of(block.unfilled()) == painter.missing
  if not painter.missing.is_empty() {
    expect block.submit() fails Unfilled { .. }
    return
  }

  var at = 0
  fresh = patchblock.record((edit r) => record_afresh(edit r, painter.drawn, edit at))
  expect patchblock.decode(block.submit()) == patchblock.decode(fresh.submit())
}

test "a patched block agrees with a fresh recording, after every binding" (seed: u64) {
  var rng = random.new(seed)
  scene = random_scene(edit rng, 4)
  flat = flattened(scene, Map())
  holes = uses(flat)
  var block = patchblock.record((edit r) => record_with_holes(edit r, scene))
  var settings = Map<Text, Setting>()
  expect_agreement(block, flat, settings)

  for _ in 0..min(4 * holes.size, 60) {
    name = holes[rng.below(holes.size)]
    setting = random_setting(edit rng, name)
    rewritten: Int? = block.bind(name, value_of(setting)) catch _ { none }
    expect (rewritten is not none) == fits(flat, name, setting)
    if rewritten is some(count) {
      expect count
        == if settings.get(name) == setting { 0 } else { holes.count(used => used == name) }
      settings[name] = setting
    }

    // Now and then, the block is nested, or saved and loaded, with the values that it has so far.
    if rng.below(8) == 0 { block = patchblock.record((edit r) => r.nest(block)) }
    if rng.below(16) == 0 { block = patchblock.load(block.save()) }
    expect_agreement(block, flat, settings)
  }
}

fn fitting_setting(edit rng: Rng, flat: [Node], name: Str) -> Setting {
  loop {
    setting = random_setting(edit rng, name)
    if fits(flat, name, setting) { return setting }
  }
}

// Each showing fills the block, and switches its sections while it's complete. Then a few values
// are cleared, and others change while those are missing.
test "a block that's cleared and used again agrees with a fresh recording" (seed: u64) {
  var rng = random.new(seed)
  scene = random_scene(edit rng, 4)
  flat = flattened(scene, Map())
  holes = uses(flat)
  var block = patchblock.record((edit r) => record_with_holes(edit r, scene))
  var settings = Map<Text, Setting>()

  for _ in 0..4 {
    for name in holes {
      settings[name] = fitting_setting(edit rng, flat, name)
      block.bind(name, value_of(settings[name]))
    }

    expect_agreement(block, flat, settings)
    for step in 0..min(4 * holes.size, 8) {
      name = holes[rng.below(holes.size)]
      count = holes.count(used => used == name)
      if step >= 3 and rng.below(2) == 0 {
        expect block.clear(name) == if settings.swap_remove(name) is none { 0 } else { count }
      } else {
        setting = fitting_setting(edit rng, flat, name)
        expect block.bind(name, value_of(setting))
          == if settings.get(name) == setting { 0 } else { count }
        settings[name] = setting
      }

      expect_agreement(block, flat, settings)
    }
  }
}
