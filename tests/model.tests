// Compares the package with a plain version, which keeps a scene as a tree and works out its
// commands afresh from the values. Scenes and values come from a seed, and use few names so that
// holes often share a parameter.

import patchblock { Area, Block, Color, Condition, Formula, Pen, Recorder, Unfilled, Value }
import random { Rng }

type Operation = plus(Int) | times(Int) | over(Int) | modulo(Int) | clamp(Int, Int)
data Sum { name: Text, operations: List<Operation> }
type Switch = flag(Text, Bool) | at_least(Sum, Int)

type Node =
  | rect(Sum, Text)  // The text names a color.
  | label(Text, Size)
  | offset(Sum, List<Node>)
  | section(Switch, List<Node>)
  | nested(Text, Text, List<Node>)  // This has a prefix, and one name that doesn't get it.

type Setting = number(Int) | color(Color) | text(Text) | flag(Bool)

// The last letter of a name says what kind it is.
const names: List<Text> = ["an", "bn", "ac", "at", "bt", "af", "bf"]
const white = Color { rgba: 0xffff_ffff }

fn pick(edit rng: Rng, choices: [Str]) -> Text { choices[rng.below(choices.size)] }

fn random_sum(edit rng: Rng) -> Sum {
  operations = List.filled_by(rng.below(4), _ => match rng.below(5) {
    0 => Operation.plus(rng.below(41) - 20)
    1 => :times(rng.below(9) - 4)
    2 => :over(1 + rng.below(5))
    3 => :modulo(1 + rng.below(5))
    else => :clamp(-rng.below(9), rng.below(9))
  })

  Sum { name: pick(edit rng, ["an", "bn"]), operations }
}

fn random_scene(edit rng: Rng, depth: Int) -> List<Node> {
  List.filled_by(
    rng.below(3) + Int(depth > 2),
    _ => match rng.below(if depth > 0 { 8 } else { 2 }) {
      0 => Node.rect(random_sum(edit rng), "ac")
      1 => :label(pick(edit rng, ["at", "bt"]), 3 + rng.below(10))
      2 => :offset(random_sum(edit rng), random_scene(edit rng, depth - 1))
      3 => :section(:at_least(random_sum(edit rng), 0), random_scene(edit rng, depth - 1))
      4 | 5 => {
        switch = Switch.flag(pick(edit rng, ["af", "bf"]), rng.below(2) == 0)
        :section(switch, random_scene(edit rng, depth - 1))
      }
      else => :nested(
        pick(edit rng, ["", "p.", "q."]),
        names[rng.below(names.size)],
        random_scene(edit rng, depth - 1),
      )
    },
  )
}

// Some of these are too large for their holes.
fn random_setting(edit rng: Rng, name: Str) -> Setting {
  match name.last_bytes(1) {
    "n" => :number((rng.below(21) - 10) * if rng.below(6) == 0 { 200_000_000 } else { 1 })
    "c" => :color(Color { rgba: u32(rng.below(4)) * 0x5555_5555 })
    "t" => :text(pick(edit rng, ["", "ARS", "LIV", "Zoë", "Ødegaard", "Alexander-Arnold"]))
    else => :flag(rng.below(2) == 0)
  }
}

// The plain version.

// Writes out each nested scene, with its final names.
fn flattened(scene: [Node], rename: Map<Text, Text>) -> List<Node> {
  scene.flat_map(node => match node {
    :rect(sum, color) => [Node.rect(renamed(sum, rename), new_name(color, rename))]
    :label(name, room) => [Node.label(new_name(name, rename), room)]
    :offset(sum, inner) => [Node.offset(renamed(sum, rename), flattened(inner, rename))]
    :section(:flag(name, wanted), inner) => [
      Node.section(:flag(new_name(name, rename), wanted), flattened(inner, rename)),
    ]
    :section(:at_least(sum, low), inner) => [
      Node.section(:at_least(renamed(sum, rename), low), flattened(inner, rename)),
    ]
    :nested(prefix, kept, inner) => {
      flat = flattened(inner, Map())
      prefixed = Map.of(
        uses(flat),
        name => (copy name, if name == kept { copy name } else { prefix + name }),
      )
      flattened(flattened(flat, prefixed), rename)
    }
  })
}

fn new_name(name: Str, rename: Map<Text, Text>) -> Text { rename.get(name) else name }

fn renamed(sum: Sum, rename: Map<Text, Text>) -> Sum {
  Sum { ..sum, name: new_name(sum.name, rename) }
}

// Lists the parameter of each hole in a flat scene.
fn uses(scene: [Node]) -> List<Text> {
  scene.flat_map(node => match node {
    :rect(sum, color) => [copy sum.name, copy color].list()
    :label(name, _) => [copy name]
    :offset(sum, inner) | :section(:at_least(sum, _), inner) => [copy sum.name] + uses(inner)
    :section(:flag(name, _), inner) => [copy name] + uses(inner)
    :nested(_, _, _) => panic("the scene is flat")
  })
}

fn answer(sum: Sum, value: Int) -> Int {
  var n = value
  for operation in sum.operations {
    n = match operation {
      :plus(k) => n + k
      :times(k) => n * k
      :over(k) => n.floor_div(k)
      :modulo(k) => n.floor_mod(k)
      :clamp(low, high) => max(low, min(n, high))
    }
  }

  n
}

// Whether a value fits all of its holes, including those that are hidden.
fn fits(scene: [Node], name: Str, setting: Setting) -> Bool {
  scene.all(node => match node {
    :rect(sum, _) => sum_fits(sum, name, setting)
    :label(used, room) => not (used == name and setting is :text(words) and words.size > room)
    :offset(sum, inner) => sum_fits(sum, name, setting) and fits(inner, name, setting)
    :section(_, inner) | :nested(_, _, inner) => fits(inner, name, setting)
  })
}

fn sum_fits(sum: Sum, name: Str, setting: Setting) -> Bool {
  not (sum.name == name and setting is :number(n) and i32.of(answer(sum, n)) is none)
}

// Draws a flat scene with fixed values. If it meets a name that has no value, it notes that.
type Painter { settings: Map<Text, Setting>, missing: Set<Text> = Set(), drawn: List<Drawn> = [] }
type Drawn = rect(Int, Color) | label(Text) | push(Int) | pop

fn Painter.setting(edit self, name: Str) -> Setting? {
  if not @settings.has(name) { @missing.add(name) }
  @settings.get(name)
}

fn Painter.number(edit self, sum: Sum) -> Int? {
  if @setting(sum.name) is some(:number(n)) { answer(sum, n) } else { none }
}

fn Painter.paint(edit self, scene: [Node]) {
  for node in scene {
    match node {
      :rect(sum, name) => if (@number(sum), @setting(name)) is (some(x), some(:color(color))) {
        @drawn.push(:rect(x, color))
      }
      :label(name, _) => if @setting(name) is some(:text(words)) { @drawn.push(:label(words)) }
      :offset(sum, inner) => {
        if @number(sum) is some(y) { @drawn.push(:push(y)) }
        @paint(inner)
        @drawn.push(:pop)
      }
      :section(:flag(name, wanted), inner) => if @setting(name) == :flag(wanted) { @paint(inner) }
      :section(:at_least(sum, low), inner) => if @number(sum) is some(n) and n >= low {
        @paint(inner)
      }
      :nested(_, _, _) => panic("the scene is flat")
    }
  }
}

// The same scenes, through the package.

fn formula(sum: Sum) -> Formula {
  var built = patchblock.number(sum.name)
  for operation in sum.operations {
    built = match operation {
      :plus(k) => built.plus(k)
      :times(k) => built.times(k)
      :over(k) => built.over(k)
      :modulo(k) => built.modulo(k)
      :clamp(low, high) => built.clamp(low, high)
    }
  }

  built
}

fn condition(switch: Switch) -> Condition {
  match switch {
    :flag(name, true) => patchblock.flag(name)
    :flag(name, false) => patchblock.flag(name).negated()
    :at_least(sum, low) => formula(sum).is_at_least(low)
  }
}

fn record_with_holes(edit r: Recorder, scene: [Node]) fails patchblock.Mistake {
  for node in scene {
    match node {
      :rect(sum, name) => r.rect(formula(sum), 1, 2, 3, patchblock.color(name))
      :label(name, room) => r.text(1, 2, 3, white, patchblock.text(name, room))
      :offset(sum, inner) => r.offset(1, formula(sum), (edit s) => record_with_holes(edit s, inner))
      :section(switch, inner) =>
        r.section(condition(switch), (edit s) => record_with_holes(edit s, inner))
      :nested(prefix, kept, inner) => {
        block = patchblock.record((edit s) => record_with_holes(edit s, inner))
        if block.has(kept) { r.nest(block, prefix, [(kept, kept)]) } else { r.nest(block, prefix) }
      }
    }
  }
}

fn record_afresh(edit r: Recorder, drawn: [Drawn], edit at: Int) fails patchblock.Mistake {
  while drawn.get(at) is some(item) {
    at += 1
    match item {
      :rect(x, color) => r.rect(x, 1, 2, 3, color)
      :label(words) => r.text(1, 2, 3, white, words)
      :push(y) => r.offset(1, y, (edit s) => record_afresh(edit s, drawn, edit at))
      :pop => return
    }
  }
}

fn value_of(setting: Setting) -> Value {
  match setting {
    :number(n) => :number(n)
    :color(color) => :color(color)
    :text(words) => :text(words)
    :flag(is_set) => :flag(is_set)
  }
}

fn expect_agreement(block: Block, flat: [Node], settings: Map<Text, Setting>) {
  var painter = Painter { settings }
  painter.paint(flat)
  expect Set.of(block.unfilled()) == painter.missing
  if not painter.missing.is_empty() {
    expect block.submit() fails Unfilled { .. }
    return
  }

  var at = 0
  fresh = patchblock.record((edit r) => record_afresh(edit r, painter.drawn, edit at))
  expect patchblock.decode(block.submit()) == patchblock.decode(fresh.submit())
}

test "a patched block agrees with a fresh recording, after every binding" (seed: u64) {
  var rng = random.new(seed)
  scene = random_scene(edit rng, 4)
  flat = flattened(scene, Map())
  holes = uses(flat)
  var block = patchblock.record((edit r) => record_with_holes(edit r, scene))
  var settings = Map<Text, Setting>()
  expect_agreement(block, flat, settings)

  for _ in 0..min(4 * holes.size, 60) {
    name = holes[rng.below(holes.size)]
    setting = random_setting(edit rng, name)
    rewritten: Int? = block.bind(name, value_of(setting)) catch _ { none }
    expect (rewritten is not none) == fits(flat, name, setting)
    if rewritten is some(count) {
      expect count
        == if settings.get(name) == setting { 0 } else { holes.count(used => used == name) }
      settings[name] = setting
    }

    // Now and then, the block is nested with the values that it has so far.
    if rng.below(8) == 0 { block = patchblock.record((edit r) => r.nest(block)) }
    expect_agreement(block, flat, settings)
  }
}
