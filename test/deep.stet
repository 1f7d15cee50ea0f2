// Times calls on blocks that are too deep to record, but that another tool could write.
import patchblock { Block, Refusal, Value, decode, load }
import random { Rng }
import /tests/handwritten {
  bytes_of, flag_marker, flag_parameter, linear_hole, number_marker, number_parameter, over,
  saved_block,
}

// Sections and rectangles, and the holes in them by their parameters' names. "x" is a number from 0
// to 9, which is 5. The others are flags, which are true if their names start with "on".
type Design {
  records: List<u8> = [],
  open_sections: List<Int> = [],
  holes: Map<Text, List<List<u8>>> = Map(),
}

fn Design.open(edit self, flag: Str, is_negated: Bool = false) {
  @open_with(flag, flag_marker(@records.size, is_negated))
}

fn Design.open_with(edit self, name: Str, take marker: List<u8>) {
  @holes.get_or_insert(name, []).push(marker)
  @open_sections.push(@records.size)
  @records.append(bytes_of([9, 0]))
}

fn Design.close(edit self) {
  start = @open_sections.pop() else panic("a section is open")
  @records.store_le32(start + 4, u32(@records.size - start))
}

// Adds a 1 by 1 rectangle at x,0.
fn Design.add_rect(edit self) {
  @holes.get_or_insert("x", []).push(linear_hole(@records.size + 8))
  @records.append(bytes_of([1, 32, 0, 0, 1, 1, 0, 0]))
}

fn Design.save(self) -> List<u8> {
  saved_block(@records, @holes.map((name, holes) => if name == "x" {
    number_parameter(name, 0, 9, holes, value: 5)
  } else {
    flag_parameter(name, holes, value: name.starts_with("on"))
  }))
}

// Sections inside one another, each on a flag of its own.

const tower_height = 300_000

fn saved_tower() -> List<u8> {
  var design = Design {}
  for level in 0..tower_height { design.open("on{level}") }
  for _ in 0..tower_height { design.close() }
  design.save()
}

// This takes a fraction of a second, or minutes if the time grows with the square of the depth.
fn check_tower_loading(saved: [u8]) {
  start = Clock.monotonic()
  loaded = load(saved)
  if Clock.monotonic() - start > 20s { panic("deep sections don't hang loading") }
  if not decode(loaded.submit()).is_empty() { panic("the sections have no commands") }
  if loaded.save() != saved { panic("a loaded block is saved as the same bytes") }
}

// So does this, whether it starts with the outermost section or the innermost.
fn check_tower_clearing(saved: [u8]) {
  loaded = load(saved)
  var inward = copy loaded, outward = copy loaded
  start = Clock.monotonic()
  for level in 0..tower_height {
    inward.clear("on{level}")
    outward.clear("on{tower_height - 1 - level}")
  }

  if Clock.monotonic() - start > 20s { panic("deep sections don't hang clearing") }
  if inward.unfilled() != ["on0"] or outward.unfilled() != ["on0"] {
    panic("only the outermost marker is drawn")
  }
}

// Many sections side by side, inside as many others.

fn refused_names(block: Block) -> List<Text> {
  _ = block.submit() catch unfilled { return unfilled.names }
  []
}

fn check_hidden_holes_in_deep_sections() {
  count = 40_000
  var design = Design {}
  for _ in 0..count { design.open("on") }
  for _ in 0..count {
    design.open("off")
    design.add_rect()
    design.close()
  }

  for _ in 0..count { design.close() }

  var block = load(design.save())
  start = Clock.monotonic()
  if block.clear("x") != count { panic("x is cleared in every section") }
  took = Clock.monotonic() - start
  if took > 500ms { panic("clearing x took {took}") }

  if not decode(block.submit()).is_empty() { panic("the cleared holes are hidden") }
  if block.bind("off", :flag(true)) != count { panic("each hidden section has a marker") }
  if refused_names(block) != ["x"] { panic("only x is missing") }

  if block.bind("x", :number(5)) != count { panic("x is bound in every section") }
  commands = decode(block.submit())
  if commands.size != count
      or not commands.all(c => c is :rect(at, _) and at.x == 5 and at.y == 0) {
    panic("every rectangle is drawn at 5,0")
  }
}

// One flag switches each outer section on, and the one inside it off.
fn check_opposite_switches_in_deep_sections() {
  count = 40_000
  var design = Design {}
  for _ in 0..count { design.open("on") }
  for _ in 0..count {
    design.open("off")
    design.open("off", is_negated: true)
    design.add_rect()
    for _ in 0..2 { design.close() }
  }

  for _ in 0..count { design.close() }

  var block = load(design.save())
  block.clear("x")
  start = Clock.monotonic()
  if block.bind("off", :flag(true)) != 2 * count { panic("each of the pairs has two markers") }
  took = Clock.monotonic() - start
  if took > 500ms { panic("binding off took {took}") }
  if not decode(block.submit()).is_empty() { panic("the unfilled holes are still hidden") }
}

// Random shapes: a few towers of sections, with small parts at some of their levels.

// What a section is switched by. `long` is a formula of x with as many steps as the size.
type Switch = on | off | not_off | x | long

// The order that a parameter's holes are saved in, after its earliest.
type Order = forward | backward | shuffled

data Shape {
  towers: Int,
  base: Switch,
  levels: Switch,
  part: List<Switch>,  // A part is a rectangle, inside these sections of its own.
  has_parts_throughout: Bool,
  order: Order,
}

const size = 15_000

fn random_shape(edit rng: Rng) -> Shape {
  Shape {
    towers: [1, 3, 10][rng.below(3)],
    base: Switch.all[rng.below(5)],
    levels: Switch.all[rng.below(4)],
    part: List.filled_by(rng.below(4), _ => Switch.all[rng.below(4)]),
    has_parts_throughout: rng.below(2) == 0,
    order: Order.all[rng.below(3)],
  }
}

fn Design.open_on(edit self, switch: Switch) {
  if switch is :on | :off { return @open(switch.name) }
  if switch is :not_off { return @open("off", is_negated: true) }

  steps = List.filled(if switch is :long { size } else { 0 }, over(1))
  @open_with("x", number_marker(@records.size, steps, low: 0, high: 9))
}

fn Design.add_part(edit self, switches: [Switch]) {
  for switch in switches { @open_on(switch) }
  @add_rect()
  for _ in switches { @close() }
}

fn Shape.design(self, edit rng: Rng) -> Design {
  var design = Design {}
  height = size / @towers
  for _ in 0..@towers {
    design.open_on(@base)
    for _ in 0..height { design.open_on(@levels) }
    for _ in 0..height {
      design.add_part(@part)
      if @has_parts_throughout { design.close() }
    }

    while not design.open_sections.is_empty() { design.close() }
  }

  for name in design.holes.keys() {
    match @order {
      :forward => {}
      :backward => design.holes[name][1..].reverse()
      :shuffled => rng.shuffle(edit design.holes[name][1..])
    }
  }

  design
}

// Makes the call on a copy. A busy machine can hold up any one call, so it has three tries.
fn is_within(limit: Duration, block: Block, call: fn(edit Block) -> Size fails Refusal) -> Bool {
  for _ in 0..3 {
    var changed = copy block
    start = Clock.monotonic()
    if call(edit changed) == 0 { panic("the call changes some holes") }
    if Clock.monotonic() - start <= limit { return true }
  }

  false
}

// A call takes a small part of loading's time, or many times more if it grows with the square.
fn check_shape(shape: Shape, saved: [u8]) {
  start = Clock.monotonic()
  var block = load(saved)
  limit = (Clock.monotonic() - start) * 2 + 10ms
  for listing in block.list() {
    if not is_within(limit, block, (edit b) => b.clear(listing.name)) {
      panic("clearing {listing.name} is slower than loading, in {shape}")
    }
  }

  // Binding only has to keep track of the sections while a hole is unfilled.
  block.clear("x")
  for listing in block.list() {
    other: Value = if listing.value() is some(:flag(was)) { :flag(not was) } else { :number(5) }
    if not is_within(limit, block, (edit b) => b.bind(listing.name, other)) {
      panic("binding {listing.name} is slower than loading, in {shape}")
    }
  }
}

fn check_random_shapes() {
  var rng = random.new(2027)
  for _ in 0..300 {
    shape = random_shape(edit rng)
    check_shape(shape, shape.design(edit rng).save())
  }
}

fn main() {
  check_random_shapes()
  check_hidden_holes_in_deep_sections()
  check_opposite_switches_in_deep_sections()

  tower = saved_tower()
  check_tower_loading(tower)
  check_tower_clearing(tower)
}
