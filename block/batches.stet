// Binds several values together, or none of them.

part of block

// Binds several values, or if one of them is refused, none. A parameter that's named more than once
// only gets its last value.
pub fn Block.bind_all(edit self, values: [(Str, Value)]) -> ignorable Size fails Refusal {
  claim fails == any (name, value) in values { not (old self).accepts(name, value) }
  claim if fails { identical(self, old self) } else { is_batch(old self, self, values) }
  claim if succeeds { result == changed_holes(old self, self) }

  if values.size > small_batch {
    var lookups = List.filled(values.size, Lookup {})
    return @bind_batch(values, edit lookups)
  }

  var lookups = [Lookup {}; small_batch]
  @bind_batch(values, edit lookups[..values.size])
}

// A batch of up to this many values needs no allocation.
const small_batch = 12

data Lookup { hash: u64 = 0, index: u32 = 0 }

// Each pass asks for the memory that the next will need, so that the waits for it overlap.
fn Block.bind_batch(edit self, values: [(Str, Value)], edit lookups: [Lookup]) -> Size
    fails Refusal {
  require lookups.size == values.size
  claim fails == any (name, value) in values { not (old self).accepts(name, value) }
  claim if fails { identical(self, old self) } else { is_batch(old self, self, values) }
  claim if succeeds { result == changed_holes(old self, self) }

  proof names_of_plans(@layout)
  for at, (name, _) in values {
    invariant every done in 0..at { lookups[done].hash == hash_of(values[done].0) }

    lookups[at].hash = hash_of(name)
    @layout.prefetch(lookups[at].hash)
  }

  for at, (name, value) in values {
    invariant every done in 0..at {
      @accepts_at(lookups[done].index, values[done].1)
        and @layout.plans()[lookups[done].index].name == values[done].0
    }

    index = @layout.find_hashed(name, lookups[at].hash) else fail :unknown(name)
    proof plan_of_parameter(@layout, index)
    if not @rule_of(index).allows(value.kind(), value.as_number()) {
      fail @refusal(index, value.kind())
    }

    lookups[at].index = index
    @bytes.prefetch(@parameters[index].at)
  }

  // A small batch is searched for a later value, and a large one keeps a set.
  var rewritten = 0, seen = Set<u32>()
  for at, (_, value) in reverse values {
    invariant is_batch(old self, self, values[at..]) and rewritten == changed_holes(old self, self)
    invariant values.size <= small_batch or every index: u32 {
      seen.has(index) == any later in lookups[at..] { later.index == index }
    }

    index = lookups[at].index
    has_later_value = if values.size <= small_batch {
      lookups[at + 1..].any(later => later.index == index)
    } else {
      not seen.add(index)
    }

    prove has_later_value == (last_value(values[at + 1..], values[at].0) is not none)
    spec before = self
    if not has_later_value { rewritten += @bind_at(index, value) }
    proof binding_an_earlier_one(old self, before, self, values[at..], index)
  }

  rewritten
}

// The claims above are written in terms of these definitions.

// Whether each parameter that's named has the last value that it was given, and nothing else
// changed.
spec fn is_batch(before: Block, after: Block, values: [(Str, Value)]) -> Bool {
  identical(after.layout, before.layout)
    and after.bytes.size == before.bytes.size
    and (every index, plan in before.layout.plans() {
      match last_value(values, plan.name) {
        some(value) => after.has_setting(index, value.as_number(), value.as_text())
        none => kept_parameter(before, after, index)
      }
    })
    and every at, byte in before.bytes {
      after.bytes[at] == byte or any plan in before.layout.plans() {
        last_value(values, plan.name) is not none and is_in_a_hole(at, plan)
      }
    }
}

spec fn last_value(values: [(Str, Value)], name: [u8]) -> Value? {
  claim (result is not none) == any given in values { given.0 == name }

  (last_name, value) = try values.last()
  if last_name == name { value } else { last_value(values[..values.size - 1], name) }
}

// How many holes belong to the parameters that changed.
spec fn changed_holes(before: Block, after: Block) -> Int {
  range_list(0, before.layout.size()).sum(index => changed_holes_of(before, after, index))
}

spec fn changed_holes_of(before: Block, after: Block, index: Int) -> Int {
  plan = before.layout.plans().get(index) else return 0
  if kept_parameter(before, after, index) { 0 } else { plan.sites.size }
}
