// Adds a nested block's parameters to the layout around it.

part of layout

// Returns the nested block's values, by their parameters' new indexes. The scratch is only room for
// spelling names, which saves each nest an allocation. It's inline so that the nest isn't moved.
inline fn Layout.add_nest(
  edit self,
  take nest: Nest,
  place: Place,
  edit shared: Map<u64, Shared>,
  edit prefixes: UsedPrefixes,
  edit scratch: List<u8>,
) -> List<Preset> fails Mistake {
  proved require nest.is_well_formed() and @has_copies(shared)
  claim if succeeds {
    @plans() == with_plans((old self).plans(), (old nest).plans(place))
      and @has_copies(shared)
      and @edges == old @edges
  }

  inner = nest.layout
  first_entry = @share(inner, edit shared)
  scope = @add_scope(nest.prefix, place)
  spec scoped = self
  spell_names(
    edit scratch,
    nest.prefix,
    @entries[first_entry..][..inner.size()],
    proof_only(inner.plans()),
  )

  // The renames, the names and the presets are each in the order of the parameters.
  var renames = Renames { rest: nest.renames }, name_start = 0, next_preset = 0
  for inner_index in 0..u32(inner.size()) {
    invariant @plans() == with_plans((old self).plans(), (old nest).plans(place)[..inner_index])
    invariant only_added(scoped, self) and renames.are_left_of(old nest, inner_index)
    invariant name_start <= scratch.size
      and scratch[name_start..] == prefixed_names(nest.prefix, inner.plans()[inner_index..])

    origin = Origin { scope, entry: first_entry + inner_index }
    name = scratch[name_start..][..nest.prefix.size + @entries[origin.entry].stem.size]
    name_start += name.size
    prove name == nest.prefix.bytes + inner.plans()[inner_index].name
    proof plan_of_a_nested_parameter(self, (old self).plans(), old nest, place, inner_index, origin)
    index = if renames.take_for(inner_index, proof_only(old nest)) is some(new_name) {
      @add_from(inner, inner_index, new_name, place)
    } else {
      @add_prefixed(nest, inner_index, name, origin, edit prefixes)
    }

    if edit nest.presets.get(next_preset) is some(preset) and preset.index == inner_index {
      preset.index = index
      next_preset += 1
    }
  }

  nest.presets
}

inline fn Layout.add_scope(edit self, prefix: Str, place: Place) -> u32 {
  claim result == old @scopes.size and @scopes == old @scopes + [Scope { prefix, place }]
  claim @plans() == (old self).plans()
  claim @entries == old @entries
    and @rules == old @rules
    and @origins == old @origins
    and @edges == old @edges

  @scopes.push(Scope { prefix, place })
  u32(@scopes.size - 1)
}

// Puts the entries' names end to end, each after the prefix. They're all spelled before any is
// looked up, because hashing bytes that were only just written is slow.
inline fn spell_names(
  edit names: List<u8>,
  prefix: Str,
  entries: [Entry],
  plans: ProofOnly<List<Plan>>,
) {
  proved require plans.size == entries.size
    and every at, entry in entries { plans[at].name == entry.stem }
  claim names == prefixed_names(prefix, plans)

  names.clear()
  for entry in entries {
    names.extend(prefix)
    names.extend(entry.stem)
  }
}

// Those of a nest's renames that haven't been reached yet.
type Renames { rest: [(u32, Text)] }

// Returns the new name of the next parameter, if it has one.
inline fn Renames.take_for(edit self, index: u32, nest: ProofOnly<Nest>) -> Str? {
  proved require nest.is_well_formed() and index < nest.layout.size() and @are_left_of(nest, index)
  claim @are_left_of(nest, index + 1)
  claim if result is some(name) {
    nest.new_name(index) == name
  } else {
    nest.new_name(index) == nest.prefix.bytes + nest.layout.plans()[index].name
  }

  (renamed, new_name) = try @rest.first()
  if renamed != index { return none }
  @rest = @rest[1..]
  new_name
}

// Adds a nested parameter that isn't renamed. It uses the shared entry, unless its name is taken.
inline fn Layout.add_prefixed(
  edit self,
  nest: Nest,
  inner_index: u32,
  name: [u8],
  origin: Origin,
  edit prefixes: UsedPrefixes,
) -> u32 fails Mistake {
  proved require own_scope < origin.scope < @scopes.size and origin.entry < @entries.size

  spec plan = (old self).plan_from(origin)

  proved require @is_shared(origin.entry) and inner_index < nest.layout.size()
  proved require plan == Plan { ..nest.plans(@scopes[origin.scope].place)[inner_index], name }
  claim if succeeds {
    @plans() == with_plan((old self).plans(), plan) and only_added(old self, self)
  }

  hash = hash_of(name)
  index = if @find_hashed(name, hash) is some(known) {
    @add_from(nest.layout, inner_index, @name_of(known), @scopes[origin.scope].place)
  } else {
    proof new_name_is_added(@plans(), plan)
    @add_parameter(hash, origin)
  }

  if prefixes.clash_with(index, nest.prefix) { fail :clashing_prefixes(@name_of(index)) }
  prefixes.add(index, nest.prefix)
  index
}

// Adds a nested parameter without sharing anything.
fn Layout.add_from(edit self, inner: Layout, index: u32, take name: Text, place: Place) -> u32
    fails Mistake {
  proved require index < inner.size()
  claim if succeeds {
    @plans() == with_plan((old self).plans(), Plan {
      ..inner.plans()[index].moved(place.at, place.region),
      name,
    }) and only_added(old self, self)
  }

  rule = inner.rule_of(index)
  @add(name, place.plus(inner.place_of(index)), rule.kind, rule.accepts, rule.holes)
}

// Where the entries are that all the copies of a nested layout share. They're kept by the hash of
// its names.
data Shared { layout: Frozen<Layout>, first_entry: u32 }

// Returns where the entries for another layout's parameters start, and adds them if they're new.
fn Layout.share(edit self, inner: Frozen<Layout>, edit shared: Map<u64, Shared>) -> u32 {
  proved require @has_copies(shared)
  claim @has_copies(shared) and @has_copy(inner, result)
  claim @plans() == (old self).plans() and @edges == old @edges

  if shared.get(inner.names_hash) is some(known) and known.layout == inner {
    return known.first_entry
  }

  // A rule that's no longer used is left behind, or deep nesting would pile them up.
  first_entry = u32(@entries.size)
  var new_rules = List<u32?>.filled(inner.rules.size, none)
  @entries.reserve(inner.size())
  for index in 0..inner.size() {
    invariant @entries.size == first_entry + index and @entries[..first_entry] == old @entries
    invariant @rules.size >= old @rules.size and @rules[..old @rules.size] == old @rules
    invariant new_rules.size == inner.rules.size and every at, known in new_rules {
      if known is some(rule) {
        old @rules.size <= rule < @rules.size and @rules[rule] == inner.rules[at]
      }
    }

    invariant every at in 0..index {
      old @rules.size <= @entries[first_entry + at].rule < @rules.size
        and @plan_of_entry(first_entry + at) == inner.plans()[at]
    }

    inner_rule = inner.rule_index(index)
    rule = new_rules[inner_rule] else {
      @rules.push(inner.rules[inner_rule])
      u32(@rules.size - 1)
    }

    new_rules[inner_rule] = rule
    @entries.push(Entry { stem: inner.name_of(index), place: inner.place_of(index), rule })
  }

  prove spellings(@scopes, @entries, @origins) == spellings(@scopes, old @entries, @origins)
  shared[inner.names_hash] = Shared { layout: inner, first_entry }
  first_entry
}

// For each parameter, the size of the prefix that made its name, or 0 if none has. Two prefixes of
// one name are the same if their sizes are.
type UsedPrefixes { sizes: List<Size> }

fn UsedPrefixes.new(max_names: Size) -> UsedPrefixes {
  UsedPrefixes { sizes: List.filled(max_names, 0) }
}

// Two different prefixes mustn't make the same name, unless one of them is empty.
inline fn UsedPrefixes.clash_with(self, index: u32, prefix: Str) -> Bool {
  not prefix.is_empty() and @sizes[index] != 0 and @sizes[index] != prefix.size
}

inline fn UsedPrefixes.add(edit self, index: u32, prefix: Str) {
  if not prefix.is_empty() { @sizes[index] = prefix.size }
}
