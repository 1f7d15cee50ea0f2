// What binding never changes about a block: its parameters' names, and where their holes are.
//
// A parameter is an entry in a scope. Each nested copy of a block gets a scope, which is a prefix
// and a place, and all the copies share one set of entries and rules. A parameter that can't share,
// because it wasn't nested, was renamed or was mentioned again, is in scope 0, where each has an
// entry and a rule of its own.

import ./formula { Range }
import ./holes { Hole, Kind, Patch, Place }
import ./name_index { NameIndex, chained, hash_of }
import ./recorder { Mistake }
import ./sections { Edge }
import ./shortcut { Shortcut, no_shortcut }

internal type Layout {
  internal edges: List<Edge>,
  internal rules: List<Rule> = [],
  scopes: List<Scope>,
  entries: List<Entry> = [],
  origins: List<Origin> = [],  // There's one for each parameter, in the order of their first holes.
  index: NameIndex,
  internal names_hash: u64 = 0,  // This covers all of the names, and their order.
}

// The values that a parameter accepts, and its holes, whose places are counted from the first one.
// For a text, the values are lengths.
internal type Rule {
  internal readonly kind: Kind,
  internal readonly accepts: Range,
  internal readonly holes: List<Hole>,
}
  claim starts_at_zero(@holes)

spec fn starts_at_zero(holes: [Hole]) -> Bool { holes.size > 0 and holes[0].place == Place {} }

internal inline fn Rule.allows(self, kind: Kind, number: Int) -> Bool {
  kind == @kind and @accepts.has(number)
}

// Only a number with a single hole has one.
internal fn Rule.shortcut(self) -> Shortcut {
  claim @is_served_by(result)

  if @kind is not :number or @holes.size > 1 { return no_shortcut }
  match @holes[0].patch {
    :linear(linear) => Shortcut.of_linear(linear).within(@accepts)
    :computed(computation) => computation.shortcut.within(@accepts)
    :text | :marker(_) => no_shortcut
  }
}

// Whether the shortcut only has values that this rule allows, and gives the word of its one hole.
internal spec fn Rule.is_served_by(self, shortcut: Shortcut) -> Bool {
  every n: Int {
    if shortcut.has(n) {
      @allows(:number, n)
        and @holes is [hole]
        and hole.patch is :linear(_) | :computed(_)
        and shortcut.word_for(n) == hole.patch.word(n)
    }
  }
}

data Scope { prefix: Text, place: Place }
data Entry { stem: Text, place: Place, rule: u32 }
data Origin { scope: u32, entry: u32 }

const own_scope: u32 = 0

// What a recorder notes about the place that it has reached.
internal data Mention { place: Place, subject: Subject }
internal type Subject = hole(Text, Kind, Range, Patch) | nest(Nest)

// The renames and presets give parameters by their index in the nested layout, in order.
internal data Nest {
  layout: Frozen<Layout>,
  prefix: Text,
  renames: List<(u32, Text)>,
  presets: List<Preset>,
}

// A value that a nested block already had.
internal data Preset { index: u32, number: Int, text: List<u8> }

internal fn Layout.size(self) -> Size { @origins.size }

internal inline fn Layout.find(self, name: [u8]) -> u32? { @find_hashed(name, hash_of(name)) }

internal inline fn Layout.prefetch(self, hash: u64) { @index.prefetch(hash) }

internal inline fn Layout.find_hashed(self, name: [u8], hash: u64) -> u32? {
  @index.find(hash, index => {
    origin = @origins[index]
    prefix = @scopes[origin.scope].prefix.bytes
    stem = @entries[origin.entry].stem.bytes
    name.size == prefix.size + stem.size
      and name[..prefix.size] == prefix
      and name[prefix.size..] == stem
  })
}

internal fn Layout.name_of(self, index: Size) -> Text {
  origin = @origins[index]
  @scopes[origin.scope].prefix + @entries[origin.entry].stem
}

// Returns the place of a parameter's first hole.
internal inline fn Layout.place_of(self, index: Size) -> Place {
  origin = @origins[index]
  @scopes[origin.scope].place.plus(@entries[origin.entry].place)
}

internal inline fn Layout.rule_of(self, index: Size) -> u32 { @entries[@origins[index].entry].rule }

// Also returns the nested blocks' values, by their parameters' new indexes.
internal fn lay_out(take mentions: List<Mention>, take edges: List<Edge>) -> (Layout, List<Preset>)
    fails Mistake {
  max_names =
    mentions.sum(mention => if mention.subject is :nest(nest) { nest.layout.size() } else { 1 })
  var layout = Layout { edges, scopes: [], index: NameIndex(max_names) }
  layout.origins.reserve_exact(max_names)
  layout.scopes.push(Scope { prefix: "", place: Place {} })

  var presets = List<Preset>(), nesting = Nesting {}
  for mention in take mentions {
    place = mention.place
    match take mention.subject {
      :hole(name, kind, accepts, patch) => {
        _ = layout.add(name, place, kind, accepts, [Hole { place: Place {}, patch }])
      }
      :nest(nest) => {
        layout.add_nest(nest, place, edit nesting)
        for preset in take nest.presets {
          presets.push(Preset { ..preset, index: nesting.new_indexes[preset.index] })
        }
      }
    }
  }

  (layout, presets)
}

// Gives holes to the parameter of this name, which may be a new one, and returns its index.
fn Layout.add(
  edit self,
  take name: Text,
  place: Place,
  kind: Kind,
  accepts: Range,
  holes: [Hole],
) -> u32 fails Mistake {
  proved require starts_at_zero(holes)

  hash = hash_of(name)
  if @find_hashed(name, hash) is some(index) {
    @merge(index, place, kind, accepts, holes)
    return index
  }

  @add_parameter(hash, @own_origin(name, place, Rule { kind, accepts, holes }))
}

inline fn Layout.add_parameter(edit self, hash: u64, origin: Origin) -> u32 {
  index = u32(@origins.size)
  @origins.push(origin)
  @index.add(hash, index)
  @names_hash = chained(@names_hash, hash)
  index
}

fn Layout.own_origin(edit self, take name: Text, place: Place, take rule: Rule) -> Origin {
  @entries.push(Entry { stem: name, place, rule: u32(@rules.size) })
  @rules.push(rule)
  Origin { scope: own_scope, entry: u32(@entries.size - 1) }
}

fn Layout.merge(edit self, index: u32, place: Place, kind: Kind, accepts: Range, holes: [Hole])
    fails Mistake {
  first = @place_of(index)
  if @origins[index].scope != own_scope {
    @origins[index] = @own_origin(@name_of(index), first, copy @rules[@rule_of(index)])
  }

  entry = @entries[@origins[index].entry]
  edit rule = @rules[entry.rule]
  if rule.kind != kind { fail :mixed_kinds(entry.stem) }
  rule.accepts = rule.accepts.overlap(accepts) else fail :overflowing(entry.stem)
  distance = place.minus(first)
  for hole in holes {
    rule.holes.push(Hole { ..hole, place: distance.plus(hole.place) })
  }
}

// What's kept from one nest to the next.
data Nesting {
  shared: Map<u64, Shared> = Map(),  // By the hash of the layout's names.
  new_indexes: List<u32> = [],       // Where the latest nest's parameters went.
  names: List<u8> = [],              // Its parameters' new names, end to end.
}

data Shared { layout: Frozen<Layout>, first_entry: u32 }

fn Layout.add_nest(edit self, nest: Nest, place: Place, edit nesting: Nesting) fails Mistake {
  inner = nest.layout
  first_entry = @share(inner, edit nesting.shared)
  scope = u32(@scopes.size)
  @scopes.push(Scope { prefix: nest.prefix, place })

  // The names are all spelled first, because hashing bytes that were only just written is slow.
  edit names = nesting.names
  names.clear()
  for entry in @entries[first_entry..][..inner.size()] {
    names.extend(nest.prefix)
    names.extend(entry.stem)
  }

  nesting.new_indexes.clear()
  var renames = nest.renames[..], start = 0
  for inner_index in 0..u32(inner.size()) {
    entry = first_entry + inner_index
    name = names[start..][..nest.prefix.size + @entries[entry].stem.size]
    start += name.size
    if renames.first() is some((renamed, new_name)) and renamed == inner_index {
      nesting.new_indexes.push(@add_from(inner, inner_index, new_name, place))
      renames = renames[1..]
      continue
    }

    hash = hash_of(name)
    nesting.new_indexes.push(
      if @find_hashed(name, hash) is some(index) {
        @add_from(inner, inner_index, @name_of(index), place)
      } else {
        @add_parameter(hash, Origin { scope, entry })
      }
    )
  }
}

// Adds a nested parameter without sharing anything.
fn Layout.add_from(edit self, inner: Layout, index: u32, take name: Text, place: Place) -> u32
    fails Mistake {
  rule = inner.rules[inner.rule_of(index)]
  @add(name, place.plus(inner.place_of(index)), rule.kind, rule.accepts, rule.holes)
}

// Returns where the entries for another layout's parameters start, and adds them if they're new.
fn Layout.share(edit self, inner: Frozen<Layout>, edit shared: Map<u64, Shared>) -> u32 {
  if shared.get(inner.names_hash) is some(known) and known.layout == inner {
    return known.first_entry
  }

  // A rule that's no longer used is left behind, or deep nesting would pile them up.
  first_entry = u32(@entries.size)
  var new_rules = List<u32?>.filled(inner.rules.size, none)
  @entries.reserve(inner.size())
  for index in 0..inner.size() {
    inner_rule = inner.rule_of(index)
    rule = new_rules[inner_rule] else {
      @rules.push(inner.rules[inner_rule])
      u32(@rules.size - 1)
    }

    new_rules[inner_rule] = rule
    @entries.push(Entry { stem: inner.name_of(index), place: inner.place_of(index), rule })
  }

  shared[inner.names_hash] = Shared { layout: inner, first_entry }
  first_entry
}
