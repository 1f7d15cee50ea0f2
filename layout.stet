// What binding never changes about a block: its parameters' names, and where their holes are.
//
// A parameter is an entry in a scope. Each nested copy of a block gets a scope, which is a prefix
// and a place, and all the copies share one set of entries and rules. A parameter that can't share,
// because it wasn't nested, was renamed or was mentioned again, is in scope 0, where each has an
// entry and a rule of its own. A loaded block's parameters are all in scope 1, and share their
// rules.

part layout/nesting, proofs/layout

import ./formula { Range }
import ./holes { Hole, Kind, Patch, Place, PlacedHoles }
import ./name_index { NameIndex, chained, hash_of }
import ./plans {
  Plan, Site, are_moved, gathered, gathering_more, have_distinct_names, moving_a_merge,
  moving_a_plan, new_name_is_added, with_plan, with_plans,
}
import ./recorder { Mistake }
import ./sections { Edge }
import ./shortcut { Shortcut, no_shortcut }

internal type Layout {
  internal readonly edges: List<Edge>,
  internal readonly rules: List<Rule> = [],
  scopes: List<Scope>,
  entries: List<Entry> = [],
  origins: List<Origin> = [],  // There's one for each parameter, in the order of their first holes.
  index: NameIndex,
  internal readonly names_hash: u64 = 0,  // This covers all of the names, and their order.
}
  claim @scopes.size > 0
    and @scopes[own_scope].prefix.is_empty()
    and @scopes[own_scope].place == Place {}
  claim every origin in @origins { origin.scope < @scopes.size and origin.entry < @entries.size }
  claim every entry in @entries { entry.rule < @rules.size }
  // Merging holes into a parameter of scope 0 changes no other.
  claim own_parameters_share_nothing(@origins, @entries)
  // No two parameters have the same name, and the index has them all.
  claim is_indexed(@index, spellings(@scopes, @entries, @origins))

// The values that a parameter accepts, and its holes, whose places are counted from the first one.
// For a text, the values are lengths.
internal type Rule {
  internal readonly kind: Kind,
  internal readonly accepts: Range,
  internal readonly holes: List<Hole>,
}
  claim is_a_rule(@kind, @accepts, @holes)

spec fn is_a_rule(kind: Kind, accepts: Range, holes: [Hole]) -> Bool {
  holes.size > 0
    and holes[0].place == Place {}
    and every hole in holes { hole.patch.suits(kind, accepts) }
}

internal fn Rule.new(kind: Kind, accepts: Range, take holes: List<Hole>) -> Rule {
  proved require is_a_rule(kind, accepts, holes)

  Rule { kind, accepts, holes }
}

internal inline fn Rule.allows(self, kind: Kind, number: Int) -> Bool {
  kind == @kind and @accepts.has(number)
}

// Only a number with a single hole has one.
internal fn Rule.shortcut(self) -> Shortcut {
  claim @is_served_by(result)

  if @kind is not :number or @holes.size > 1 { return no_shortcut }
  match @holes[0].patch {
    :linear(linear) => Shortcut.of_linear(linear).within(@accepts)
    :computed(computation) => computation.shortcut.within(@accepts)
    :text(_) | :marker(_) => no_shortcut
  }
}

// Whether the shortcut only has values that this rule allows, and gives the word of its one hole.
internal spec fn Rule.is_served_by(self, shortcut: Shortcut) -> Bool {
  every n: Int { @is_served_at(shortcut, n) }
}

internal spec fn Rule.is_served_at(self, shortcut: Shortcut, number: Int) -> Bool {
  opaque
  if shortcut.has(number) {
    @allows(:number, number)
      and @holes is [hole]
      and hole.patch is :linear(_) | :computed(_)
      and shortcut.word_for(number) == hole.patch.word(number)
  } else {
    true
  }
}

data Scope { prefix: Text, place: Place }
data Entry { stem: Text, place: Place, rule: u32 }
data Origin { scope: u32, entry: u32 }

const own_scope: u32 = 0
const loaded_scope: u32 = 1

// What a recorder notes about the place that it has reached.
internal data Mention { place: Place, subject: Subject }
internal type Subject = hole(Text, Kind, Range, Patch) | nest(Nest)

// The renames and presets give parameters by their index in the nested layout, in order.
internal data Nest {
  layout: Frozen<Layout>,
  prefix: Text,
  renames: List<(u32, Text)>,
  presets: List<Preset>,
}

// A value that a nested block already had.
internal data Preset { index: u32, number: Int, text: List<u8> }

internal fn Layout.size(self) -> Size { @origins.size }

internal inline fn Layout.find(self, name: [u8]) -> u32? { @find_hashed(name, hash_of(name)) }

internal inline fn Layout.prefetch(self, hash: u64) { @index.prefetch(hash) }

internal inline fn Layout.find_hashed(self, name: [u8], hash: u64) -> u32? {
  claim if result is some(index) { index < @size() and @plans()[index].name == name }
  claim if result is none and hash == hash_of(name) {
    every plan in @plans() { plan.name != name }
  }

  proof names_of_plans(self)
  @index.find(hash, index => {
    origin = @origins[index]
    prefix = @scopes[origin.scope].prefix.bytes
    stem = @entries[origin.entry].stem.bytes
    name.size == prefix.size + stem.size
      and name[..prefix.size] == prefix
      and name[prefix.size..] == stem
  })
}

internal fn Layout.name_of(self, index: Size) -> Text {
  claim index < @size() and result == @plans()[index].name

  origin = @origins[index]
  @scopes[origin.scope].prefix + @entries[origin.entry].stem
}

// Returns the place of a parameter's first hole.
internal inline fn Layout.place_of(self, index: Size) -> Place {
  claim index < @size()
    and result.at == @plans()[index].sites[0].at
    and result.region == @plans()[index].sites[0].region

  origin = @origins[index]
  @scopes[origin.scope].place.plus(@entries[origin.entry].place)
}

internal inline fn Layout.rule_index(self, index: Size) -> u32 {
  @entries[@origins[index].entry].rule
}

internal inline fn Layout.rule_of(self, index: Size) -> read Rule { @rules[@rule_index(index)] }

internal inline fn Layout.holes_of(self, index: Size) -> PlacedHoles {
  PlacedHoles { first: @place_of(index), holes: @rule_of(index).holes }
}

// Also returns the nested blocks' values, by their parameters' new indexes.
internal fn lay_out(take mentions: List<Mention>, take edges: List<Edge>) -> (Layout, List<Preset>)
    fails Mistake {
  proved require every mention in mentions { mention.is_well_formed() }
  claim if succeeds {
    result.0.plans() == gathered(plans_of(mentions)) and result.0.edges == edges
  }

  max_names =
    mentions.sum(mention => if mention.subject is :nest(nest) { nest.layout.size() } else { 1 })
  scopes: List<Scope> = [Scope { prefix: "", place: Place {} }]
  var layout = Layout { edges, scopes, index: NameIndex(max_names) }
  layout.origins.reserve_exact(max_names)

  var presets = List<Preset>()
  var shared = Map<u64, Shared>(), prefixes = UsedPrefixes(max_names), scratch = List<u8>()
  for done, mention in take mentions {
    invariant layout.plans() == gathered(plans_of((old mentions)[..done]))
      and layout.edges == old edges
    invariant layout.has_copies(shared)

    spec earlier = plans_of((old mentions)[..done])
    prove plans_of((old mentions)[..done + 1]) == earlier + mention.plans()
    place = mention.place
    match take mention.subject {
      :hole(name, kind, accepts, patch) => {
        _ = layout.add(name, place, kind, accepts, [Hole { place: Place {}, patch }])
      }
      :nest(nest) => {
        proof gathering_more(earlier, nest.plans(place))
        presets.append(layout.add_nest(nest, place, edit shared, edit prefixes, edit scratch))
      }
    }
  }

  (layout, presets)
}

// A whole parameter of a saved block, with the place of its first hole.
internal data Declaration { name: Text, place: Place, rule: Rule }

// Returns none if two have the same name. Equal rules are kept once, so that binding has as little
// memory to reach as it does in the copies of a nested block.
internal fn Layout.of(take declarations: List<Declaration>, take edges: List<Edge>) -> Layout? {
  spec declared = (old declarations).map(declaration => declaration.plan())

  claim if result is some(layout) { layout.plans() == declared and layout.edges == edges }

  var rules = List<Rule>(), entries = List<Entry>(), known = Map<Rule, u32>()
  for done, declaration in take declarations {
    invariant every rule, index in known { index < rules.size and rules[index] == rule }
    invariant entries.size == done and every at, entry in entries {
      entry.rule < rules.size
        and rules[entry.rule].plan(entry.stem, entry.place.at, entry.place.region) == declared[at]
    }

    Declaration { name, place, rule } = take declaration
    index = known.get_or_insert(rule, u32(rules.size))
    if index == rules.size { rules.push(rule) }
    entries.push(Entry { stem: name, place, rule: index })
  }

  scopes = List.filled(2, Scope { prefix: "", place: Place {} })
  var layout = Layout { edges, rules, scopes, index: NameIndex(entries.size), entries }
  for entry in 0..u32(layout.entries.size) {
    invariant every origin in layout.origins { origin.scope == loaded_scope }

    name = layout.entries[entry].stem
    hash = hash_of(name)
    if layout.find_hashed(name, hash) is not none { return none }
    _ = layout.add_parameter(hash, Origin { scope: loaded_scope, entry })
  }

  layout
}

// Gives holes to the parameter of this name, which may be a new one, and returns its index.
fn Layout.add(
  edit self,
  take name: Text,
  place: Place,
  kind: Kind,
  accepts: Range,
  holes: [Hole],
) -> u32 fails Mistake {
  proved require is_a_rule(kind, accepts, holes)
  claim if succeeds {
    @plans() == with_plan(
      (old self).plans(),
      Plan.of(name, kind, accepts, holes, place.at, place.region),
    ) and only_added(old self, self)
  }

  hash = hash_of(name)
  if @find_hashed(name, hash) is some(index) {
    proof names_of_plans(self)
    @merge(index, place, kind, accepts, holes)
    return index
  }

  @add_parameter(hash, @own_origin(name, place, Rule { kind, accepts, holes }))
}

inline fn Layout.add_parameter(edit self, hash: u64, origin: Origin) -> u32 {
  spec plan = (old self).plan_from(origin)

  proved require origin.scope < @scopes.size and origin.entry < @entries.size
  proved require @is_shared(origin.entry)
  proved require origin.scope != own_scope or @is_unused(origin.entry)
  proved require every known in @plans() { known.name != plan.name }
  proved require any name: List<u8> { name == plan.name and hash_of(name) == hash }
  claim @plans() == (old self).plans() + [plan]
  claim @entries == old @entries
    and @rules == old @rules
    and @scopes == old @scopes
    and @edges == old @edges
    and @origins == old @origins + [origin]

  proof names_of_plans(self)
  spec names = spellings(@scopes, @entries, @origins)
  index = u32(@origins.size)
  @origins.push(origin)
  @index.add(hash, index)
  prove spellings(@scopes, @entries, @origins) == names + [plan.name]
  @names_hash = chained(@names_hash, hash)
  index
}

fn Layout.own_origin(edit self, take name: Text, place: Place, take rule: Rule) -> Origin {
  claim result.scope == own_scope
    and result.entry == old @entries.size
    and @entries.size == old @entries.size + 1
  claim @is_unused(result.entry) and @is_shared(result.entry)
  claim @plan_from(result)
    == Plan.of(name, rule.kind, rule.accepts, rule.holes, place.at, place.region)
  claim @plans() == (old self).plans() and @origins == old @origins and only_added(old self, self)

  @entries.push(Entry { stem: name, place, rule: u32(@rules.size) })
  @rules.push(rule)
  Origin { scope: own_scope, entry: u32(@entries.size - 1) }
}

fn Layout.merge(edit self, index: u32, place: Place, kind: Kind, accepts: Range, holes: [Hole])
    fails Mistake {
  spec before = (old self).plans()

  proved require index < @size() and is_a_rule(kind, accepts, holes)
  claim if succeeds {
    added = Plan.of(before[index].name, kind, accepts, holes, place.at, place.region)
    @plans() == before.with_item_at(index, before[index].merged(added))
      and only_added(old self, self)
  }

  first = @place_of(index)
  if @origins[index].scope != own_scope { @unshare(index) }
  entry = @entries[@origins[index].entry]
  spec unshared = self
  @rules[entry.rule].merge(entry.stem, place.minus(first), kind, accepts, holes)
  proof only_own_plan_changed(unshared, self, index)
  proof {
    (was, now) = (unshared.rules[entry.rule], @rules[entry.rule])

    // The rule merged the holes at their distance from its first, so both sides are moved back.
    added =
      Plan.of(entry.stem, kind, accepts, holes, place.at - first.at, place.region - first.region)
    moving_a_merge(was.plan(entry.stem, 0, 0), added, first.at, first.region)
    moving_a_plan(entry.stem, was.kind, was.accepts, was.holes, 0, 0, first.at, first.region)
    moving_a_plan(entry.stem, now.kind, now.accepts, now.holes, 0, 0, first.at, first.region)
  }
}

// Gives a nested parameter an entry and a rule of its own.
fn Layout.unshare(edit self, index: u32) {
  proved require index < @size()
  claim @plans() == (old self).plans() and only_added(old self, self)
  claim @size() == old @size() and @origins[index].scope == own_scope
  claim @place_of(index) == (old self).place_of(index)

  origin = @own_origin(@name_of(index), @place_of(index), copy @rule_of(index))
  spec names = spellings(@scopes, @entries, @origins)
  @origins[index] = origin
  prove spellings(@scopes, @entries, @origins) == names
}

// Adds holes that start at this distance from the rule's first.
fn Rule.merge(edit self, name: Str, distance: Place, kind: Kind, accepts: Range, holes: [Hole])
    fails Mistake {
  proved require is_a_rule(kind, accepts, holes)
  claim if succeeds {
    @plan(name, 0, 0) == (old self).plan(name, 0, 0)
      .merged(Plan.of(name, kind, accepts, holes, distance.at, distance.region))
  }

  if @kind != kind { fail :mixed_kinds(name) }
  @accepts = @accepts.overlap(accepts) else fail :overflowing(name)
  for done, hole in holes {
    invariant @holes.size == old @holes.size + done and @holes[..old @holes.size] == old @holes
    invariant every at in 0..done {
      added = @holes[old @holes.size + at]
      added.patch == holes[at].patch
        and added.place.at == distance.at + holes[at].place.at
        and added.place.region == distance.region + holes[at].place.region
    }

    @holes.push(Hole { ..hole, place: distance.plus(hole.place) })
  }
}

// The claims above are written in terms of these definitions.

// The layout's parameters, with their whole names, and their holes' places in the whole block.
internal spec fn Layout.plans(self) -> [Plan] { @origins.map(origin => @plan_from(origin)) }

spec fn Layout.plan_from(self, origin: Origin) -> Plan {
  require origin.scope < @scopes.size
    and origin.entry < @entries.size
    and @entries[origin.entry].rule < @rules.size

  (scope, entry) = (@scopes[origin.scope], @entries[origin.entry])
  @rules[entry.rule].plan(
    scope.prefix.bytes + entry.stem.bytes,
    scope.place.at + entry.place.at,
    scope.place.region + entry.place.region,
  )
}

spec fn Rule.plan(self, name: [u8], at: Int, region: Int) -> Plan {
  Plan.of(name, @kind, @accepts, @holes, at, region)
}

internal spec fn Declaration.plan(self) -> Plan { @rule.plan(@name, @place.at, @place.region) }

// What a recording plans, before the parameters that have the same name are merged.
internal spec fn plans_of(mentions: [Mention]) -> [Plan] {
  mentions.flat_map(mention => mention.plans())
}

internal spec fn Mention.plans(self) -> [Plan] {
  match @subject {
    :hole(name, kind, accepts, patch) => [
      Plan.of(name, kind, accepts, [Hole { place: Place {}, patch }], @place.at, @place.region),
    ]
    :nest(nest) => nest.plans(@place)
  }
}

// The nested block's own plans, moved to where it's nested, and with their new names.
internal spec fn Nest.plans(self, place: Place) -> [Plan] {
  range_list(0, @layout.size()).map(index => Plan {
    ..@layout.plans()[index].moved(place.at, place.region),
    name: @new_name(index),
  })
}

internal spec fn Nest.new_name(self, index: Int) -> [u8] {
  require 0 <= index < @layout.size()

  if @renames.first_where(rename => rename.0 == index) is some(rename) { return rename.1.bytes }
  @prefix.bytes + @layout.plans()[index].name
}

internal spec fn Mention.is_well_formed(self) -> Bool {
  match @subject {
    :hole(_, kind, accepts, patch) => patch.suits(kind, accepts)
    :nest(nest) => nest.is_well_formed()
  }
}

spec fn Nest.is_well_formed(self) -> Bool {
  every j in 0..@renames.size {
    every i in 0..j { @renames[i].0 < @renames[j].0 }
  }
}
