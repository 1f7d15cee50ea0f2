// Why sharing entries and rules among the copies of a nested block changes none of their plans.

part of layout

spec fn spellings(scopes: [Scope], entries: [Entry], origins: [Origin]) -> [[u8]] {
  origins.map(origin => if origin.scope < scopes.size and origin.entry < entries.size {
    scopes[origin.scope].prefix.bytes + entries[origin.entry].stem.bytes
  } else {
    []
  })
}

// Whether the names are all different, and the index has each one's position.
spec fn is_indexed(index: NameIndex, names: [[u8]]) -> Bool {
  opaque
  names.size <= 1 << 32
    and (every j in 0..names.size {
      every i in 0..j { names[i] != names[j] }
    })
    and every at in 0..names.size {
      every name: List<u8> {
        if name == names[at] { index.holds(hash_of(name), u32(at)) }
      }
    }
}

internal proof fn names_of_plans(layout: Layout) {
  spec names = spellings(layout.scopes, layout.entries, layout.origins)
  claim every at in 0..layout.size() { layout.plans()[at].name == names[at] }
  claim have_distinct_names(layout.plans())
}

spec fn own_parameters_share_nothing(origins: [Origin], entries: [Entry]) -> Bool {
  every index, own in origins {
    if own.scope == own_scope {
      own.entry < entries.size
        and (every other, origin in origins { other == index or origin.entry != own.entry })
        and every other, entry in entries {
          other == own.entry or entry.rule != entries[own.entry].rule
        }
    }
  }
}

// Whether no parameter has this entry as its own, so that it will never change.
spec fn Layout.is_shared(self, entry: Int) -> Bool {
  every origin in @origins { origin.scope != own_scope or origin.entry != entry }
}

// Whether no parameter has this entry, and no other entry has its rule.
spec fn Layout.is_unused(self, entry: Int) -> Bool {
  0 <= entry < @entries.size
    and (every origin in @origins { origin.entry != entry })
    and every at, other in @entries { at == entry or other.rule != @entries[entry].rule }
}

spec fn Layout.plan_of_entry(self, at: Int) -> Plan {
  require 0 <= at < @entries.size and @entries[at].rule < @rules.size

  entry = @entries[at]
  @rules[entry.rule].plan(entry.stem, entry.place.at, entry.place.region)
}

// Whether the edges, the scopes and the shared entries are as they were.
spec fn only_added(before: Layout, after: Layout) -> Bool {
  after.edges == before.edges
    and after.scopes == before.scopes
    and after.entries.size >= before.entries.size
    and every at in 0..before.entries.size {
      if before.is_shared(at) {
        after.is_shared(at) and after.plan_of_entry(at) == before.plan_of_entry(at)
      }
    }
}

spec fn Layout.has_copy(self, inner: Layout, first_entry: Int) -> Bool {
  0 <= first_entry <= @entries.size - inner.size() and every at, plan in inner.plans() {
    @is_shared(first_entry + at) and @plan_of_entry(first_entry + at) == plan
  }
}

spec fn Layout.has_copies(self, shared: Map<u64, Shared>) -> Bool {
  every _, known in shared { @has_copy(known.layout, known.first_entry) }
}

spec fn prefixed_names(prefix: [u8], plans: [Plan]) -> [u8] {
  plans.flat_map(plan => prefix + plan.name)
}

// Whether these are the nest's renames of the parameters from this one on.
spec fn Renames.are_left_of(self, nest: Nest, index: Int) -> Bool {
  passed = nest.renames.size - @rest.size
  passed >= 0
    and @rest == nest.renames[passed..]
    and every at, rename in nest.renames { (rename.0 < index) == (at < passed) }
}

// A shared entry, in the nest's scope, has the plan that the nest gives it, under its prefixed
// name.
proof fn plan_of_a_nested_parameter(
  layout: Layout,
  earlier: [Plan],
  nest: Nest,
  place: Place,
  index: Size,
  origin: Origin,
) {
  require index < nest.layout.size(),
    origin.scope < layout.scopes.size,
    origin.entry < layout.entries.size
  require layout.scopes[origin.scope] == Scope { prefix: nest.prefix, place }
  require layout.plan_of_entry(origin.entry) == nest.layout.plans()[index]

  spec plans = nest.plans(place)
  spec inner = nest.layout.plans()[index]
  claim plans[index] == Plan { ..inner.moved(place.at, place.region), name: nest.new_name(index) }
  claim layout.plan_from(origin) == Plan { ..plans[index], name: nest.prefix.bytes + inner.name }
  claim with_plans(earlier, plans[..index + 1])
    == with_plan(with_plans(earlier, plans[..index]), plans[index])
}

proof fn only_own_plan_changed(before: Layout, after: Layout, index: Int) {
  require 0 <= index < before.size() and before.origins[index].scope == own_scope
  require after.origins == before.origins,
    after.entries == before.entries,
    after.scopes == before.scopes,
    after.edges == before.edges
  require after.rules.size == before.rules.size
  require every at, rule in before.rules {
    at == before.entries[before.origins[index].entry].rule or after.rules[at] == rule
  }

  claim after.plans() == before.plans().with_item_at(index, after.plans()[index])
  claim only_added(before, after)
}

// Moving a mention moves all of its holes, even those of a nested block.
internal proof fn moving_mentions(before: [Mention], after: [Mention], start: Place) {
  require after.size == before.size
  require every at, was in before {
    after[at].subject == was.subject and after[at].place.is_sum(start, was.place)
  }

  claim plans_of(after) == plans_of(before).map(plan => plan.moved(start.at, start.region))

  if before.size > 0 {
    last = before.size - 1
    moving_mentions(before[..last], after[..last], start)
    prove after[last].plans()
        == before[last].plans().map(plan => plan.moved(start.at, start.region)) by {
      moving_a_mention(before[last], after[last], start)
    }
  }
}

proof fn moving_a_mention(before: Mention, after: Mention, start: Place) {
  require after.subject == before.subject and after.place.is_sum(start, before.place)
  claim after.plans() == before.plans().map(plan => plan.moved(start.at, start.region))
}

// What a block needs to know of one parameter.
internal proof fn plan_of_parameter(layout: Layout, index: Size) {
  require index < layout.size()

  spec plan = layout.plans()[index]
  spec rule = layout.rule_of(index)
  claim plan.kind == rule.kind and plan.low == rule.accepts.low and plan.high == rule.accepts.high
  claim plan.sites.size == rule.holes.size and plan.sites.size > 0
  claim every site in plan.sites { site.patch.suits(rule.kind, rule.accepts) }
  claim every at, hole in rule.holes {
    plan.sites[at] == Site {
      at: plan.sites[0].at + hole.place.at,
      region: plan.sites[0].region + hole.place.region,
      patch: hole.patch,
    }
  }
}

internal proof fn moving_a_nest(nest: Nest, place: Place) {
  claim are_moved(nest.layout.plans(), nest.plans(place), place.at, place.region)
}
