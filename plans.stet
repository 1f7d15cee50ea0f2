// A plain description of parameters and their holes, which shares nothing and has no index. It's
// only for claims: those in recorder.stet say what a recording plans, those in layout.stet that a
// layout has the same plans, and those in block.stet that binding follows them.

import ./formula { Range }
import ./holes { Hole, Kind, Patch, Place }

// A hole, by its offset and its region in the whole recording.
internal spec data Site { at: Int, region: Int, patch: Patch }

// A parameter, which accepts values of its kind from low to high.
internal spec data Plan { name: List<u8>, kind: Kind, low: Int, high: Int, sites: List<Site> }

// The holes' places are counted from `at` and `region`.
internal spec fn Plan.of(
  name: [u8],
  kind: Kind,
  accepts: Range,
  holes: [Hole],
  at: Int,
  region: Int,
) -> Plan {
  sites = holes.map(hole => Site {
    at: at + hole.place.at,
    region: region + hole.place.region,
    patch: hole.patch,
  })

  Plan { name, kind, low: accepts.low, high: accepts.high, sites }
}

internal spec fn Plan.allows(self, kind: Kind, number: Int) -> Bool {
  kind == @kind and @low <= number <= @high
}

internal spec fn Site.moved(self, at: Int, region: Int) -> Site {
  Site { ..self, at: @at + at, region: @region + region }
}

internal spec fn Plan.moved(self, at: Int, region: Int) -> Plan {
  Plan { ..self, sites: @sites.map(site => site.moved(at, region)) }
}

// One parameter with the holes of both, which allows only what both do.
internal spec fn Plan.merged(self, other: Plan) -> Plan {
  Plan {
    ..self,
    low: max(@low, other.low),
    high: if other.kind == @kind { min(@high, other.high) } else { @low - 1 },
    sites: @sites + other.sites,
  }
}

internal spec fn with_plan(plans: [Plan], plan: Plan) -> [Plan] {
  opaque
  index = plans.find_where(known => known.name == plan.name) else return plans + [plan]
  plans.with_item_at(index, plans[index].merged(plan))
}

// Merges the plans that have the same name.
internal spec fn gathered(plans: [Plan]) -> [Plan] {
  last = plans.last() else return []
  with_plan(gathered(plans[..plans.size - 1]), last)
}

internal spec fn have_distinct_names(plans: [Plan]) -> Bool {
  every j in 0..plans.size {
    every i in 0..j { plans[i].name != plans[j].name }
  }
}

internal proof fn new_name_is_added(plans: [Plan], plan: Plan) {
  require every known in plans { known.name != plan.name }
  claim with_plan(plans, plan) == plans + [plan]

  unfold with_plan(plans, plan)
}

internal proof fn known_name_is_merged(plans: [Plan], index: Int, plan: Plan) {
  require have_distinct_names(plans), 0 <= index < plans.size, plans[index].name == plan.name
  claim with_plan(plans, plan) == plans.with_item_at(index, plans[index].merged(plan))

  unfold with_plan(plans, plan)
}

internal proof fn moving_a_plan(
  name: [u8],
  kind: Kind,
  accepts: Range,
  holes: [Hole],
  at: Int,
  region: Int,
  by_at: Int,
  by_region: Int,
) {
  claim Plan.of(name, kind, accepts, holes, at, region).moved(by_at, by_region)
    == Plan.of(name, kind, accepts, holes, at + by_at, region + by_region)
}

internal spec fn with_plans(plans: [Plan], more: [Plan]) -> [Plan] {
  last = more.last() else return plans
  with_plan(with_plans(plans, more[..more.size - 1]), last)
}

internal proof fn gathering_more(plans: [Plan], more: [Plan]) {
  claim gathered(plans + more) == with_plans(gathered(plans), more)
}

internal proof fn moving_a_merge(plan: Plan, other: Plan, at: Int, region: Int) {
  claim plan.merged(other).moved(at, region)
    == plan.moved(at, region).merged(other.moved(at, region))
}
