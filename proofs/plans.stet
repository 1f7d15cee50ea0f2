// What merging, moving and patching do to plans.

part of plans

internal proof fn new_name_is_added(plans: [Plan], plan: Plan) {
  require every known in plans { known.name != plan.name }
  claim with_plan(plans, plan) == plans + [plan]
}

internal proof fn moving_a_plan(
  name: [u8],
  kind: Kind,
  accepts: Range,
  holes: [Hole],
  at: Int,
  region: Int,
  by_at: Int,
  by_region: Int,
) {
  claim Plan.of(name, kind, accepts, holes, at, region).moved(by_at, by_region)
    == Plan.of(name, kind, accepts, holes, at + by_at, region + by_region)
}

internal spec fn with_plans(plans: [Plan], more: [Plan]) -> [Plan] {
  last = more.last() else return plans
  with_plan(with_plans(plans, more[..more.size - 1]), last)
}

internal proof fn gathering_more(plans: [Plan], more: [Plan]) {
  claim gathered(plans + more) == with_plans(gathered(plans), more)
}

internal proof fn moving_a_merge(plan: Plan, other: Plan, at: Int, region: Int) {
  claim plan.merged(other).moved(at, region)
    == plan.moved(at, region).merged(other.moved(at, region))
}

// Gathering neither loses a hole nor makes one up, and gives each to the parameter of its name.
internal proof fn gathering_keeps_sites(plans: [Plan]) {
  claim every plan in gathered(plans) {
    every site in plan.sites { has_site(plans, plan.name, site) }
  }

  claim every plan in plans {
    every site in plan.sites { has_site(gathered(plans), plan.name, site) }
  }

  if plans.last() is some(last) {
    earlier = plans[..plans.size - 1]
    gathering_keeps_sites(earlier)
  }
}

// A gathered parameter allows a value exactly if every mention of its name does.
pub proof fn gathering_keeps_limits(plans: [Plan], kind: Kind, number: Int) {
  claim have_distinct_names(gathered(plans))
  claim every plan in plans {
    any whole in gathered(plans) { whole.name == plan.name }
  }

  claim every whole in gathered(plans) {
    whole.allows(kind, number)
      == every plan in plans { plan.name != whole.name or plan.allows(kind, number) }
  }

  if plans.last() is some(last) {
    earlier = plans[..plans.size - 1]
    gathering_keeps_limits(earlier, kind, number)
  }
}

spec fn has_site(plans: [Plan], name: [u8], site: Site) -> Bool {
  any plan in plans { plan.name == name and plan.sites.has(site) }
}

internal proof fn gathering_keeps_the_layout(plans: [Plan], bytes: [u8], edges: [Edge]) {
  require are_laid_out(plans, bytes, edges)
  claim are_laid_out(gathered(plans), bytes, edges)

  gathering_keeps_sites(plans)
}

internal spec fn are_before(plans: [Plan], at: Int, region: Int) -> Bool {
  every plan in plans {
    every site in plan.sites { site.is_before(at, region) }
  }
}

// A recording can grow, or change after its last hole.
internal proof fn writing_after_the_holes(
  plans: [Plan],
  before: [u8],
  after: [u8],
  edges: [Edge],
  more: [Edge],
  at: Int,
) {
  require are_laid_out(plans, before, edges), are_before(plans, at, edges.size)
  require 0 <= at <= min(before.size, after.size), after[..at] == before[..at]
  claim are_laid_out(plans, after, edges + more)
}

internal proof fn adding_a_hole(plans: [Plan], added: Plan, bytes: [u8], edges: [Edge]) {
  require are_laid_out(plans, bytes, edges)
  require added.sites is [site]
    and site.is_in(bytes)
    and site.is_among(edges)
    and are_before(plans, site.at, site.region)
  claim are_laid_out(plans + [added], bytes, edges)
}

// Whether the holes are the same apart from their places. Names may change, unless that would
// split a parameter.
internal spec fn are_moved(plans: [Plan], moved: [Plan], at: Int, region: Int) -> Bool {
  moved.size == plans.size and every i, plan in plans {
    moved[i].sites == plan.moved(at, region).sites
      and every j, other in plans { other.name != plan.name or moved[j].name == moved[i].name }
  }
}

internal proof fn joining(
  plans: [Plan],
  bytes: [u8],
  edges: [Edge],
  inner: [Plan],
  inner_bytes: [u8],
  inner_edges: [Edge],
  moved: [Plan],
) {
  require are_laid_out(plans, bytes, edges), are_laid_out(inner, inner_bytes, inner_edges)
  require are_moved(inner, moved, bytes.size, edges.size)
  claim are_laid_out(plans + moved, bytes + inner_bytes, edges + inner_edges)
}

// Whether two holes are the same one, or have no byte in common.
internal spec fn Site.is_clear_of(self, other: Site) -> Bool {
  @end() <= other.at or other.end() <= @at
}

internal proof fn own_holes_are_apart(plans: [Plan], index: Int) {
  require are_apart(plans), 0 <= index < plans.size
  claim every a in plans[index].sites {
    every b in plans[index].sites { a == b or a.is_clear_of(b) }
  }
}

// Patching one parameter leaves every other's holes alone.
internal proof fn patching(plans: [Plan], before: [u8], after: [u8], edges: [Edge], index: Int) {
  require are_laid_out(plans, before, edges), have_distinct_names(plans), 0 <= index < plans.size
  require plans[index].covers_changes(before, after)
  require every site in plans[index].sites { site.is_in(after) }
  claim every other, plan in plans {
    other == index or every site in plan.sites {
      every at in site.at..site.end() { after[at] == before[at] }
    }
  }

  claim are_laid_out(plans, after, edges)
}

// What a parameter's holes hold depends on no other bytes.
internal proof fn keeping_the_holes(plan: Plan, before: [u8], after: [u8], number: Int) {
  require after.size == before.size
  require every site in plan.sites {
    site.is_in(before)
      and (site.patch is :text(_)) == (plan.kind is :text)
      and every at in site.at..site.end() { after[at] == before[at] }
  }

  claim plan.text_in(after) == plan.text_in(before)
  claim if plan.is_filled(before, number) { plan.is_filled(after, number) }
}

internal proof fn markers_are_unique(plans: [Plan], index: Int) {
  require are_apart(plans), have_distinct_names(plans), 0 <= index < plans.size
  claim every own in plans[index].sites {
    every other, plan in plans {
      every site in plan.sites {
        own.patch is not :marker(_)
          or not site.is_marker_at(own.region)
          or (other == index and site == own)
      }
    }
  }
}
