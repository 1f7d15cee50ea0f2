// Why the sections go on agreeing with the parameters as those are bound and cleared.

part of tracker

// Whether the owners and the parameters are this layout's, whose holes are apart and in its
// regions.
spec fn Tracker.is_for(self, layout: Layout, parameters: [Parameter]) -> Bool {
  are_owners_of(layout, @owners)
    and have_rules_of(layout, parameters)
    and are_apart(layout.plans())
    and every plan in layout.plans() {
      every site in plan.sites { site.is_among(layout.edges) }
    }
}

spec fn have_rules_of(layout: Layout, parameters: [Parameter]) -> Bool {
  parameters.size == layout.size()
    and every index, parameter in parameters { parameter.rule_index() == layout.rule_index(index) }
}

spec fn MarkerOwner.is_in(self, layout: Layout) -> Bool {
  @parameter < layout.size() and @hole < layout.plans()[@parameter].sites.size
}

spec fn MarkerOwner.site(self, layout: Layout) -> Site {
  require @is_in(layout)

  layout.plans()[@parameter].sites[@hole]
}

spec fn are_owners_of(layout: Layout, owners: [MarkerOwner?]) -> Bool {
  every start, found in owners {
    if found is some(owner) {
      owner.is_in(layout) and owner.site(layout).is_marker_at(start)
    }
  }
}

spec fn sites_in(sections: Sections, sites: [Site], section: Int) -> Int {
  sites.count(site => sections.section_of(site.region) == section)
}

internal spec fn unfilled_sites(layout: Layout, parameters: [Parameter], index: Int) -> [Site] {
  is_unfilled =
    0 <= index < min(parameters.size, layout.size()) and not parameters[index].is_bound()
  if is_unfilled { layout.plans()[index].sites } else { [] }
}

// Counts the unfilled holes of the first few parameters, in one section, or if none is given, in
// all.
spec fn unfilled_count(
  sections: Sections,
  layout: Layout,
  parameters: [Parameter],
  count: Int,
  section: Int?,
) -> Int {
  claim result >= 0

  if count <= 0 { return 0 }
  unfilled_count(sections, layout, parameters, count - 1, section)
    + count_in(sections, unfilled_sites(layout, parameters, count - 1), section)
}

internal spec fn count_in(sections: Sections, sites: [Site], section: Int?) -> Int {
  if section is some(index) { sites_in(sections, sites, index) } else { sites.size }
}

internal spec fn is_tracked(sections: Sections, layout: Layout, parameters: [Parameter]) -> Bool {
  opaque
  knows_switches(sections, layout, parameters)
    and sections.unfilled_holes
      == unfilled_count(sections, layout, parameters, parameters.size, none)
    and (every section: u32 {
      sections.holes_in(section)
        == unfilled_count(sections, layout, parameters, parameters.size, section)
    })
}

// Whether every section that's around an unfilled hole is switched as its condition says.
spec fn knows_switches(sections: Sections, layout: Layout, parameters: [Parameter]) -> Bool {
  sections.follows(layout.edges) and every region in 0..=layout.edges.size {
    sections.holes_in(sections.section_of(region)) <= 0
      or agrees_around(sections, layout, parameters, region)
  }
}

spec fn agrees_around(
  sections: Sections,
  layout: Layout,
  parameters: [Parameter],
  region: Int,
) -> Bool {
  every start in starts_around(layout.edges, region) { agrees(sections, layout, parameters, start) }
}

spec fn agrees(sections: Sections, layout: Layout, parameters: [Parameter], start: Int) -> Bool {
  sections.is_on(sections.section_of(start + 1)) == is_switched_on(layout, parameters, start)
}

internal proof fn counted_sites(
  sections: Sections,
  layout: Layout,
  parameters: [Parameter],
  count: Int,
  section: Int?,
) {
  require 0 <= count
  decreases count
  claim (unfilled_count(sections, layout, parameters, count, section) > 0)
    == any index in 0..count {
      count_in(sections, unfilled_sites(layout, parameters, index), section) > 0
    }

  if count > 0 {
    counted_sites(sections, layout, parameters, count - 1, section)
  }
}

// A new block.

spec fn all_count(sections: Sections, layout: Layout, count: Int, section: Int?) -> Int {
  if count <= 0 or count > layout.size() { return 0 }
  all_count(sections, layout, count - 1, section)
    + count_in(sections, layout.plans()[count - 1].sites, section)
}

// Whether the sections have been told of the holes of the first few parameters, and some of the
// next's.
spec fn has_added(
  blank: Sections,
  sections: Sections,
  layout: Layout,
  count: Int,
  more: [Site],
) -> Bool {
  has_same_shape(blank, sections)
    and sections.are_all_off()
    and sections.unfilled_holes == all_count(blank, layout, count, none) + more.size
    and every section: u32 {
      sections.holes_in(section)
        == all_count(blank, layout, count, section) + sites_in(blank, more, section)
    }
}

spec fn Tracker.is_new(self, layout: Layout) -> Bool {
  are_owners_of(layout, @owners) and any blank: Sections {
    blank.follows(layout.edges) and has_added(blank, @sections, layout, layout.size(), [])
  }
}

internal proof fn tracking_starts(tracker: Tracker, layout: Layout, parameters: [Parameter]) {
  require tracker.is_new(layout), tracker.is_for(layout, parameters)
  require every parameter in parameters { not parameter.is_bound() }
  claim tracker.tracks(layout, parameters)
}

// A binding.

// Whether each of these markers has a section to itself.
spec fn has_own_sections(sections: Sections, sites: [Site]) -> Bool {
  every site in sites {
    site.patch is not :marker(_)
      or (sections.section_of(site.region + 1) != 0 and every other in sites {
        other == site or not is_marker_of(sections, other, sections.section_of(site.region + 1))
      })
  }
}

spec fn is_marker_of(sections: Sections, site: Site, section: Int) -> Bool {
  site.patch is :marker(_) and sections.section_of(site.region + 1) == section
}

// Whether these holes were counted as filled, and no others were.
spec fn has_filled(before: Sections, after: Sections, sites: [Site]) -> Bool {
  has_same_shape(before, after)
    and after.unfilled_holes == before.unfilled_holes - sites.size
    and every section: u32 {
      after.holes_in(section) == before.holes_in(section) - sites_in(before, sites, section)
    }
}

// Whether each section that was switched has its marker among these holes.
spec fn switched_only(before: Sections, after: Sections, sites: [Site]) -> Bool {
  every section: Int {
    after.is_on(section) == before.is_on(section)
      or any site in sites { is_marker_of(before, site, section) }
  }
}

// Whether the switches of these holes' sections agree with their markers in the records.
spec fn are_switched(sections: Sections, sites: [Site], records: [u8]) -> Bool {
  every site in sites {
    site.patch is not :marker(_)
      or sections.is_on(sections.section_of(site.region + 1)) == site.enters(records)
  }
}

// Whether that's so of the markers that are on, or of those that are off, and the rest were left.
spec fn has_copied(
  before: Sections,
  after: Sections,
  sites: [Site],
  records: [u8],
  is_on: Bool,
) -> Bool {
  every site in sites {
    section = before.section_of(site.region + 1)
    site.patch is not :marker(_)
      or after.is_on(section)
        == if site.enters(records) == is_on { is_on } else { before.is_on(section) }
  }
}

proof fn markers_have_own_sections(
  tracker: Tracker,
  layout: Layout,
  parameters: [Parameter],
  index: Size,
) {
  require tracker.tracks(layout, parameters)
  require index < parameters.size
  claim has_own_sections(tracker.sections, layout.plans()[index].sites)

  markers_are_unique(layout.plans(), index)
}

proof fn counting_after_a_change(
  tracker: Tracker,
  layout: Layout,
  parameters: [Parameter],
  sections: Sections,
  index: Size,
  parameter: Parameter,
  count: Int,
  section: Int?,
) {
  require tracker.tracks(layout, parameters)
  require index < parameters.size, has_same_shape(tracker.sections, sections), count >= 0

  spec changed = parameters.with_item_at(index, parameter)
  spec change = count_in(tracker.sections, unfilled_sites(layout, changed, index), section)
    - count_in(tracker.sections, unfilled_sites(layout, parameters, index), section)

  decreases count

  claim unfilled_count(sections, layout, changed, count, section)
    == unfilled_count(tracker.sections, layout, parameters, count, section)
      + if index < count { change } else { 0 }

  if count > 0 {
    counting_after_a_change(
      tracker,
      layout,
      parameters,
      sections,
      index,
      parameter,
      count - 1,
      section,
    )
  }
}

// Only a parameter's own markers depend on its value.
proof fn switching_after_a_change(
  tracker: Tracker,
  layout: Layout,
  parameters: [Parameter],
  index: Size,
  parameter: Parameter,
  start: Int,
) {
  require tracker.tracks(layout, parameters)
  require index < parameters.size

  spec sites = layout.plans()[index].sites
  spec is_on = is_switched_on(layout, parameters.with_item_at(index, parameter), start)
  claim every site in sites {
    if site.is_marker_at(start) {
      is_on == (parameter.is_bound() and site.is_on_for(parameter.number))
    }
  }

  claim (any site in sites { site.is_marker_at(start) })
    or is_on == is_switched_on(layout, parameters, start)

  markers_are_unique(layout.plans(), index)
}

internal proof fn tracking_needs_no_update(
  tracker: Tracker,
  layout: Layout,
  parameters: [Parameter],
  index: Size,
  parameter: Parameter,
) {
  require tracker.tracks(layout, parameters)
  require index < parameters.size, parameters[index].is_bound(), parameter.is_bound()
  require tracker.sections.unfilled_holes == 0
    or every site in layout.plans()[index].sites { site.patch is not :marker(_) }

  spec changed = parameters.with_item_at(index, parameter)
  claim is_tracked(tracker.sections, layout, changed)

  // A complete block has no unfilled hole for a stale switch to be around.
  if tracker.sections.unfilled_holes == 0 {
    prove every section: u32 { tracker.sections.holes_in(section) == 0 } by {
      counted_sites(tracker.sections, layout, parameters, changed.size, none)
    }
  }
}

proof fn tracking_a_binding(
  before: Tracker,
  after: Tracker,
  layout: Layout,
  parameters: [Parameter],
  index: Size,
  records: [u8],
) {
  require before.tracks(layout, parameters), after.owners == before.owners, index < parameters.size

  spec sites = layout.plans()[index].sites

  require has_filled(before.sections, after.sections, unfilled_sites(layout, parameters, index))
  require switched_only(before.sections, after.sections, sites)
  require are_switched(after.sections, sites, records)

  claim every bound: Parameter {
    if is_written(bound, layout, index, records) {
      after.tracks(layout, parameters.with_item_at(index, bound))
    }
  } by {
    tracking_a_value(before, layout, parameters, after.sections, index, bound)
  }
}

proof fn tracking_a_value(
  tracker: Tracker,
  layout: Layout,
  parameters: [Parameter],
  sections: Sections,
  index: Size,
  parameter: Parameter,
) {
  require tracker.tracks(layout, parameters)
  require index < parameters.size, parameter.is_bound()

  spec sites = layout.plans()[index].sites

  require has_filled(tracker.sections, sections, unfilled_sites(layout, parameters, index))
  require switched_only(tracker.sections, sections, sites)
  require every site in sites {
    site.patch is not :marker(_)
      or sections.is_on(sections.section_of(site.region + 1)) == site.is_on_for(parameter.number)
  }

  spec changed = parameters.with_item_at(index, parameter)
  claim is_tracked(sections, layout, changed)

  counting_after_a_change(
    tracker, layout, parameters, sections, index, parameter, changed.size, none,
  )
  prove every section: u32 {
    sections.holes_in(section) == unfilled_count(sections, layout, changed, changed.size, section)
  } by {
    counting_after_a_change(
      tracker, layout, parameters, sections, index, parameter, changed.size, section,
    )
  }

  sections_of_starts(tracker.sections, layout.edges)
  prove every start, edge in layout.edges {
    if edge is :start and agrees(tracker.sections, layout, parameters, start) {
      agrees(sections, layout, changed, start)
    }
  } by {
    switching_after_a_change(tracker, layout, parameters, index, parameter, start)
  }

  prove knows_switches(sections, layout, changed)
}

// A clearing.

// A section has only one marker.
proof fn switch_of_an_owner(
  layout: Layout,
  parameters: [Parameter],
  owner: MarkerOwner,
  start: Int,
) {
  require are_apart(layout.plans()), parameters.size == layout.size()
  require owner.is_in(layout), owner.site(layout).is_marker_at(start)

  spec parameter = parameters[owner.parameter]
  claim is_switched_on(layout, parameters, start)
    == (parameter.is_bound() and owner.site(layout).is_on_for(parameter.number))
}

// Whether these holes were counted as unfilled, and no others were.
spec fn has_emptied(before: Sections, after: Sections, sites: [Site]) -> Bool {
  has_same_shape(before, after)
    and after.unfilled_holes == before.unfilled_holes + sites.size
    and every section: u32 {
      after.holes_in(section) == before.holes_in(section) + sites_in(before, sites, section)
    }
}

// Whether the sections of these holes' markers were switched off, and nothing else changed.
spec fn has_switched_off(before: Sections, after: Sections, sites: [Site]) -> Bool {
  has_emptied(before, after, []) and every section: Int {
    after.is_on(section)
      == (before.is_on(section) and not any site in sites { is_marker_of(before, site, section) })
  }
}

// Whether the sections that a clearing has passed agree, and so do all those around them.
spec fn visits_agree(
  sections: Sections,
  visits: Visits,
  layout: Layout,
  parameters: [Parameter],
) -> Bool {
  every passed in 0..layout.edges.size {
    if visits.has(passed) { agrees_around(sections, layout, parameters, passed + 1) }
  }
}

// Whether the sections around a region agree, apart from those that are around an outer one too.
spec fn agrees_up_to(
  sections: Sections,
  layout: Layout,
  parameters: [Parameter],
  region: Int,
  outer: Int,
) -> Bool {
  every around in starts_around(layout.edges, region) {
    starts_around(layout.edges, outer).has(around) or agrees(sections, layout, parameters, around)
  }
}

// Setting a switch by its condition spoils no other.
proof fn catching_up(
  before: Sections,
  after: Sections,
  layout: Layout,
  parameters: [Parameter],
  start: Int,
) {
  require knows_switches(before, layout, parameters), has_emptied(before, after, [])
  require 0 <= start < layout.edges.size, layout.edges[start] is :start
  require agrees(after, layout, parameters, start)
  require every section: Int {
    section == before.section_of(start + 1) or after.is_on(section) == before.is_on(section)
  }

  claim every other, edge in layout.edges {
    if edge is :start and agrees(before, layout, parameters, other) {
      agrees(after, layout, parameters, other)
    }
  }

  claim knows_switches(after, layout, parameters)
}

proof fn blockers_agree(sections: Sections, layout: Layout, parameters: [Parameter], region: Int) {
  require knows_switches(sections, layout, parameters), 0 <= region <= layout.edges.size
  require sections.section_of(region) == 0 or sections.has_blockers(sections.section_of(region))
  claim agrees_around(sections, layout, parameters, region)

  starts_of_a_region(sections, layout.edges, region)
  if sections.section_of(region) != 0 { hole_behind_blockers(sections, layout.edges, region) }
}

proof fn emptying_a_hole(
  before: Sections,
  after: Sections,
  layout: Layout,
  parameters: [Parameter],
  region: Int,
) {
  require knows_switches(before, layout, parameters), 0 <= region <= layout.edges.size
  require agrees_around(before, layout, parameters, region)
  require has_same_shape(before, after), has_same_switches(before, after)
  require every section: u32 {
    section == before.section_of(region) or after.holes_in(section) == before.holes_in(section)
  }

  claim knows_switches(after, layout, parameters)

  starts_of_a_region(before, layout.edges, region)
  prove every other in 0..=layout.edges.size {
    if before.section_of(other) == before.section_of(region) {
      starts_around(layout.edges, other) == starts_around(layout.edges, region)
    }
  }
}

proof fn tracking_a_clearing(
  tracker: Tracker,
  layout: Layout,
  parameters: [Parameter],
  emptied: Sections,
  sections: Sections,
  index: Size,
  parameter: Parameter,
) {
  require tracker.tracks(layout, parameters)
  require index < parameters.size, parameters[index].is_bound(), not parameter.is_bound()

  spec sites = layout.plans()[index].sites

  require has_emptied(tracker.sections, emptied, sites), has_switched_off(emptied, sections, sites)
  require knows_switches(emptied, layout, parameters)

  spec changed = parameters.with_item_at(index, parameter)
  claim is_tracked(sections, layout, changed)

  unfold is_tracked(tracker.sections, layout, parameters)
  counting_after_a_change(
    tracker, layout, parameters, sections, index, parameter, changed.size, none,
  )
  prove every section: u32 {
    sections.holes_in(section) == unfilled_count(sections, layout, changed, changed.size, section)
  } by {
    counting_after_a_change(
      tracker, layout, parameters, sections, index, parameter, changed.size, section,
    )
  }

  sections_of_starts(emptied, layout.edges)
  prove every start, edge in layout.edges {
    if edge is :start and agrees(emptied, layout, parameters, start) {
      agrees(sections, layout, changed, start)
    }
  } by {
    switching_after_a_change(tracker, layout, parameters, index, parameter, start)
  }

  prove knows_switches(sections, layout, changed)
}
