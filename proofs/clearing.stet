// Why a block's sections are right again once a parameter has been cleared.

part of block

spec fn Marker.is_in(self, layout: Layout) -> Bool {
  @parameter < layout.size() and @hole < layout.plans()[@parameter].sites.size
}

spec fn Marker.site(self, layout: Layout) -> Site {
  require @is_in(layout)

  layout.plans()[@parameter].sites[@hole]
}

spec fn are_markers_of(layout: Layout, markers: [Marker?]) -> Bool {
  every start, found in markers {
    if found is some(marker) {
      marker.is_in(layout) and marker.site(layout).is_marker_at(start)
    }
  }
}

// A section has only one marker.
proof fn switch_of_a_marker(layout: Layout, parameters: [Parameter], marker: Marker, start: Int) {
  require are_apart(layout.plans()), parameters.size == layout.size()
  require marker.is_in(layout), marker.site(layout).is_marker_at(start)

  spec parameter = parameters[marker.parameter]
  claim is_switched_on(layout, parameters, start)
    == (parameter.is_bound() and marker.site(layout).is_on_for(parameter.number))
}

// Whether these holes were counted as unfilled, and no others were.
spec fn has_emptied(before: Sections, after: Sections, sites: [Site]) -> Bool {
  has_same_shape(before, after)
    and after.unfilled_holes == before.unfilled_holes + sites.size
    and every section: u32 {
      after.holes_in(section) == before.holes_in(section) + sites_in(before, sites, section)
    }
}

// Whether the sections of these holes' markers were switched off, and nothing else changed.
spec fn has_switched_off(before: Sections, after: Sections, sites: [Site]) -> Bool {
  has_emptied(before, after, []) and every section: Int {
    after.is_on(section)
      == (before.is_on(section) and not any site in sites { is_marker_of(before, site, section) })
  }
}

// Whether the sections that a clearing has passed agree, and so do all those around them.
spec fn visits_agree(
  sections: Sections,
  visits: Visits,
  layout: Layout,
  parameters: [Parameter],
) -> Bool {
  every passed in 0..layout.edges.size {
    if visits.has(passed) { agrees_around(sections, layout, parameters, passed + 1) }
  }
}

// Whether the sections around a region agree, apart from those that are around an outer one too.
spec fn agrees_up_to(
  sections: Sections,
  layout: Layout,
  parameters: [Parameter],
  region: Int,
  outer: Int,
) -> Bool {
  every around in starts_around(layout.edges, region) {
    starts_around(layout.edges, outer).has(around) or agrees(sections, layout, parameters, around)
  }
}

// Setting a switch by its condition spoils no other.
proof fn catching_up(
  before: Sections,
  after: Sections,
  layout: Layout,
  parameters: [Parameter],
  start: Int,
) {
  require knows_switches(before, layout, parameters), has_emptied(before, after, [])
  require 0 <= start < layout.edges.size, layout.edges[start] is :start
  require agrees(after, layout, parameters, start)
  require every section: Int {
    section == before.section_of(start + 1) or after.is_on(section) == before.is_on(section)
  }

  claim every other, edge in layout.edges {
    if edge is :start and agrees(before, layout, parameters, other) {
      agrees(after, layout, parameters, other)
    }
  }

  claim knows_switches(after, layout, parameters)
}

proof fn blockers_agree(sections: Sections, layout: Layout, parameters: [Parameter], region: Int) {
  require knows_switches(sections, layout, parameters), 0 <= region <= layout.edges.size
  require sections.section_of(region) == 0 or sections.has_blockers(sections.section_of(region))
  claim agrees_around(sections, layout, parameters, region)

  starts_of_a_region(sections, layout.edges, region)
  if sections.section_of(region) != 0 { hole_behind_blockers(sections, layout.edges, region) }
}

proof fn emptying_a_hole(
  before: Sections,
  after: Sections,
  layout: Layout,
  parameters: [Parameter],
  region: Int,
) {
  require knows_switches(before, layout, parameters), 0 <= region <= layout.edges.size
  require agrees_around(before, layout, parameters, region)
  require has_same_shape(before, after), has_same_switches(before, after)
  require every section: u32 {
    section == before.section_of(region) or after.holes_in(section) == before.holes_in(section)
  }

  claim knows_switches(after, layout, parameters)

  starts_of_a_region(before, layout.edges, region)
  prove every other in 0..=layout.edges.size {
    if before.section_of(other) == before.section_of(region) {
      starts_around(layout.edges, other) == starts_around(layout.edges, region)
    }
  }
}

proof fn tracking_a_clearing(
  block: Block,
  emptied: Sections,
  sections: Sections,
  index: Size,
  parameter: Parameter,
) {
  require index < block.parameters.size,
    block.parameters[index].is_bound(),
    not parameter.is_bound()

  spec sites = block.layout.plans()[index].sites

  require has_emptied(block.sections, emptied, sites), has_switched_off(emptied, sections, sites)
  require knows_switches(emptied, block.layout, block.parameters)

  spec parameters = block.parameters.with_item_at(index, parameter)
  claim is_tracked(sections, block.layout, parameters)

  unfold is_tracked(block.sections, block.layout, block.parameters)
  counting_after_a_change(block, sections, index, parameter, parameters.size, none)
  prove every section: u32 {
    sections.holes_in(section)
      == unfilled_count(sections, block.layout, parameters, parameters.size, section)
  } by {
    counting_after_a_change(block, sections, index, parameter, parameters.size, section)
  }

  sections_of_starts(emptied, block.layout.edges)
  prove every start, edge in block.layout.edges {
    if edge is :start and agrees(emptied, block.layout, block.parameters, start) {
      agrees(sections, block.layout, parameters, start)
    }
  } by {
    switching_after_a_change(block, index, parameter, start)
  }

  prove knows_switches(sections, block.layout, parameters)
}

// A hole that holds a value has just one set of bytes.
proof fn holding_the_same(site: Site, first: [u8], second: [u8], number: Int, text: [u8]) {
  require site.is_in(first), site.holds(first, number, text)
  require site.is_in(second), site.holds(second, number, text)
  claim every at in site.at..site.end() { first[at] == second[at] }
}

// Binding a value gives the same parameters and bytes, whether or not it was cleared first.
internal proof fn binding_forgets_a_clearing(
  block: Block,
  direct: Block,
  cleared: Block,
  reused: Block,
  name: Str,
  value: Value,
) {
  require any plan in block.layout.plans() { plan.name == name }
  require every index, plan in block.layout.plans() {
    if plan.name == name {
      has_bound(block, direct, index, value)
        and kept_others(block, cleared, index)
        and has_bound(cleared, reused, index, value)
    }
  }

  claim reused.parameters == direct.parameters and reused.bytes == direct.bytes
  claim every index in 0..block.parameters.size {
    reused.is_missing(index) == direct.is_missing(index)
  }

  if block.layout.plans().find_where(plan => plan.name == name) is some(index) {
    holes_of_a_value(direct, index)
    holes_of_a_value(reused, index)
    prove every site in block.layout.plans()[index].sites {
      every at in site.at..site.end() {
        reused.bytes[spare_size + at] == direct.bytes[spare_size + at]
      }
    } by {
      holding_the_same(
        site,
        reused.bytes[spare_size..],
        direct.bytes[spare_size..],
        value.as_number(),
        value.as_text(),
      )
    }
  }
}

spec fn has_bound(before: Block, after: Block, index: Int, value: Value) -> Bool {
  kept_others(before, after, index) and after.has_setting(index, value.as_number(), value.as_text())
}
