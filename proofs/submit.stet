// Why a block's sections are blocked exactly when a parameter is missing.

part of block

spec fn sites_in(sections: Sections, sites: [Site], section: Int) -> Int {
  sites.count(site => sections.section_of(site.region) == section)
}

spec fn unfilled_sites(layout: Layout, parameters: [Parameter], index: Int) -> [Site] {
  is_unfilled =
    0 <= index < min(parameters.size, layout.size()) and not parameters[index].is_bound()
  if is_unfilled { layout.plans()[index].sites } else { [] }
}

// Counts the unfilled holes of the first few parameters, in one section, or if none is given, in
// all.
spec fn unfilled_count(
  sections: Sections,
  layout: Layout,
  parameters: [Parameter],
  count: Int,
  section: Int?,
) -> Int {
  claim result >= 0

  if count <= 0 { return 0 }
  unfilled_count(sections, layout, parameters, count - 1, section)
    + count_in(sections, unfilled_sites(layout, parameters, count - 1), section)
}

spec fn count_in(sections: Sections, sites: [Site], section: Int?) -> Int {
  if section is some(index) { sites_in(sections, sites, index) } else { sites.size }
}

spec fn is_tracked(sections: Sections, layout: Layout, parameters: [Parameter]) -> Bool {
  opaque
  knows_switches(sections, layout, parameters)
    and sections.unfilled_holes
      == unfilled_count(sections, layout, parameters, parameters.size, none)
    and (every section: u32 {
      sections.holes_in(section)
        == unfilled_count(sections, layout, parameters, parameters.size, section)
    })
}

// Whether every section that's around an unfilled hole is switched as its condition says.
spec fn knows_switches(sections: Sections, layout: Layout, parameters: [Parameter]) -> Bool {
  sections.follows(layout.edges) and every region in 0..=layout.edges.size {
    sections.holes_in(sections.section_of(region)) <= 0
      or agrees_around(sections, layout, parameters, region)
  }
}

spec fn agrees_around(
  sections: Sections,
  layout: Layout,
  parameters: [Parameter],
  region: Int,
) -> Bool {
  every start in starts_around(layout.edges, region) { agrees(sections, layout, parameters, start) }
}

spec fn agrees(sections: Sections, layout: Layout, parameters: [Parameter], start: Int) -> Bool {
  sections.is_on(sections.section_of(start + 1)) == is_switched_on(layout, parameters, start)
}

// A new block.

spec fn all_count(sections: Sections, layout: Layout, count: Int, section: Int?) -> Int {
  if count <= 0 or count > layout.size() { return 0 }
  all_count(sections, layout, count - 1, section)
    + count_in(sections, layout.plans()[count - 1].sites, section)
}

// Whether the sections have been told of the holes of the first few parameters, and some of the
// next's.
spec fn has_added(
  blank: Sections,
  sections: Sections,
  layout: Layout,
  count: Int,
  more: [Site],
) -> Bool {
  has_same_shape(blank, sections)
    and sections.are_all_off()
    and sections.unfilled_holes == all_count(blank, layout, count, none) + more.size
    and every section: u32 {
      sections.holes_in(section)
        == all_count(blank, layout, count, section) + sites_in(blank, more, section)
    }
}

proof fn tracking_starts(
  blank: Sections,
  sections: Sections,
  layout: Layout,
  parameters: [Parameter],
) {
  require blank.follows(layout.edges), has_added(blank, sections, layout, layout.size(), [])
  require parameters.size == layout.size(),
    every parameter in parameters { not parameter.is_bound() }
  claim is_tracked(sections, layout, parameters)
}

// A binding.

// Whether each of these markers has a section to itself.
spec fn has_own_sections(sections: Sections, sites: [Site]) -> Bool {
  every site in sites {
    site.patch is not :marker(_)
      or (sections.section_of(site.region + 1) != 0 and every other in sites {
        other == site or not is_marker_of(sections, other, sections.section_of(site.region + 1))
      })
  }
}

spec fn is_marker_of(sections: Sections, site: Site, section: Int) -> Bool {
  site.patch is :marker(_) and sections.section_of(site.region + 1) == section
}

// Whether these holes were filled, if they hadn't been, and their sections were switched.
spec fn is_update(
  before: Sections,
  after: Sections,
  sites: [Site],
  number: Int,
  was_bound: Bool,
) -> Bool {
  is_partial_update(before, after, sites, was_bound) and are_switched(after, sites, number)
}

// Whether these holes were filled, if they hadn't been, and no other sections were switched.
spec fn is_partial_update(
  before: Sections,
  after: Sections,
  sites: [Site],
  was_bound: Bool,
) -> Bool {
  filled = if was_bound { [] } else { sites }
  has_same_shape(before, after)
    and after.unfilled_holes == before.unfilled_holes - filled.size
    and (every section: u32 {
      after.holes_in(section) == before.holes_in(section) - sites_in(before, filled, section)
    })
    and every section: Int {
      after.is_on(section) == before.is_on(section)
        or any site in sites { is_marker_of(before, site, section) }
    }
}

spec fn are_switched(sections: Sections, sites: [Site], number: Int) -> Bool {
  every site in sites {
    site.patch is not :marker(_)
      or sections.is_on(sections.section_of(site.region + 1)) == site.is_on_for(number)
  }
}

proof fn markers_of_a_block(block: Block, index: Size) {
  require index < block.parameters.size
  claim has_own_sections(block.sections, block.layout.plans()[index].sites)

  markers_are_unique(block.layout.plans(), index)
}

proof fn counting_after_a_change(
  block: Block,
  sections: Sections,
  index: Size,
  parameter: Parameter,
  count: Int,
  section: Int?,
) {
  require index < block.parameters.size, has_same_shape(block.sections, sections), count >= 0

  spec parameters = block.parameters.with_item_at(index, parameter)
  spec change = count_in(block.sections, unfilled_sites(block.layout, parameters, index), section)
    - count_in(block.sections, unfilled_sites(block.layout, block.parameters, index), section)

  decreases count

  claim unfilled_count(sections, block.layout, parameters, count, section)
    == unfilled_count(block.sections, block.layout, block.parameters, count, section)
      + if index < count { change } else { 0 }

  if count > 0 {
    counting_after_a_change(block, sections, index, parameter, count - 1, section)
  }
}

// Only a parameter's own markers depend on its value.
proof fn switching_after_a_change(block: Block, index: Size, parameter: Parameter, start: Int) {
  require index < block.parameters.size

  spec sites = block.layout.plans()[index].sites
  spec is_on = is_switched_on(block.layout, block.parameters.with_item_at(index, parameter), start)
  claim every site in sites {
    if site.is_marker_at(start) {
      is_on == (parameter.is_bound() and site.is_on_for(parameter.number))
    }
  }

  claim (any site in sites { site.is_marker_at(start) })
    or is_on == is_switched_on(block.layout, block.parameters, start)

  markers_are_unique(block.layout.plans(), index)
}

proof fn tracking_needs_no_update(block: Block, index: Size, parameter: Parameter) {
  require index < block.parameters.size, block.parameters[index].is_bound(), parameter.is_bound()
  require block.sections.unfilled_holes == 0
    or every site in block.layout.plans()[index].sites { site.patch is not :marker(_) }

  spec parameters = block.parameters.with_item_at(index, parameter)
  claim is_tracked(block.sections, block.layout, parameters)

  // A complete block has no unfilled hole for a stale switch to be around.
  if block.sections.unfilled_holes == 0 {
    prove every section: u32 { block.sections.holes_in(section) == 0 } by {
      counted_sites(block, parameters.size, none)
    }
  }
}

proof fn tracking_an_update(block: Block, sections: Sections, index: Size, parameter: Parameter) {
  require index < block.parameters.size, parameter.is_bound()

  spec sites = block.layout.plans()[index].sites

  require is_update(
    block.sections,
    sections,
    sites,
    parameter.number,
    block.parameters[index].is_bound(),
  )

  spec parameters = block.parameters.with_item_at(index, parameter)
  claim is_tracked(sections, block.layout, parameters)

  counting_after_a_change(block, sections, index, parameter, parameters.size, none)
  prove every section: u32 {
    sections.holes_in(section)
      == unfilled_count(sections, block.layout, parameters, parameters.size, section)
  } by {
    counting_after_a_change(block, sections, index, parameter, parameters.size, section)
  }

  sections_of_starts(block.sections, block.layout.edges)
  prove every start, edge in block.layout.edges {
    if edge is :start and agrees(block.sections, block.layout, block.parameters, start) {
      agrees(sections, block.layout, parameters, start)
    }
  } by {
    switching_after_a_change(block, index, parameter, start)
  }

  prove knows_switches(sections, block.layout, parameters)
}

// Submitting.

proof fn counted_sites(block: Block, count: Int, section: Int?) {
  require 0 <= count
  decreases count
  claim (unfilled_count(block.sections, block.layout, block.parameters, count, section) > 0)
    == any index in 0..count {
      count_in(block.sections, unfilled_sites(block.layout, block.parameters, index), section) > 0
    }

  if count > 0 { counted_sites(block, count - 1, section) }
}

// While a parameter has no value, the sections know which of its holes would be drawn.
proof fn drawn_sites(block: Block, index: Size) {
  require index < block.parameters.size, not block.parameters[index].is_bound()
  claim every site in block.layout.plans()[index].sites {
    block.is_drawn(site.region) == block.sections.is_active(block.sections.section_of(site.region))
  } by {
    active_region(block.sections, block.layout.edges, site.region)
    counted_sites(block, block.parameters.size, block.sections.section_of(site.region))
    prove block.sections.holes_in(block.sections.section_of(site.region)) > 0
  }

  unfold is_tracked(block.sections, block.layout, block.parameters)
}

proof fn missing_parameter_blocks(block: Block, index: Size) {
  require block.is_missing(index)
  claim any section: u32 {
    block.sections.is_active(section) and block.sections.holes_in(section) > 0
  }

  unfold is_tracked(block.sections, block.layout, block.parameters)
  drawn_sites(block, index)
  if block.layout.plans()[index].sites.first_where(site => block.is_drawn(site.region))
      is some(site) {
    section = u32(block.sections.section_of(site.region))
    counted_sites(block, block.parameters.size, section)
  }
}

proof fn active_hole_is_missing(block: Block, section: u32) {
  require block.sections.is_active(section), block.sections.holes_in(section) > 0
  claim any index in 0..block.parameters.size { block.is_missing(index) }

  prove every index in 0..block.parameters.size {
    if count_in(block.sections, unfilled_sites(block.layout, block.parameters, index), section)
        > 0 {
      block.is_missing(index)
    }
  } by {
    drawn_sites(block, index)
  }
}

proof fn blocked_by_missing_parameters(block: Block) {
  claim block.sections.is_blocked()
    == any index in 0..block.parameters.size { block.is_missing(index) }

  blocked_by_active_holes(block.sections)
  prove every index in 0..block.parameters.size {
    if block.is_missing(index) { block.sections.is_blocked() }
  } by {
    missing_parameter_blocks(block, index)
  }

  prove every section: u32 {
    if block.sections.is_active(section) and block.sections.holes_in(section) > 0 {
      any index in 0..block.parameters.size { block.is_missing(index) }
    }
  } by {
    active_hole_is_missing(block, section)
  }
}
