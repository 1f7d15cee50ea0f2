// Why a block's sections are blocked exactly when a parameter is missing.

part of block

// While a parameter has no value, the sections know which of its holes would be drawn.
proof fn drawn_sites(block: Block, index: Size) {
  spec sections = block.tracker.sections

  require index < block.parameters.size, not block.parameters[index].is_bound()

  claim every site in block.layout.plans()[index].sites {
    block.is_drawn(site.region) == sections.is_active(sections.section_of(site.region))
  } by {
    active_region(sections, block.layout.edges, site.region)
    counted_sites(
      sections,
      block.layout,
      block.parameters,
      block.parameters.size,
      sections.section_of(site.region),
    )
    prove sections.holes_in(sections.section_of(site.region)) > 0
  }

  unfold is_tracked(sections, block.layout, block.parameters)
}

proof fn missing_parameter_blocks(block: Block, index: Size) {
  spec sections = block.tracker.sections

  require block.is_missing(index)

  claim any section: u32 {
    sections.is_active(section) and sections.holes_in(section) > 0
  }

  unfold is_tracked(sections, block.layout, block.parameters)
  drawn_sites(block, index)
  if block.layout.plans()[index].sites.first_where(site => block.is_drawn(site.region))
      is some(site) {
    section = u32(sections.section_of(site.region))
    counted_sites(sections, block.layout, block.parameters, block.parameters.size, section)
  }
}

proof fn active_hole_is_missing(block: Block, section: u32) {
  spec sections = block.tracker.sections

  require sections.is_active(section), sections.holes_in(section) > 0

  claim any index in 0..block.parameters.size { block.is_missing(index) }

  prove every index in 0..block.parameters.size {
    if count_in(sections, unfilled_sites(block.layout, block.parameters, index), section) > 0 {
      block.is_missing(index)
    }
  } by {
    drawn_sites(block, index)
  }
}

proof fn blocked_by_missing_parameters(block: Block) {
  spec sections = block.tracker.sections

  claim sections.is_blocked() == any index in 0..block.parameters.size { block.is_missing(index) }

  blocked_by_active_holes(sections)
  prove every index in 0..block.parameters.size {
    if block.is_missing(index) { sections.is_blocked() }
  } by {
    missing_parameter_blocks(block, index)
  }

  prove every section: u32 {
    if sections.is_active(section) and sections.holes_in(section) > 0 {
      any index in 0..block.parameters.size { block.is_missing(index) }
    }
  } by {
    active_hole_is_missing(block, section)
  }
}
