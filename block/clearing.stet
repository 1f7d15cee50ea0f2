// Takes a parameter's value away, so that a graphic can be used again.

part of block

// Makes a parameter unfilled again, and returns how many holes it has, or 0 if it had no value.
pub fn Block.clear(edit self, name: Str) -> ignorable Size fails Refusal {
  claim succeeds == any plan in @layout.plans() { plan.name == name }
  claim if fails { identical(self, old self) }
  claim every index, plan in @layout.plans() {
    if succeeds and plan.name == name { is_clearing(old self, self, index, result) }
  }

  proof names_of_plans(@layout)
  @clear_at(@index_of(name))
}

fn Block.clear_at(edit self, index: Size) -> Size {
  claim is_clearing(old self, self, index, result)

  parameter = @parameters[index]
  if not parameter.is_bound() { return 0 }

  holes = @rule_of(index).holes
  proof own_holes_are_apart(@layout.plans(), index)
  erase_holes(edit @bytes, parameter.at, holes, proof_only(@layout.plans()[index]))
  proof writing_in_the_holes(old self, @bytes, index)

  // Every hole is counted before a section is switched off, so that no switch is passed up far.
  proof markers_of_a_block(old self, index)
  empty_holes(edit @sections, edit @visits, @markers, @layout, @parameters, index)
  spec emptied = @sections
  switch_off(edit @sections, @layout, index)

  @parameters[index].clear()
  proof tracking_a_clearing(old self, emptied, @sections, index, @parameters[index])
  holes.size
}

// A section that's off is submitted with all of its bytes, so an old value mustn't stay there.
fn erase_holes(edit bytes: [u8], first: u32, holes: [Hole], plan: ProofOnly<Plan>) {
  proved require has_holes(plan, first, holes) and has_separate_holes(plan)
  proved require bytes.size >= spare_size
  proved require every site in plan.sites { site.is_in(bytes[spare_size..]) }
  claim wrote_only_holes(old bytes, bytes, plan)
  claim every site in plan.sites { site.is_erased(bytes[spare_size..]) }

  for hole in holes {
    invariant every site in plan.sites { site.is_in(bytes[spare_size..]) }

    hole.patch.erase(edit bytes, first + hole.place.at)
  }
}

// Tells the sections that a parameter's holes are unfilled.
fn empty_holes(
  edit sections: Sections,
  edit visits: Visits,
  markers: [Marker?],
  layout: Layout,
  parameters: [Parameter],
  index: Size,
) {
  proved require index < layout.size() and are_parameters_of(layout, parameters)
  proved require are_markers_of(layout, markers) and are_apart(layout.plans())
  proved require every site in layout.plans()[index].sites { site.is_among(layout.edges) }
  proved require knows_switches(sections, layout, parameters)
  claim knows_switches(sections, layout, parameters)
  claim has_emptied(old sections, sections, layout.plans()[index].sites)

  proof plan_of_parameter(layout, index)
  visits.forget_all()
  for done, hole in layout.holes_of(index) {
    invariant has_emptied(old sections, sections, layout.plans()[index].sites[..done])

    // Emptying a hole changes no switch, so what was caught up for an earlier one still agrees.
    invariant visits_agree(sections, visits, layout, parameters)

    region = hole.region()
    catch_up(edit sections, edit visits, region, markers, layout, parameters)
    spec caught_up = sections
    sections.empty_hole(region)
    proof emptying_a_hole(caught_up, sections, layout, parameters, region)
  }
}

// Makes the switches around a region agree with their conditions, since binding doesn't keep them
// up while a block is complete. It stops at a section that has blockers, or that it has passed for
// an earlier hole, since that agrees, and so do all those around it. So a clearing passes each
// section at most once.
fn catch_up(
  edit sections: Sections,
  edit visits: Visits,
  region: u32,
  markers: [Marker?],
  layout: Layout,
  parameters: [Parameter],
) {
  proved require region <= layout.edges.size and are_parameters_of(layout, parameters)
  proved require are_markers_of(layout, markers) and are_apart(layout.plans())
  proved require knows_switches(sections, layout, parameters)
  proved require visits_agree(sections, visits, layout, parameters)
  claim knows_switches(sections, layout, parameters) and has_emptied(old sections, sections, [])
  claim agrees_around(sections, layout, parameters, region)
  claim visits_agree(sections, visits, layout, parameters)

  var inside = region
  while sections.start_if_unblocked(inside) is some(start) {
    invariant agrees_up_to(sections, layout, parameters, region, inside)
    invariant visits_agree(sections, old visits, layout, parameters)
    invariant every passed in 0..layout.edges.size {
      if visits.has(passed) and not (old visits).has(passed) {
        inside <= passed and agrees_up_to(sections, layout, parameters, passed + 1, inside)
      }
    }

    proof start_of_a_region(sections, layout.edges, inside)
    if not visits.add(start) { return }
    marker = markers[start] else panic("every section has a marker")
    proof switch_of_a_marker(layout, parameters, marker, start)
    spec before = sections
    sections.switch(start, marker.is_on(layout, parameters))
    proof catching_up(before, sections, layout, parameters, start)
    inside = start
  }

  proof blockers_agree(sections, layout, parameters, inside)
}

fn Marker.is_on(self, layout: Layout, parameters: [Parameter]) -> Bool {
  proved require are_parameters_of(layout, parameters) and @is_in(layout)
  claim result
    == (parameters[@parameter].is_bound()
      and @site(layout).is_on_for(parameters[@parameter].number))

  parameter = parameters[@parameter]
  parameter.is_bound()
    and layout.rules[parameter.rule_index()].holes[@hole].patch is :marker(test)
    and test.passes(parameter.number)
}

// Switches off the sections whose conditions use this parameter.
fn switch_off(edit sections: Sections, layout: Layout, index: Size) {
  proved require index < layout.size() and has_own_sections(sections, layout.plans()[index].sites)
  claim has_switched_off(old sections, sections, layout.plans()[index].sites)

  proof plan_of_parameter(layout, index)
  for done, hole in layout.holes_of(index) {
    invariant has_switched_off(old sections, sections, layout.plans()[index].sites[..done])

    if hole.patch() is :marker(_) { sections.switch(hole.region(), false) }
  }
}

// The claims above are written in terms of this definition.

// Whether the parameter now has no value, and no other changed. If it had one, all of its holes
// were erased and counted, and otherwise nothing at all changed.
spec fn is_clearing(before: Block, after: Block, index: Int, count: Int) -> Bool {
  kept_others(before, after, index)
    and not after.parameters[index].is_bound()
    and if before.parameters[index].is_bound() {
      sites = before.layout.plans()[index].sites
      count == sites.size and every site in sites { site.is_erased(after.bytes[spare_size..]) }
    } else {
      count == 0 and identical(after, before)
    }
}
