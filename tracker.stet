// Keeps a block's sections up to date as its parameters are bound and cleared, so that `submit` can
// tell at once whether an unfilled hole would be drawn. Nothing else changes the sections.
// sections.stet does the counting, and explains the words that are used here.
//
// Each section's count of unfilled holes is always right. Its switch is only sure to agree with its
// condition while there's an unfilled hole somewhere inside it, and otherwise may be stale. That's
// safe, because a switch only decides whether such holes block the top level. What's drawn depends
// on the markers in the bytes, which are never stale. Only clearing empties a hole, and it first
// catches up on the switches around it.

part proofs/tracker

import ./layout { Layout, plan_of_parameter }
import ./parameter { Parameter }
import ./plans { Site, are_apart, markers_are_unique }
import ./sections {
  Sections, has_same_shape, has_same_switches, hole_behind_blockers, region_before,
  sections_of_starts, start_of_a_region, starts_around, starts_of_a_region,
}

internal type Tracker {
  internal readonly sections: Sections,
  owners: List<MarkerOwner?>,  // There's a place for each edge, which is filled if it's a start.
  visits: Visits,              // This only means something during a clearing.
}

// Which hole of which parameter a section's marker is.
data MarkerOwner { parameter: u32, hole: u32 }

// Tracks a block whose parameters are all unfilled.
internal fn Tracker.new(layout: Layout) -> Tracker {
  claim result.is_new(layout)

  var sections = Sections(layout.edges)
  var owners = List<MarkerOwner?>.filled(layout.edges.size, none)
  spec blank = sections
  for index in 0..layout.size() {
    invariant has_added(blank, sections, layout, index, []) and are_owners_of(layout, owners)

    proof plan_of_parameter(layout, index)
    for done, hole in layout.holes_of(index) {
      invariant has_added(blank, sections, layout, index, layout.plans()[index].sites[..done])

      sections.add_hole(hole.region())
      if hole.is_marker() {
        owners[hole.section_start()] = MarkerOwner { parameter: u32(index), hole: u32(done) }
      }
    }
  }

  Tracker { sections, owners, visits: Visits { last_rounds: List.filled(layout.edges.size, 0) } }
}

// Binding.

// While this is true, there's no unfilled hole anywhere, so every switch can be left to go stale.
internal inline fn Tracker.is_complete(self) -> Bool { @sections.unfilled_holes == 0 }

// Whether a parameter was unfilled, or had another value.
internal type Binding = first | again

// A parameter's holes have just been written, so its switches are copied from the markers in the
// records. The claims are also given the parameters as they were before that.
internal fn Tracker.note_binding(
  edit self,
  layout: Layout,
  index: Size,
  binding: Binding,
  records: [u8],
  before: ProofOnly<List<Parameter>>,
) {
  proved require @tracks(layout, before) and index < before.size
  proved require (binding is :again) == before[index].is_bound()
  claim @tracks_binding(layout, before, index, records)

  proof markers_have_own_sections(self, layout, before, index)
  if binding is :again {
    // Switching on can only add blockers, and switching off can only take them away. So with all of
    // one before any of the other, a deep section isn't blocked and unblocked for each marker.
    @copy_markers(layout, index, records, is_on: true)
    @copy_markers(layout, index, records, is_on: false)
  } else {
    @fill_holes(layout, index, records)
  }

  proof tracking_a_binding(old self, self, layout, before, index, records)
}

// Counts a parameter's holes as filled, and copies its markers.
fn Tracker.fill_holes(edit self, layout: Layout, index: Size, records: [u8]) {
  proved require index < layout.size()

  spec sites = layout.plans()[index].sites

  proved require has_own_sections(@sections, sites)
  claim has_filled(old @sections, @sections, sites) and @owners == old @owners
  claim switched_only(old @sections, @sections, sites) and are_switched(@sections, sites, records)

  proof plan_of_parameter(layout, index)
  for done, hole in layout.holes_of(index) {
    // The holes so far are counted as filled, and just their sections have been switched.
    invariant has_filled(old @sections, @sections, sites[..done])
    invariant switched_only(old @sections, @sections, sites[..done])
    invariant are_switched(@sections, sites[..done], records)

    // A marker blocks the section around it until it's filled, so this switch isn't passed up.
    if hole.is_marker() { @sections.switch(hole.section_start(), hole.enters(records)) }
    @sections.fill_hole(hole.region())
  }
}

// Copies just those of a parameter's markers that are on, or just those that are off.
fn Tracker.copy_markers(edit self, layout: Layout, index: Size, records: [u8], is_on: Bool) {
  proved require index < layout.size()

  spec sites = layout.plans()[index].sites

  proved require has_own_sections(@sections, sites)
  claim has_filled(old @sections, @sections, []) and switched_only(old @sections, @sections, sites)
  claim has_copied(old @sections, @sections, sites, records, is_on) and @owners == old @owners

  proof plan_of_parameter(layout, index)
  for done, hole in layout.holes_of(index) {
    // No count of holes changes, and just the markers so far have been copied.
    invariant has_filled(old @sections, @sections, [])
    invariant switched_only(old @sections, @sections, sites[..done])
    invariant has_copied(old @sections, @sections, sites[..done], records, is_on)

    if hole.is_marker() and hole.enters(records) == is_on {
      @sections.switch(hole.section_start(), is_on)
    }
  }
}

// Clearing.

// A parameter that still has its value is about to lose it.
internal inline fn Tracker.note_clearing(
  edit self,
  layout: Layout,
  parameters: [Parameter],
  index: Size,
) {
  proved require @tracks(layout, parameters) and index < parameters.size
  proved require parameters[index].is_bound()
  claim @tracks(layout, parameters.with_item_at(index, parameters[index].cleared()))

  // Every hole is counted before a section is switched off, so that no switch is passed up far.
  proof markers_have_own_sections(self, layout, parameters, index)
  @empty_holes(layout, parameters, index)
  spec emptied = @sections
  @switch_off(layout, index)
  proof tracking_a_clearing(
    old self,
    layout,
    parameters,
    emptied,
    @sections,
    index,
    parameters[index].cleared(),
  )
}

fn Tracker.empty_holes(edit self, layout: Layout, parameters: [Parameter], index: Size) {
  proved require index < layout.size() and @is_for(layout, parameters)
  proved require knows_switches(@sections, layout, parameters)
  claim knows_switches(@sections, layout, parameters) and @owners == old @owners
  claim has_emptied(old @sections, @sections, layout.plans()[index].sites)

  proof plan_of_parameter(layout, index)
  @visits.forget_all()
  for hole in layout.holes_of(index) {
    // Emptying a hole changes no switch, so what was caught up for an earlier one still agrees.
    invariant visits_agree(@sections, @visits, layout, parameters)

    @catch_up(layout, parameters, hole.region())
    spec caught_up = @sections
    @sections.empty_hole(hole.region())
    proof emptying_a_hole(caught_up, @sections, layout, parameters, hole.region())
  }
}

// Makes the switches around a region agree with their conditions. It stops at a section that has
// blockers, or that it has passed for an earlier hole, since that agrees, and so do all those
// around it. So a clearing passes each section at most once.
fn Tracker.catch_up(edit self, layout: Layout, parameters: [Parameter], region: u32) {
  proved require region <= layout.edges.size and @is_for(layout, parameters)
  proved require knows_switches(@sections, layout, parameters)
  proved require visits_agree(@sections, @visits, layout, parameters)
  claim knows_switches(@sections, layout, parameters) and has_emptied(old @sections, @sections, [])
  claim agrees_around(@sections, layout, parameters, region)
  claim visits_agree(@sections, @visits, layout, parameters) and @owners == old @owners

  var reached = region
  while @sections.start_if_unblocked(reached) is some(start) {
    invariant agrees_up_to(@sections, layout, parameters, region, reached)
    invariant visits_agree(@sections, old @visits, layout, parameters)
    invariant every passed in 0..layout.edges.size {
      if @visits.has(passed) and not (old @visits).has(passed) {
        reached <= passed and agrees_up_to(@sections, layout, parameters, passed + 1, reached)
      }
    }

    proof start_of_a_region(@sections, layout.edges, reached)
    if not @visits.add(start) { return }
    owner = @owners[start] else panic("every section has a marker")
    proof switch_of_an_owner(layout, parameters, owner, start)
    spec before = @sections
    @sections.switch(start, owner.switches_on(layout, parameters))
    proof catching_up(before, @sections, layout, parameters, start)
    reached = region_before(start)
  }

  proof blockers_agree(@sections, layout, parameters, reached)
}

fn MarkerOwner.switches_on(self, layout: Layout, parameters: [Parameter]) -> Bool {
  proved require have_rules_of(layout, parameters) and @is_in(layout)
  claim result
    == (parameters[@parameter].is_bound()
      and @site(layout).is_on_for(parameters[@parameter].number))

  parameter = parameters[@parameter]
  parameter.is_bound()
    and parameter.rule_in(layout).holes[@hole].patch is :marker(test)
    and test.passes(parameter.number)
}

// Switches off the sections whose conditions use this parameter.
fn Tracker.switch_off(edit self, layout: Layout, index: Size) {
  proved require index < layout.size() and has_own_sections(@sections, layout.plans()[index].sites)
  claim has_switched_off(old @sections, @sections, layout.plans()[index].sites)

  proof plan_of_parameter(layout, index)
  for done, hole in layout.holes_of(index) {
    invariant has_switched_off(old @sections, @sections, layout.plans()[index].sites[..done])

    if hole.is_marker() { @sections.switch(hole.section_start(), false) }
  }
}

// The sections that a clearing has passed. Each start has the number of the last round to pass it.
// So forgetting them all takes one step, and a clearing doesn't pay for those that it never
// reaches.
type Visits { round: Int = 1, last_rounds: List<Int> }
  claim every last in @last_rounds { last <= @round }

fn Visits.forget_all(edit self) {
  claim every start: Int { not @has(start) }

  @round += 1
}

// Returns false if the section had been passed already.
fn Visits.add(edit self, start: u32) -> Bool {
  claim result == not (old self).has(start)
  claim every other: Int { @has(other) == (other == start or (old self).has(other)) }

  replace(edit @last_rounds[start], @round) != @round
}

// The claims above are written in terms of these definitions.

// Whether the sections know which holes are unfilled, and which of the markers around those are on.
internal spec fn Tracker.tracks(self, layout: Layout, parameters: [Parameter]) -> Bool {
  opaque
  @is_for(layout, parameters) and is_tracked(@sections, layout, parameters)
}

// Whether that's so once this parameter has the value that its holes in the records hold.
internal spec fn Tracker.tracks_binding(
  self,
  layout: Layout,
  before: [Parameter],
  index: Int,
  records: [u8],
) -> Bool {
  require 0 <= index < min(before.size, layout.size())

  every bound: Parameter {
    if is_written(bound, layout, index, records) {
      @tracks(layout, before.with_item_at(index, bound))
    }
  }
}

internal spec fn is_written(
  parameter: Parameter,
  layout: Layout,
  index: Int,
  records: [u8],
) -> Bool {
  require 0 <= index < layout.size()

  parameter.is_bound()
    and parameter.rule_index() == layout.rule_index(index)
    and every site in layout.plans()[index].sites {
      site.enters(records) == site.is_on_for(parameter.number)
    }
}

// Whether the section that starts at this edge has a condition that's bound, and holds.
internal spec fn is_switched_on(layout: Layout, parameters: [Parameter], start: Int) -> Bool {
  any index, parameter in parameters {
    index < layout.size() and parameter.is_bound() and any site in layout.plans()[index].sites {
      site.region == start and site.is_on_for(parameter.number)
    }
  }
}

spec fn Visits.has(self, start: Int) -> Bool {
  0 <= start < @last_rounds.size and @last_rounds[start] == @round
}
