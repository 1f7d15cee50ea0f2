// Takes a parameter's value away, so that a graphic can be used again.

part of block

// Makes a parameter unfilled again, and returns how many holes it has, or 0 if it had no value.
pub fn Block.clear(edit self, name: Str) -> ignorable Size fails Refusal {
  @clear_at(@index_of(name))
}

// Does what `clear` does, without looking up a name.
pub fn Block.clear_slot(edit self, slot: Slot) -> ignorable Size fails Refusal {
  if not @takes(slot) { fail :foreign_slot }
  @clear_at(slot.index)
}

fn Block.clear_at(edit self, index: Size) -> Size {
  parameter = @parameters[index]
  if not parameter.is_bound() { return 0 }

  // The holes are erased, because a section that's off is submitted with all of its bytes.
  holes = @layout.rules[parameter.rule].holes
  for hole in holes { hole.patch.erase(edit @bytes, parameter.at + hole.place.at) }

  // Every hole is counted before a section is switched off, so that no switch is passed up far.
  first_region = @layout.place_of(index).region
  for hole in holes {
    region = first_region + hole.place.region
    catch_up(edit @sections, region, @markers, @layout, @parameters)
    @sections.empty_hole(region)
  }

  for hole in holes {
    if hole.patch is :marker(_) { @sections.switch(first_region + hole.place.region, false) }
  }

  @parameters[index] = Parameter { at: parameter.at, rule: ~parameter.rule }
  holes.size
}

// Makes the switches around a region agree with their conditions, since binding doesn't keep them
// up while a block is complete. A section that has blockers agrees, and so do all those around it.
fn catch_up(
  edit sections: Sections,
  region: u32,
  markers: [Marker?],
  layout: Layout,
  parameters: [Parameter],
) {
  var inside = region
  while sections.start_if_unblocked(inside) is some(start) {
    marker = markers[start] else panic("every section has a marker")
    sections.switch(start, marker.is_on(layout, parameters))
    inside = start
  }
}

fn Marker.is_on(self, layout: Layout, parameters: [Parameter]) -> Bool {
  parameter = parameters[@parameter]
  parameter.is_bound()
    and layout.rules[parameter.rule].holes[@hole].patch is :marker(test)
    and test.passes(parameter.number)
}
