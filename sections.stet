// Tracks which sections are switched on, and whether any unfilled hole would be drawn.
//
// The starts and ends of sections cut a block into regions, which are numbered from 0. A hole is
// known by its region and not its section, so that nesting a block adds one number to them all.

internal type Edge = start | end

// The part of a block that's outside every section counts as section 0.
const top_level: u32 = 0

// A section's blockers are the unfilled holes directly in it, and the sections directly in it that
// are switched on and have blockers of their own.
type Section { parent: u32, is_on: Bool = false, blockers: u32 = 0 }

// A section always comes after its parent.
internal type Sections { tree: List<Section>, of_region: List<u32>, unfilled_holes: Size = 0 }

// The sections all start switched off.
internal fn Sections.new(edges: [Edge]) -> Sections {
  var tree = List<Section>(), of_region = List<u32>(), current = top_level
  tree.reserve_exact(edges.size / 2 + 1)
  of_region.reserve_exact(edges.size + 1)
  tree.push(Section { parent: top_level, is_on: true })
  of_region.push(top_level)
  for edge in edges {
    if edge is :start { tree.push(Section { parent: current }) }
    current = if edge is :start { u32(tree.size - 1) } else { tree[current].parent }
    of_region.push(current)
  }

  Sections { tree, of_region }
}

internal fn Sections.is_blocked(self) -> Bool { @tree[top_level].blockers > 0 }

// A hole can't be emptied again, so once this is true, nothing needs to call `switch`.
internal inline fn Sections.is_complete(self) -> Bool { @unfilled_holes == 0 }

// Holes are all added before any section is switched on, so there's no change to pass up.
internal inline fn Sections.add_hole(edit self, region: u32) {
  @unfilled_holes += 1
  @tree[@of_region[region]].blockers += 1
}

internal inline fn Sections.fill_hole(edit self, region: u32) {
  @unfilled_holes -= 1
  @count_blocker(@of_region[region], -1)
}

// Switches the section that starts where this region ends.
internal inline fn Sections.switch(edit self, region: u32, is_on: Bool) {
  edit section = @tree[@of_region[region + 1]]
  if section.is_on == is_on { return }
  section.is_on = is_on
  if section.blockers > 0 {
    @count_blocker(section.parent, if is_on { 1 } else { -1 })
  }
}

// Changes a section's count, and passes the change up for as long as it makes a difference.
inline fn Sections.count_blocker(edit self, start: u32, change: Int) {
  var index = start
  loop {
    edit section = @tree[index]
    was_blocked = section.blockers > 0
    section.blockers = u32(Int(section.blockers) + change)
    if was_blocked == (section.blockers > 0) or index == top_level or not section.is_on { return }
    index = section.parent
  }
}

// Says for each region whether an unfilled hole there would be drawn, which it would if all the
// sections around it are on.
internal fn Sections.active_regions(self) -> List<Bool> {
  var active: List<Bool> = [true]
  for section in @tree[1..] { active.push(section.is_on and active[section.parent]) }
  @of_region.map(section => active[section])
}
