// Counts the unfilled holes in a tree of sections, to tell whether any of them would be drawn.
// tracker.stet decides when to change the counts and the switches.
//
// An *edge* is where a section starts or ends. They're numbered from 0, and a *start* is the number
// of one where a section starts. The edges cut a block into *regions*, which are numbered from 0
// too. A hole is known by its region and not its section, so that nesting a block adds one number
// to them all. A *section* is an index in the tree, which only this module's code uses.
//
// A section's *marker* is the hole in the bytes that enters or skips it. It's in the region before
// the section's start, so it belongs to the section around that. A *switch* is this module's note
// of whether a section is on.

part proofs/sections

internal type Edge = start | end

internal inline fn region_before(edge: u32) -> u32 { edge }
inline fn region_after(edge: u32) -> u32 { edge + 1 }
internal inline fn edge_after(region: u32) -> u32 { region }

// The part of a block that's outside every section counts as section 0.
const top_level: u32 = 0

// A section's blockers are the unfilled holes directly in it, and the sections directly in it that
// are switched on and have blockers of their own.
type Section { parent: u32, start: u32, is_on: Bool = false, blockers: u32 = 0 }

// A section always comes after its parent.
internal type Sections {
  tree: List<Section>,
  of_region: List<u32>,
  internal readonly unfilled_holes: Size = 0,
}
  claim 0 < @tree.size <= 1 << 32 and @tree[top_level].parent == top_level
  claim every index in 1..@tree.size { @tree[index].parent < index }
  claim every section in @of_region { section < @tree.size }

// The sections all start switched off.
internal fn Sections.new(edges: [Edge]) -> Sections {
  claim result.follows(edges) and result.are_all_off() and result.unfilled_holes == 0
  claim every section: u32 { result.holes_in(section) == 0 }

  var tree = List<Section>(), of_region = List<u32>(), current = top_level
  tree.reserve_exact(edges.size / 2 + 1)
  of_region.reserve_exact(edges.size + 1)
  tree.push(Section { parent: top_level, start: 0, is_on: true })
  of_region.push(top_level)
  for done, edge in edges {
    invariant every index, section in tree {
      section.blockers == 0 and (index == 0 or (section.parent < index and not section.is_on))
    }

    invariant is_tree_of(edges[..done], tree, of_region) and current == of_region[done]

    if edge is :start { tree.push(Section { parent: current, start: u32(done) }) }
    current = if edge is :start { u32(tree.size - 1) } else { tree[current].parent }
    of_region.push(current)
  }

  Sections { tree, of_region }
}

internal fn Sections.is_blocked(self) -> Bool { @tree[top_level].blockers > 0 }

// Holes are all added before any section is switched on, so there's no change to pass up.
internal inline fn Sections.add_hole(edit self, region: u32) {
  proved require @are_all_off()
  claim @are_all_off()
    and has_same_shape(old self, self)
    and @unfilled_holes == old @unfilled_holes + 1
  claim every section: u32 {
    @holes_in(section) == (old self).holes_in(section) + Int(section == @section_of(region))
  }

  @unfilled_holes += 1
  @tree[@of_region[region]].blockers += 1
}

internal inline fn Sections.fill_hole(edit self, region: u32) {
  claim has_same_shape(old self, self) and has_same_switches(old self, self)
  claim @unfilled_holes == old @unfilled_holes - 1
  claim every section: u32 {
    @holes_in(section) == (old self).holes_in(section) - Int(section == @section_of(region))
  }

  @unfilled_holes -= 1
  @count_blocker(@of_region[region], -1)
}

internal fn Sections.empty_hole(edit self, region: u32) {
  claim has_same_shape(old self, self) and has_same_switches(old self, self)
  claim @unfilled_holes == old @unfilled_holes + 1
  claim every section: u32 {
    @holes_in(section) == (old self).holes_in(section) + Int(section == @section_of(region))
  }

  @unfilled_holes += 1
  @count_blocker(@of_region[region], 1)
}

// Returns the start of this region's section, unless that has blockers or is the top level.
internal fn Sections.start_if_unblocked(self, region: u32) -> u32? {
  spec section = @section_of(region)

  claim (result is none) == (section == top_level or @has_blockers(section))
  claim if result is some(start) { start == @start_of(section) }

  index = @of_region[region]
  if index == top_level or @tree[index].blockers > 0 { none } else { @tree[index].start }
}

internal inline fn Sections.switch(edit self, start: u32, is_on: Bool) {
  spec switched = (old self).section_of(start + 1)

  proved require switched != top_level
  claim has_same_shape(old self, self) and @unfilled_holes == old @unfilled_holes
  claim every section: u32 { @holes_in(section) == (old self).holes_in(section) }
  claim every section: Int {
    @is_on(section) == if section == switched { is_on } else { (old self).is_on(section) }
  }

  edit section = @tree[@of_region[region_after(start)]]
  if section.is_on == is_on { return }
  section.is_on = is_on
  if section.blockers > 0 {
    @count_blocker(section.parent, if is_on { 1 } else { -1 })
  }
}

// Changes a section's count, and passes the change up for as long as it makes a difference.
inline fn Sections.count_blocker(edit self, section: u32, change: Int) {
  proved require change is 1 | -1
  claim has_same_shape(old self, self)
    and has_same_switches(old self, self)
    and @unfilled_holes == old @unfilled_holes
  claim every other: u32 {
    @holes_in(other) == (old self).holes_in(other) + change * Int(other == section)
  }

  var index = section
  loop {
    invariant every other: u32 {
      @holes_in(other) + (if other == index { change } else { 0 })
        == (old self).holes_in(other) + (if other == section { change } else { 0 })
    }

    edit reached = @tree[index]
    was_blocked = reached.blockers > 0
    reached.blockers = u32(Int(reached.blockers) + change)
    if was_blocked == (reached.blockers > 0) or index == top_level or not reached.is_on { return }
    index = reached.parent
  }
}

// Says for each region whether an unfilled hole there would be drawn, which it would if all the
// sections around it are on.
internal fn Sections.active_regions(self) -> List<Bool> {
  claim result.size == @of_region.size
  claim every region, is_active in result { is_active == @is_active(@section_of(region)) }

  var active: List<Bool> = [true]
  for done, section in @tree[1..] {
    invariant active.size == done + 1
      and every index, is_active in active { is_active == @is_active(index) }

    active.push(section.is_on and active[section.parent])
  }

  @of_region.map(section => active[section])
}

// The claims above are written in terms of these definitions.

// The sections around a region, from the outermost in, each by the position of its start.
internal spec fn starts_around(edges: [Edge], region: Int) -> [Int] {
  claim every start in result {
    0 <= start < min(region, edges.size) and edges[start] is :start
  }

  if region <= 0 or region > edges.size { return [] }
  before = starts_around(edges, region - 1)
  if edges[region - 1] is :start {
    before + [region - 1]
  } else {
    before[..max(before.size - 1, 0)]
  }
}

internal spec fn Sections.follows(self, edges: [Edge]) -> Bool {
  is_tree_of(edges, @tree, @of_region)
}

internal spec fn Sections.section_of(self, region: Int) -> Int {
  @of_region.get(region) else top_level
}

internal spec fn Sections.is_on(self, section: Int) -> Bool {
  0 <= section < @tree.size and @tree[section].is_on
}

internal spec fn Sections.start_of(self, section: Int) -> Int {
  if 0 <= section < @tree.size { @tree[section].start } else { 0 }
}

internal spec fn Sections.has_blockers(self, section: Int) -> Bool {
  0 <= section < @tree.size and @tree[section].blockers > 0
}

internal spec fn Sections.are_all_off(self) -> Bool {
  every index in 1..@tree.size { not @tree[index].is_on }
}

// Whether this section is on, and so are all those around it.
internal spec fn Sections.is_active(self, section: Int) -> Bool {
  decreases max(section, 0)

  if section <= top_level { return true }
  @is_on(section) and @tree[section].parent < section and @is_active(@tree[section].parent)
}

// How many of a section's blockers are holes.
internal spec fn Sections.holes_in(self, section: Int) -> Int {
  if section < 0 or section >= @tree.size { return 0 }
  @tree[section].blockers - @tree[1..].count(child => child.blocks(section))
}

spec fn Section.blocks(self, parent: Int) -> Bool { @parent == parent and @is_on and @blockers > 0 }
