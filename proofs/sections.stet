// Why counting blockers tells whether an unfilled hole would be drawn.

part of sections

// Each start opens a new section inside the current one, and each end goes back to its parent.
spec fn is_tree_of(edges: [Edge], tree: [Section], of_region: [u32]) -> Bool {
  of_region.size == edges.size + 1
    and of_region[0] == top_level
    and (every section in of_region { section < tree.size })
    and (every index in 1..tree.size {
      start = Int(tree[index].start)
      start < edges.size and edges[start] is :start and of_region[start + 1] == index
    })
    and every at, edge in edges {
      (before, after) = (of_region[at], of_region[at + 1])
      match edge {
        :start => tree[after].parent == before
          and tree[after].start == at
          and every earlier in 0..at + 1 { of_region[earlier] < after }
        :end => after == tree[before].parent
      }
    }
}

internal spec fn has_same_shape(before: Sections, after: Sections) -> Bool {
  after.of_region == before.of_region
    and after.tree.size == before.tree.size
    and every index, section in before.tree {
      after.tree[index].parent == section.parent and after.tree[index].start == section.start
    }
}

internal spec fn has_same_switches(before: Sections, after: Sections) -> Bool {
  after.tree.size == before.tree.size
    and every index, section in before.tree { after.tree[index].is_on == section.is_on }
}

// Whether going out from this section passes just the sections that start at these edges.
spec fn Sections.is_inside(self, section: Int, starts: [Int]) -> Bool {
  last = starts.last() else return section == top_level
  top_level < section < @tree.size
    and section == @section_of(last + 1)
    and @is_inside(@tree[section].parent, starts[..starts.size - 1])
}

proof fn sections_around(sections: Sections, edges: [Edge], region: Int) {
  require sections.follows(edges), 0 <= region <= edges.size
  claim sections.is_inside(sections.section_of(region), starts_around(edges, region))

  if region > 0 { sections_around(sections, edges, region - 1) }
}

proof fn active_inside(sections: Sections, section: Int, starts: [Int]) {
  require sections.is_inside(section, starts)
  claim sections.is_active(section)
    == every start in starts { sections.is_on(sections.section_of(start + 1)) }

  if starts.size > 0 {
    active_inside(sections, sections.tree[section].parent, starts[..starts.size - 1])
  }
}

internal proof fn active_region(sections: Sections, edges: [Edge], region: Int) {
  require sections.follows(edges), 0 <= region <= edges.size
  claim sections.is_active(sections.section_of(region))
    == every start in starts_around(edges, region) {
      sections.is_on(sections.section_of(start + 1))
    }

  sections_around(sections, edges, region)
  active_inside(sections, sections.section_of(region), starts_around(edges, region))
}

spec fn Sections.has_active_hole(self) -> Bool {
  any section in 0..@tree.size { @is_active(section) and @holes_in(section) > 0 }
}

proof fn blockers_reach_the_top(sections: Sections, section: Int) {
  require every other: u32 { sections.holes_in(other) >= 0 }
  require 0 <= section < sections.tree.size,
    sections.is_active(section),
    sections.tree[section].blockers > 0
  decreases section
  claim sections.is_blocked()

  if section > 0 {
    parent = sections.tree[section].parent
    blockers_reach_the_top(sections, parent)
  }
}

proof fn blockers_come_from_holes(sections: Sections, section: Int) {
  require 0 <= section < sections.tree.size,
    sections.is_active(section),
    sections.tree[section].blockers > 0
  decreases sections.tree.size - section
  claim sections.has_active_hole()

  if sections.tree[1..].find_where(child => child.blocks(section)) is some(at) {
    blockers_come_from_holes(sections, at + 1)
  }
}

internal proof fn blocked_by_active_holes(sections: Sections) {
  require every section: u32 { sections.holes_in(section) >= 0 }
  claim sections.is_blocked() == any section: u32 {
    sections.is_active(section) and sections.holes_in(section) > 0
  }

  if sections.is_blocked() { blockers_come_from_holes(sections, top_level) }
  prove every section: u32 {
    if sections.is_active(section) and sections.holes_in(section) > 0 { sections.is_blocked() }
  } by {
    blockers_reach_the_top(sections, section)
  }
}

// Each start has a section of its own.
internal proof fn sections_of_starts(sections: Sections, edges: [Edge]) {
  require sections.follows(edges)
  claim every at, edge in edges {
    if edge is :start {
      sections.section_of(at + 1) != top_level and every other, another in edges {
        other == at
          or another is :end
          or sections.section_of(other + 1) != sections.section_of(at + 1)
      }
    }
  }
}

// What `starts_around` gives for each region of this section.
internal spec fn Sections.starts_of(self, section: Int) -> [Int] {
  decreases max(section, 0)

  if section <= top_level or section >= @tree.size or @tree[section].parent >= section { return [] }
  @starts_of(@tree[section].parent) + [Int(@tree[section].start)]
}

internal proof fn starts_of_a_region(sections: Sections, edges: [Edge], region: Int) {
  require sections.follows(edges), 0 <= region <= edges.size
  claim starts_around(edges, region) == sections.starts_of(sections.section_of(region))

  if region > 0 { starts_of_a_region(sections, edges, region - 1) }
}

// The region just before a section is in its parent.
internal proof fn start_of_a_region(sections: Sections, edges: [Edge], region: Int) {
  require sections.follows(edges), 0 <= region <= edges.size
  require sections.section_of(region) != top_level

  spec start = sections.start_of(sections.section_of(region))
  claim 0 <= start < edges.size and edges[start] is :start
  claim sections.section_of(start + 1) == sections.section_of(region)
  claim starts_around(edges, region) == starts_around(edges, start) + [start]

  starts_of_a_region(sections, edges, region)
}

// A section that has blockers has an unfilled hole somewhere inside it.
internal proof fn hole_behind_blockers(sections: Sections, edges: [Edge], region: Int) {
  require sections.follows(edges), 0 <= region <= edges.size
  require sections.has_blockers(sections.section_of(region))
  decreases sections.tree.size - sections.section_of(region)
  claim any inner in 0..=edges.size {
    sections.holes_in(sections.section_of(inner)) > 0
      and every start in starts_around(edges, region) { starts_around(edges, inner).has(start) }
  }

  section = sections.section_of(region)
  if sections.tree[1..].find_where(child => child.blocks(section)) is some(at) {
    inner = sections.start_of(at + 1) + 1
    starts_of_a_region(sections, edges, inner)
    hole_behind_blockers(sections, edges, inner)
  }
}
