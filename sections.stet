// Tracks which sections are switched on, and whether any unfilled hole would be drawn.

// The part of a block that's outside every section counts as section 0.
internal const top_level: u32 = 0

// A section's blockers are the unfilled holes directly in it, and the sections directly in it that
// are switched on and have blockers of their own.
type Section { parent: u32, is_on: Bool = false, blockers: Size = 0 }

// A section always comes after its parent.
internal type Sections { tree: List<Section> }

// Takes the parents of sections 1, 2, 3 and so on. They all start switched off.
internal fn Sections.new(parents: [u32]) -> Sections {
  var tree: List<Section> = [Section { parent: top_level, is_on: true }]
  for parent in parents { tree.push(Section { parent }) }
  Sections { tree }
}

internal fn Sections.is_blocked(self) -> Bool { @tree[top_level].blockers > 0 }

internal fn Sections.add_hole(edit self, section: u32) { @count_blocker(section, 1) }
internal fn Sections.fill_hole(edit self, section: u32) { @count_blocker(section, -1) }

internal fn Sections.switch(edit self, index: u32, is_on: Bool) {
  edit section = @tree[index]
  if section.is_on == is_on { return }
  section.is_on = is_on
  if section.blockers > 0 {
    @count_blocker(section.parent, if is_on { 1 } else { -1 })
  }
}

// Changes a section's count, and passes the change up for as long as it makes a difference.
fn Sections.count_blocker(edit self, start: u32, change: Int) {
  var index = start
  loop {
    edit section = @tree[index]
    was_blocked = section.blockers > 0
    section.blockers += change
    if index == top_level or not section.is_on or was_blocked == (section.blockers > 0) { return }
    index = section.parent
  }
}

// Says for each section whether it's drawn, which it is if it and all those around it are on.
internal fn Sections.active(self) -> List<Bool> {
  var active: List<Bool> = [true]
  for section in @tree[1..] { active.push(section.is_on and active[section.parent]) }
  active
}

// Returns what `new` was given.
internal fn Sections.parents(self) -> List<u32> { @tree[1..].map(section => section.parent) }
