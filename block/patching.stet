// Writes a value into its parameter's holes.

part of block

// The three ways to patch each return how many holes they rewrote, or none if they can't take the
// value, and then they change nothing.

// This one is for a number that has one hole and a value already.
inline fn Block.patch_by_shortcut(edit self, index: Size, number: Int) -> Size? {
  claim never allocates
  claim if result is some(count) {
    is_patch(old self, self, index, :number, number, [], count)
  } else {
    identical(self, old self)
  }

  edit parameter = @parameters[index]
  shortcut = try parameter.shortcut_if_bound(@shortcuts)
  if not shortcut.has(number) { return none }
  proof plan_with_a_shortcut(@layout, index, shortcut, number)
  proof holes_of_a_value(old self, index)

  // Whether a value has changed is often too hard to predict for a branch. So if it hasn't, its
  // hole is left alone by writing a zero to the spare bytes instead, which are always zeros.
  changes = u32(Int(number != parameter.number))
  at = Int(parameter.at * changes)
  if at + word_size > @bytes.size { panic("a hole is inside its block") }
  @bytes.store_le32(at, shortcut.word_for(number) * changes)
  parameter.number = number
  proof writing_in_the_holes(old self, @bytes, index)
  proof filling_the_holes(old self, @bytes, index, number, [])
  proof tracking_needs_no_update(@tracker, @layout, old @parameters, index, @parameters[index])
  changes
}

fn Block.patch_words(edit self, index: Size, kind: Kind, number: Int) -> Size? {
  proved require kind is not :text
  claim never allocates
  claim if result is some(count) {
    is_patch(old self, self, index, kind, number, [], count)
  } else {
    identical(self, old self) and not @allows(index, kind, number)
  }

  edit parameter = @parameters[index]
  rule = parameter.rule_in(@layout)
  proof plan_of_parameter(@layout, index)
  if not rule.allows(kind, number) { return none }
  if parameter.is_bound() and parameter.number == number { return 0 }

  parameter.number = number
  proof own_holes_are_apart(@layout.plans(), index)
  has_marker =
    write_words(edit @bytes, parameter.at, rule.holes, number, proof_only(@layout.plans()[index]))
  proof writing_in_the_holes(old self, @bytes, index)
  proof filling_the_holes(old self, @bytes, index, number, [])
  count = rule.holes.size
  if not parameter.is_bound() {
    parameter.mark_bound()
    @tracker.note_binding(@layout, index, :first, @bytes[spare_size..], proof_only(old @parameters))
  } else if has_marker and not @tracker.is_complete() {
    @tracker.note_binding(@layout, index, :again, @bytes[spare_size..], proof_only(old @parameters))
  } else {
    // A switch only matters around an unfilled hole, so those of a complete block can go stale. A
    // clearing catches up on them before it empties a hole.
    proof tracking_needs_no_update(@tracker, @layout, old @parameters, index, @parameters[index])
  }

  count
}

// A text is only kept in its holes, so that binding one doesn't allocate.
fn Block.patch_text(edit self, index: Size, text: [u8]) -> Size? {
  claim never allocates
  claim if result is some(count) {
    is_patch(old self, self, index, :text, text.size, text, count)
  } else {
    identical(self, old self) and not @allows(index, :text, text.size)
  }

  edit parameter = @parameters[index]
  rule = parameter.rule_in(@layout)
  proof plan_of_parameter(@layout, index)
  if not rule.allows(:text, text.size) { return none }
  if parameter.is_bound()
      and parameter.number == text.size
      and text_at(@bytes, parameter.at) == text {
    return 0
  }

  parameter.number = text.size
  proof own_holes_are_apart(@layout.plans(), index)
  write_texts(edit @bytes, parameter.at, rule.holes, text, proof_only(@layout.plans()[index]))
  proof writing_in_the_holes(old self, @bytes, index)
  proof filling_the_holes(old self, @bytes, index, text.size, text)
  count = rule.holes.size
  if not parameter.is_bound() {
    parameter.mark_bound()
    @tracker.note_binding(@layout, index, :first, @bytes[spare_size..], proof_only(old @parameters))
  } else {
    proof tracking_needs_no_update(@tracker, @layout, old @parameters, index, @parameters[index])
  }

  count
}

// Returns whether any of the holes was a section's marker.
inline fn write_words(
  edit bytes: [u8],
  first: u32,
  holes: [Hole],
  number: Int,
  plan: ProofOnly<Plan>,
) -> Bool {
  proved require has_holes(plan, first, holes) and has_separate_holes(plan)
  proved require bytes.size >= spare_size and every site in plan.sites { site.at >= 0 }
  claim result or every site in plan.sites { site.patch is not :marker(_) }
  claim wrote_only_holes(old bytes, bytes, plan)
  claim every site in plan.sites {
    site.patch is not :text(_) and site.holds(bytes[spare_size..], number, [])
  }

  var has_marker = false
  for done, hole in holes {
    invariant has_marker or every site in plan.sites[..done] { site.patch is not :marker(_) }
    invariant every site in plan.sites[..done] {
      site.patch is not :text(_)
        and site.end() <= bytes.size - spare_size
        and site.holds(bytes[spare_size..], number, [])
    }

    word = match hole.patch {
      :linear(linear) => linear.word_for(number)
      :computed(computation) => computation.word_for(number)
      :marker(test) => {
        has_marker = true
        if test.passes(number) { Opcode.enter.code() } else { Opcode.skip.code() }
      }
      :text(_) => panic("only a text parameter has text holes")
    }

    bytes.store_le32(Int(first) + hole.place.at, word)
  }

  has_marker
}

// Here and in `write_words`, the plan describes the same holes, for the claims.
inline fn write_texts(
  edit bytes: [u8],
  first: u32,
  holes: [Hole],
  text: [u8],
  plan: ProofOnly<Plan>,
) {
  proved require has_holes(plan, first, holes) and bytes.size >= spare_size
  proved require every site in plan.sites {
    site.patch is :text(room) and text.size <= room and site.is_in(bytes[spare_size..])
  }

  proved require has_separate_holes(plan)
  claim wrote_only_holes(old bytes, bytes, plan)
  claim every site in plan.sites {
    site.is_in(bytes[spare_size..]) and site.holds(bytes[spare_size..], text.size, text)
  }

  for done, hole in holes {
    invariant every site in plan.sites { site.is_in(bytes[spare_size..]) }
    invariant every site in plan.sites[..done] { site.holds(bytes[spare_size..], text.size, text) }

    write_text(edit bytes, first + hole.place.at, text)
  }
}

// The claims above are written in terms of this definition.

// Whether the parameter allowed this value and now has it. If it had it already, nothing at all
// changed, and otherwise all of its holes were counted.
spec fn is_patch(
  before: Block,
  after: Block,
  index: Int,
  kind: Kind,
  number: Int,
  text: [u8],
  rewritten: Int,
) -> Bool {
  before.allows(index, kind, number)
    and after.has_setting(index, number, text)
    and kept_others(before, after, index)
    and if before.has_setting(index, number, text) {
      rewritten == 0 and identical(after, before)
    } else {
      rewritten == before.layout.plans()[index].sites.size
    }
}
