// Takes a parameter's value away, so that a graphic can be used again.

part of block

// Makes a parameter unfilled again, and returns how many holes it has, or 0 if it had no value.
pub fn Block.clear(edit self, name: Str) -> ignorable Size fails Refusal {
  claim succeeds == any plan in @layout.plans() { plan.name == name }
  claim if fails { identical(self, old self) }
  claim every index, plan in @layout.plans() {
    if succeeds and plan.name == name { is_clearing(old self, self, index, result) }
  }

  proof names_of_plans(@layout)
  @clear_at(@index_of(name))
}

fn Block.clear_at(edit self, index: Size) -> Size {
  claim is_clearing(old self, self, index, result)

  parameter = @parameters[index]
  if not parameter.is_bound() { return 0 }

  holes = parameter.rule_in(@layout).holes
  erase_holes(edit @bytes, parameter.at, holes, proof_only(@layout.plans()[index]))
  proof writing_in_the_holes(old self, @bytes, index)

  @tracker.note_clearing(@layout, @parameters, index)
  @parameters[index].clear()
  holes.size
}

// A section that's off is submitted with all of its bytes, so an old value mustn't stay there.
fn erase_holes(edit bytes: [u8], first: u32, holes: [Hole], plan: ProofOnly<Plan>) {
  proved require has_holes(plan, first, holes) and has_separate_holes(plan)
  proved require bytes.size >= spare_size
  proved require every site in plan.sites { site.is_in(bytes[spare_size..]) }
  claim wrote_only_holes(old bytes, bytes, plan)
  claim every site in plan.sites { site.is_erased(bytes[spare_size..]) }

  for hole in holes {
    invariant every site in plan.sites { site.is_in(bytes[spare_size..]) }

    hole.patch.erase(edit bytes, first + hole.place.at)
  }
}

// The claims above are written in terms of this definition.

// Whether the parameter now has no value, and no other changed. If it had one, all of its holes
// were erased and counted, and otherwise nothing at all changed.
spec fn is_clearing(before: Block, after: Block, index: Int, count: Int) -> Bool {
  kept_others(before, after, index)
    and not after.parameters[index].is_bound()
    and if before.parameters[index].is_bound() {
      sites = before.layout.plans()[index].sites
      count == sites.size and every site in sites { site.is_erased(after.bytes[spare_size..]) }
    } else {
      count == 0 and identical(after, before)
    }
}
