// Why a block's parameters, bytes and sections go on agreeing as it's patched.

part of block

spec fn are_parameters_of(layout: Layout, parameters: [Parameter]) -> Bool {
  parameters.size == layout.size() and every index, parameter in parameters {
    parameter.at == spare_size + layout.plans()[index].sites[0].at
      and parameter.rule_index() == layout.rule_of(index)
  }
}

// Whether these are the plan's holes, for a parameter whose first one is at this offset.
spec fn has_holes(plan: Plan, first: Int, holes: [Hole]) -> Bool {
  plan.sites.size == holes.size and every at, site in plan.sites {
    site.patch == holes[at].patch and spare_size + site.at == first + holes[at].place.at
  }
}

proof fn patching_a_block(layout: Layout, before: [u8], after: [u8], index: Int) {
  require 0 <= index < layout.size(), before.size >= spare_size
  require are_laid_out(layout.plans(), before[spare_size..], layout.edges)
  require wrote_only_holes(before, after, layout.plans()[index])
  require every site in layout.plans()[index].sites {
    site.patch is not :text(_) or site.is_in(after[spare_size..])
  }

  claim are_laid_out(layout.plans(), after[spare_size..], layout.edges)
  claim after[..spare_size] == before[..spare_size]

  names_of_plans(layout)
  patching(layout.plans(), before[spare_size..], after[spare_size..], layout.edges, index)
}

proof fn plan_with_a_shortcut(layout: Layout, index: Size, shortcut: Shortcut, number: Int) {
  require index < layout.size(), any_int.covers(number)
  require layout.rules[layout.rule_of(index)].is_served_by(shortcut), shortcut.has(number)

  spec plan = layout.plans()[index]
  claim plan.allows(:number, number) and plan.sites.size == 1
  claim plan.sites[0].patch is :linear(_) | :computed(_)
  claim plan.sites[0].patch.word(number) == shortcut.word_for(number)

  plan_of_parameter(layout, index)
  prove layout.rules[layout.rule_of(index)].is_served_at(shortcut, number)
  unfold layout.rules[layout.rule_of(index)].is_served_at(shortcut, number)
}
