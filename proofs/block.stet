// Why a block's parameters, bytes and sections go on agreeing as it's patched.

part of block

spec fn are_parameters_of(layout: Layout, parameters: [Parameter]) -> Bool {
  parameters.size == layout.size() and every index, parameter in parameters {
    parameter.at == spare_size + layout.plans()[index].sites[0].at
      and parameter.rule_index() == layout.rule_of(index)
  }
}

// Whether these are the plan's holes, for a parameter whose first one is at this offset.
spec fn has_holes(plan: Plan, first: Int, holes: [Hole]) -> Bool {
  plan.sites.size == holes.size and every at, site in plan.sites {
    site.patch == holes[at].patch and spare_size + site.at == first + holes[at].place.at
  }
}

// Whether these holes are clear of each other.
spec fn has_separate_holes(plan: Plan) -> Bool {
  every a in plan.sites {
    every b in plan.sites { a == b or a.is_clear_of(b) }
  }
}

// Writing a value to one parameter's holes, and nowhere else, keeps every other's as they were.
proof fn patching_a_block(before: Block, bytes: [u8], index: Size, number: Int, text: [u8]) {
  require index < before.layout.size()

  spec plans = before.layout.plans()

  require wrote_only_holes(before.bytes, bytes, plans[index])
  require plans[index].allows(plans[index].kind, number),
    plans[index].kind is :text or text.is_empty()
  require every site in plans[index].sites {
    site.holds(bytes[spare_size..], number, text)
      and (site.patch is not :text(_) or site.is_in(bytes[spare_size..]))
  }

  claim are_laid_out(plans, bytes[spare_size..], before.layout.edges)
  claim bytes[..spare_size] == before.bytes[..spare_size]
  claim plans[index].is_filled(bytes[spare_size..], number)
    and plans[index].text_in(bytes[spare_size..]) == text
  claim every other, parameter in before.parameters {
    if other != index {
      plans[other].text_in(bytes[spare_size..]) == before.text_of(other)
        and (not parameter.is_bound()
          or plans[other].is_filled(bytes[spare_size..], parameter.number))
    }
  } by {
    plan_of_parameter(before.layout, other)
    keeping_the_holes(
      plans[other],
      before.bytes[spare_size..],
      bytes[spare_size..],
      parameter.number,
    )
  }

  patching(plans, before.bytes[spare_size..], bytes[spare_size..], before.layout.edges, index)
}

// The holes of a parameter that has a value all hold it.
proof fn holes_of_a_value(block: Block, index: Size) {
  require index < block.parameters.size, block.parameters[index].is_bound()

  spec plan = block.layout.plans()[index]
  spec number = block.parameters[index].number
  claim plan.allows(plan.kind, number)
  claim every site in plan.sites {
    site.holds(block.bytes[spare_size..], number, block.text_of(index))
  }
}

proof fn plan_with_a_shortcut(layout: Layout, index: Size, shortcut: Shortcut, number: Int) {
  require index < layout.size(), any_int.covers(number)
  require layout.rules[layout.rule_of(index)].is_served_by(shortcut), shortcut.has(number)

  spec plan = layout.plans()[index]
  claim plan.allows(:number, number) and plan.sites.size == 1
  claim plan.sites[0].patch is :linear(_) | :computed(_)
  claim plan.sites[0].patch.word(number) == shortcut.word_for(number)

  prove layout.rules[layout.rule_of(index)].is_served_at(shortcut, number)
}

proof fn binding_one_more(
  first: Block,
  before: Block,
  after: Block,
  values: [(Str, Value)],
  index: Int,
) {
  require values.size > 0, is_batch(first, before, values[..values.size - 1])

  spec last = values[values.size - 1]

  require kept_others(before, after, index), before.layout.plans()[index].name == last.0
  require after.has_setting(index, last.1.as_number(), last.1.as_text())

  claim is_batch(first, after, values)

  names_of_plans(first.layout)
}
