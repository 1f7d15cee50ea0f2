// Why a block's parameters, bytes and sections go on agreeing as it's patched.

part of block

spec fn are_parameters_of(layout: Layout, parameters: [Parameter]) -> Bool {
  parameters.size == layout.size() and every index, parameter in parameters {
    parameter.at == spare_size + layout.plans()[index].sites[0].at
      and parameter.rule_index() == layout.rule_index(index)
  }
}

// Whether these are the plan's holes, for a parameter whose first one is at this offset.
spec fn has_holes(plan: Plan, first: Int, holes: [Hole]) -> Bool {
  plan.sites.size == holes.size and every at, site in plan.sites {
    site.patch == holes[at].patch and spare_size + site.at == first + holes[at].place.at
  }
}

// Whether these holes are clear of each other.
spec fn has_separate_holes(plan: Plan) -> Bool {
  every a in plan.sites {
    every b in plan.sites { a == b or a.is_clear_of(b) }
  }
}

// Writing to one parameter's holes, and nowhere else, keeps every other's as they were.
proof fn writing_in_the_holes(before: Block, bytes: [u8], index: Size) {
  require index < before.layout.size()

  spec plans = before.layout.plans()

  require wrote_only_holes(before.bytes, bytes, plans[index])
  require every site in plans[index].sites {
    site.patch is not :text(_) or site.is_in(bytes[spare_size..])
  }

  claim are_laid_out(plans, bytes[spare_size..], before.layout.edges)
  claim bytes[..spare_size] == before.bytes[..spare_size]
  claim every other, parameter in before.parameters {
    if other != index {
      plans[other].text_in(bytes[spare_size..]) == before.text_of(other)
        and (not parameter.is_bound()
          or plans[other].is_filled(bytes[spare_size..], parameter.number))
    }
  } by {
    plan_of_parameter(before.layout, other)
    keeping_the_holes(
      plans[other],
      before.bytes[spare_size..],
      bytes[spare_size..],
      parameter.number,
    )
  }

  patching(plans, before.bytes[spare_size..], bytes[spare_size..], before.layout.edges, index)
}

// A parameter whose holes all hold a value is filled with it.
proof fn filling_the_holes(before: Block, bytes: [u8], index: Size, number: Int, text: [u8]) {
  require index < before.layout.size(), bytes.size == before.bytes.size

  spec plan = before.layout.plans()[index]

  require plan.allows(plan.kind, number), plan.kind is :text or text.is_empty()
  require every site in plan.sites { site.holds(bytes[spare_size..], number, text) }

  claim plan.is_filled(bytes[spare_size..], number) and plan.text_in(bytes[spare_size..]) == text
}

// The holes of a parameter that has a value all hold it.
proof fn holes_of_a_value(block: Block, index: Size) {
  require index < block.parameters.size, block.parameters[index].is_bound()

  spec plan = block.layout.plans()[index]
  spec number = block.parameters[index].number
  claim plan.allows(plan.kind, number)
  claim every site in plan.sites {
    site.holds(block.bytes[spare_size..], number, block.text_of(index))
  }
}

proof fn plan_with_a_shortcut(layout: Layout, index: Size, shortcut: Shortcut, number: Int) {
  require index < layout.size(), any_int.covers(number)
  require layout.rule_of(index).is_served_by(shortcut), shortcut.has(number)

  spec plan = layout.plans()[index]
  claim plan.allows(:number, number) and plan.sites.size == 1
  claim plan.sites[0].patch is :linear(_) | :computed(_)
  claim plan.sites[0].patch.word(number) == shortcut.word_for(number)

  prove layout.rule_of(index).is_served_at(shortcut, number)
}

// A batch is bound from its end. Its first value either loses to a later one, or goes to a
// parameter that's still as it was.
proof fn binding_an_earlier_one(
  first: Block,
  before: Block,
  after: Block,
  values: [(Str, Value)],
  index: Int,
) {
  require values.size > 0, is_batch(first, before, values[1..])
  require 0 <= index < first.layout.size(), first.layout.plans()[index].name == values[0].0

  spec value = values[0].1
  spec loses = last_value(values[1..], values[0].0) is not none
  spec is_new = not loses and not before.has_setting(index, value.as_number(), value.as_text())
  spec count = if is_new { first.layout.plans()[index].sites.size } else { 0 }

  require if loses {
    identical(after, before)
  } else {
    is_binding(before, after, index, value, count)
  }

  claim is_batch(first, after, values)
  claim changed_holes(first, after) == changed_holes(first, before) + count

  names_of_plans(first.layout)
  prove every plan in first.layout.plans() { falls_back_on_the_first(values, plan.name) } by {
    last_value_from_the_front(values, plan.name)
  }

  sum_differs_at(
    range_list(0, first.layout.size()),
    index,
    other => changed_holes_of(first, before, other),
    other => changed_holes_of(first, after, other),
  )
}

spec fn falls_back_on_the_first(values: [(Str, Value)], name: [u8]) -> Bool {
  require values.size > 0

  later = last_value(values[1..], name)
  if later is none and values[0].0 == name {
    last_value(values, name) == values[0].1
  } else {
    last_value(values, name) == later
  }
}

proof fn last_value_from_the_front(values: [(Str, Value)], name: [u8]) {
  require values.size > 0
  claim falls_back_on_the_first(values, name)

  if values.size > 1 { last_value_from_the_front(values[..values.size - 1], name) }
}
