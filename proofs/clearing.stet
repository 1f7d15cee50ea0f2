// Why a clearing leaves no trace once its parameter is bound again.

part of block

// A hole that holds a value has just one set of bytes.
proof fn holding_the_same(site: Site, first: [u8], second: [u8], number: Int, text: [u8]) {
  require site.is_in(first), site.holds(first, number, text)
  require site.is_in(second), site.holds(second, number, text)
  claim every at in site.at..site.end() { first[at] == second[at] }
}

// Binding a value gives the same parameters and bytes, whether or not it was cleared first.
internal proof fn binding_forgets_a_clearing(
  block: Block,
  direct: Block,
  cleared: Block,
  reused: Block,
  name: Str,
  value: Value,
) {
  require any plan in block.layout.plans() { plan.name == name }
  require every index, plan in block.layout.plans() {
    if plan.name == name {
      has_bound(block, direct, index, value)
        and kept_others(block, cleared, index)
        and has_bound(cleared, reused, index, value)
    }
  }

  claim reused.parameters == direct.parameters and reused.bytes == direct.bytes
  claim every index in 0..block.parameters.size {
    reused.is_missing(index) == direct.is_missing(index)
  }

  if block.layout.plans().find_where(plan => plan.name == name) is some(index) {
    holes_of_a_value(direct, index)
    holes_of_a_value(reused, index)
    prove every site in block.layout.plans()[index].sites {
      every at in site.at..site.end() {
        reused.bytes[spare_size + at] == direct.bytes[spare_size + at]
      }
    } by {
      holding_the_same(
        site,
        reused.bytes[spare_size..],
        direct.bytes[spare_size..],
        value.as_number(),
        value.as_text(),
      )
    }
  }
}

spec fn has_bound(before: Block, after: Block, index: Int, value: Value) -> Bool {
  kept_others(before, after, index) and after.has_setting(index, value.as_number(), value.as_text())
}
