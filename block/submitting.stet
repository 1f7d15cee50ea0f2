// Lends a block's bytes to a renderer, unless an unfilled hole would be drawn.

part of block

// The parameters that need values before a block can be submitted.
pub data Unfilled { names: List<Text> }

Unfilled is Shown {
  fn text(self) -> Text { "no value has been bound for {@names.join(", ")}" }
}

// Returns the bytes for a renderer, without copying them. There's no other way to get at them.
pub fn Block.submit(self) -> [u8] fails Unfilled {
  claim fails == any index in 0..@parameters.size { @is_missing(index) }
  claim if succeeds { result == @bytes[spare_size..] }
  claim if fails Unfilled(unfilled) { @lists_missing(unfilled.names, @parameters.size) }

  proof blocked_by_missing_parameters(self)
  if @tracker.sections.is_blocked() { fail Unfilled { names: @unfilled() } }
  @records()
}

// Returns the names of the parameters that keep the block from being submitted.
pub fn Block.unfilled(self) -> List<Text> {
  claim @lists_missing(result, @parameters.size)

  active = @tracker.sections.active_regions()
  var names = List<Text>()
  for index, parameter in @parameters {
    invariant @lists_missing(names, index)

    if parameter.is_bound() { continue }
    proof drawn_sites(self, index)
    if has_active_hole(@layout, index, active) { names.push(@layout.name_of(index)) }
  }

  names
}

fn has_active_hole(layout: Layout, index: Size, active: [Bool]) -> Bool {
  proved require index < layout.size()

  spec sites = layout.plans()[index].sites

  proved require every site in sites { 0 <= site.region < active.size }
  claim result == any site in sites { active[site.region] }

  proof plan_of_parameter(layout, index)
  for done, hole in layout.holes_of(index) {
    invariant every site in sites[..done] { not active[site.region] }

    if active[hole.region()] { return true }
  }

  false
}

// The claims above are written in terms of these definitions.

// Whether this parameter has no value, and has a hole that would be drawn.
spec fn Block.is_missing(self, index: Int) -> Bool {
  0 <= index < @parameters.size
    and not @parameters[index].is_bound()
    and any site in @layout.plans()[index].sites { @is_drawn(site.region) }
}

spec fn Block.is_drawn(self, region: Int) -> Bool {
  every start in starts_around(@layout.edges, region) {
    is_switched_on(@layout, @parameters, start)
  }
}

// Whether these are the names of the missing parameters among the first few, in order.
spec fn Block.lists_missing(self, names: [Text], count: Int) -> Bool {
  require 0 <= count <= @layout.size()

  names.map(name => name.bytes) == range_list(0, count)
    .filter(index => @is_missing(index))
    .map(index => @layout.plans()[index].name)
}
