// What a block keeps for each parameter: whether it has a value, and what binding needs to reach
// its holes.

import ./layout { Layout, Rule }
import ./shortcut { Shortcut }

internal type Parameter {
  internal number: Int = 0,   // Its value as a number, which for a text is the length.
  internal readonly at: u32,  // Where its first hole is in the block's bytes.

  // Its rule's index in the layout, with the bits flipped while there's no value. That keeps a
  // parameter to 16 bytes, and saves `shortcut_if_bound` a test.
  packed_rule: i32,
}

internal inline fn Parameter.unfilled(at: u32, rule_index: u32) -> Parameter {
  Parameter { at, packed_rule: ~i32(rule_index) }
}

internal inline fn Parameter.is_bound(self) -> Bool { @packed_rule >= 0 }

internal inline fn Parameter.rule_index(self) -> Size { max(@packed_rule, ~@packed_rule) }

// This is quicker than asking the layout for it.
internal inline fn Parameter.rule_in(self, layout: Layout) -> read Rule {
  from layout

  layout.rules[@rule_index()]
}

// Picks its shortcut from those of all the rules.
internal inline fn Parameter.shortcut_if_bound(self, shortcuts: [Shortcut]) -> read Shortcut? {
  from shortcuts

  // A flipped index is negative, so the test of its bounds finds nothing for an unfilled parameter.
  shortcuts.get(@packed_rule)
}

internal inline fn Parameter.mark_bound(edit self) {
  proved require not @is_bound()

  @packed_rule = ~@packed_rule
}

internal inline fn Parameter.clear(edit self) {
  proved require @is_bound()

  @number = 0
  @packed_rule = ~@packed_rule
}

// The tracker's claims are written in terms of this definition.

internal spec fn Parameter.cleared(self) -> Parameter {
  Parameter.unfilled(@at, u32(@rule_index()))
}
