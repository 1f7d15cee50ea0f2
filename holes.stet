// The places in a block that parameters fill, and how each is written.

import ./formula { Linear, Range, Step }

pub type Kind = number | color

internal data Hole { at: u32, patch: Patch }

internal type Patch =
  | linear(Linear)  // Most holes are this kind, which takes one multiplication to fill.
  | computed(Frozen<List<Step>>)

internal fn Patch.of(steps: [Step]) -> Patch {
  if Linear.of(steps) is some(linear) {
    :linear(linear)
  } else {
    :computed(Frozen.of(steps.list()))
  }
}

// A hole as it's recorded, with the parameter that it needs and the values that would fit it.
internal data Mention { name: Text, kind: Kind, accepts: Range, hole: Hole }
