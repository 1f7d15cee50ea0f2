// Makes a block from a recording, or from the pieces of a saved one.

part of block

internal fn Block.new(take recording: Recorder) -> Block fails Mistake {
  // The block has the recording's holes, and apart from those, its bytes.
  claim if succeeds {
    result.layout.plans() == gathered(recording.plans()) and result.has_records(recording.bytes)
  }

  (records, layout, presets) = recording.finish()
  Block.assemble(records, layout, presets)
}

// Makes a block whose only values are the presets.
internal fn Block.assemble(take records: List<u8>, take layout: Layout, presets: [Preset]) -> Block
    fails Mistake {
  proved require are_laid_out(layout.plans(), records, layout.edges)
  claim if succeeds {
    result.layout.plans() == layout.plans() and result.has_records(records)
  }

  tracker = Tracker(layout)
  parameters = List.filled_by(layout.size(), index => {
    Parameter.unfilled(spare_size + layout.place_of(index).at, layout.rule_index(index))
  })

  proof tracking_starts(tracker, layout, parameters)
  var bytes = records
  bytes.reserve_exact(spare_size)
  bytes.replace_range(0, 0, [0; spare_size])
  var block = Block {
    bytes,
    parameters,
    shortcuts: layout.rules.map(rule => rule.shortcut()),
    names_hash: layout.names_hash,
    tracker,
    layout: Frozen.of(layout),
  }

  for preset in presets { block.carry_over(preset) }
  block
}

// The claims above are written in terms of this definition.

spec fn Block.has_records(self, recorded: [u8]) -> Bool {
  @bytes.size == spare_size + recorded.size and every at, byte in recorded {
    @bytes[spare_size + at] == byte
      or any plan in @layout.plans() { is_in_a_hole(spare_size + at, plan) }
  }
}
