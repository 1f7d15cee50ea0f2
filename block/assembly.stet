// Makes a block from a recording, or from the pieces of a saved one.

part of block

internal fn Block.new(take recording: Recorder) -> Block fails Mistake {
  // The block has the recording's holes, and apart from those, its bytes.
  claim if succeeds {
    result.layout.plans() == gathered(recording.plans()) and result.has_records(recording.bytes)
  }

  (records, layout, presets) = recording.finish()
  Block.assemble(records, layout, presets)
}

// Makes a block whose only values are the presets.
internal fn Block.assemble(take records: List<u8>, take layout: Layout, presets: [Preset]) -> Block
    fails Mistake {
  proved require are_laid_out(layout.plans(), records, layout.edges)
  claim if succeeds {
    result.layout.plans() == layout.plans() and result.has_records(records)
  }

  var sections = Sections(layout.edges)
  var markers = List<Marker?>.filled(layout.edges.size, none)
  spec blank = sections
  parameters = List.filled_by(layout.size(), index => {
    proof plan_of_parameter(layout, index)
    for done, hole in layout.holes_of(index) {
      invariant has_added(blank, sections, layout, index, layout.plans()[index].sites[..done])

      region = hole.region()
      sections.add_hole(region)
      if hole.patch() is :marker(_) {
        markers[region] = Marker { parameter: u32(index), hole: u32(done) }
      }
    }

    Parameter.unfilled(spare_size + layout.place_of(index).at, layout.rule_index(index))
  })

  proof tracking_starts(blank, sections, layout, parameters)
  var bytes = records
  bytes.reserve_exact(spare_size)
  bytes.replace_range(0, 0, [0; spare_size])
  var block = Block {
    bytes,
    parameters,
    shortcuts: layout.rules.map(rule => rule.shortcut()),
    names_hash: layout.names_hash,
    sections,
    markers,
    visits: Visits(layout.edges.size),
    layout: Frozen.of(layout),
  }

  for preset in presets { block.carry_over(preset) }
  block
}

// The claims above are written in terms of this definition.

spec fn Block.has_records(self, recorded: [u8]) -> Bool {
  @bytes.size == spare_size + recorded.size and every at, byte in recorded {
    @bytes[spare_size + at] == byte
      or any plan in @layout.plans() { is_in_a_hole(spare_size + at, plan) }
  }
}
