// The values that a new block starts with, because a nested block or a saved one had them.

part of block

// Returns the values that come along when the block is nested.
internal fn Block.presets(self) -> List<Preset> {
  claim @lists_values(result, @parameters.size)

  var presets = List<Preset>()
  for index, parameter in @parameters {
    invariant @lists_values(presets, index)

    if not parameter.is_bound() { continue }
    text = if @rule_of(index).kind is :text { text_at(@bytes, parameter.at) } else { [] }
    presets.push(Preset { index: u32(index), number: parameter.number, text })
  }

  presets
}

fn Block.carry_over(edit self, preset: Preset) fails Mistake {
  claim if succeeds {
    kept_others(old self, self, preset.index) and @has_preset(preset)
  }

  // One nested block's value never replaces another's.
  claim if succeeds and (old self).parameters[preset.index].is_bound() { identical(self, old self) }

  Preset { index, number, text } = preset
  kind = @rule_of(index).kind
  was_bound = @parameters[index].is_bound()
  rewritten = if kind is :text {
    @patch_text(index, text)
  } else {
    @patch_words(index, kind, number)
  }

  if rewritten is none or (was_bound and rewritten != 0) {
    fail :clashing_value(@layout.name_of(index))
  }
}

// The claims above are written in terms of these definitions.

// A text is known by its bytes, and any other value by its number.
spec fn Block.has_preset(self, preset: Preset) -> Bool {
  if preset.index >= @layout.size() { return false }
  if @layout.plans()[preset.index].kind is :text {
    @has_setting(preset.index, preset.text.size, preset.text)
  } else {
    @has_setting(preset.index, preset.number, [])
  }
}

// Whether each of these is a value that the block has, and none of the first few is left out.
spec fn Block.lists_values(self, presets: [Preset], count: Int) -> Bool {
  require 0 <= count <= @parameters.size

  (every preset in presets { @has_preset(preset) })
    and every index, parameter in @parameters[..count] {
      not parameter.is_bound() or any preset in presets { preset.index == index }
    }
}
