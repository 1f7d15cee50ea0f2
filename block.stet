// A finished recording.

import ./recorder { Recorder }

pub type Block { bytes: List<u8> }

internal fn Block.new(take recording: Recorder) -> Block { Block { bytes: take recording.bytes } }

// Returns the bytes for a renderer, without copying them.
pub fn Block.submit(self) -> [u8] { @bytes }
