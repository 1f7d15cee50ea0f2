// Writes saved blocks as another tool would, for the tests and the scripts. It follows FORMAT.md
// and the table in wire.stet, and mustn't import the package, or one slip could change both. It
// checks nothing, so that a test can write a faulty block.

import crc
import leb128

pub fn bytes_of(words: [Int]) -> List<u8> {
  var bytes = List<u8>()
  bytes.put_le32s(words, word => u32.wrap(word))
  bytes
}

// Puts the envelope around any contents, with a correct size and checksum.
pub fn sealed(contents: [u8], version: u32 = 1) -> List<u8> {
  var bytes = concat(["PATCHBLK", version.le_bytes(), u64(contents.size).le_bytes(), contents])
  bytes.put_le32(crc.crc32(0, bytes))
  bytes
}

pub fn saved_block(records: [u8], parameters: [List<u8>]) -> List<u8> {
  sealed(sized(records) + listed(parameters))
}

// Parameters.

pub fn number_parameter(
  name: Str,
  low: Int,
  high: Int,
  holes: [List<u8>],
  value: Int? = 0,
) -> List<u8> {
  setting = if value is some(number) { boolean(true) + signed(number) } else { boolean(false) }
  concat([sized(name), unsigned(0), signed(low), signed(high), listed(holes), setting])
}

pub fn flag_parameter(name: Str, holes: [List<u8>], value: Bool) -> List<u8> {
  concat([sized(name), unsigned(3), listed(holes), boolean(true), boolean(value)])
}

// Holes, each at an offset in the records.

// A number's field in form 0.
pub fn linear_hole(at: Int, factor: Int = 1, addend: Int = 0) -> List<u8> {
  concat([unsigned(at), unsigned(0), signed(factor), signed(addend)])
}

// A number's field in form 1.
pub fn computed_hole(at: Int, steps: [List<u8>]) -> List<u8> {
  concat([unsigned(at), unsigned(1), listed(steps)])
}

// A section in form 2, which is on while the steps' answer is from low to high.
pub fn number_marker(at: Int, steps: [List<u8>], low: Int, high: Int) -> List<u8> {
  concat([unsigned(at), unsigned(2), listed(steps), signed(low), signed(high), boolean(false)])
}

pub fn flag_marker(at: Int, is_negated: Bool = false) -> List<u8> {
  unsigned(at) + boolean(is_negated)
}

// Steps.

pub fn times(factor: Int) -> List<u8> { unsigned(1) + signed(factor) }

pub fn over(divisor: Int) -> List<u8> { unsigned(2) + signed(divisor) }

// The items that FORMAT.md makes the contents from.

fn unsigned(number: Int) -> List<u8> {
  var bytes = List<u8>()
  leb128.put(edit bytes, u64(number))
  bytes
}

fn signed(number: Int) -> List<u8> {
  var bytes = List<u8>()
  leb128.put_zigzag(edit bytes, number)
  bytes
}

fn boolean(is_true: Bool) -> List<u8> { unsigned(Int(is_true)) }

fn sized(bytes: [u8]) -> List<u8> { unsigned(bytes.size) + bytes }

fn listed(entries: [List<u8>]) -> List<u8> { unsigned(entries.size) + entries.join([]) }
