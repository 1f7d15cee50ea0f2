// What goes around a saved block, to say what it is and to show damage. FORMAT.md describes it.

must not panic

import crc

// Its first word is no opcode, so the command reader stops there.
const signature = "PATCHBLK"
const version: u32 = 1

const version_at = 8
const size_at = 12
const contents_at = 20
const checksum_size = 4

// Why bytes weren't loaded.
pub type Unloadable = not_a_saved_block | unknown_version(u32) | damaged

Unloadable is Shown {
  fn text(self) -> Text {
    match self {
      :not_a_saved_block => "the bytes aren't a saved block"
      :unknown_version(found) => "the saved block has version {found}, which isn't known"
      :damaged => "the saved block is damaged"
    }
  }
}

internal fn seal(contents: [u8]) -> List<u8> {
  var bytes = copy signature.bytes
  bytes.put_le32(version)
  bytes.put_le64(u64(contents.size))
  bytes.extend(contents)
  bytes.put_le32(crc.crc32(0, bytes))
  bytes
}

// Returns the contents that were sealed.
internal fn unseal(bytes: [u8]) -> [u8] fails Unloadable {
  if not bytes.starts_with(signature) { fail :not_a_saved_block }

  // Another version might keep its size and its checksum in another way.
  found = bytes.le32(version_at) else fail :damaged
  if found != version { fail :unknown_version(found) }

  end = bytes.size - checksum_size
  contents = bytes.slice(contents_at, end) else fail :damaged
  if bytes.le64(size_at) != u64(contents.size) { fail :damaged }
  if bytes.le32(end) != crc.crc32(0, bytes[..end]) { fail :damaged }
  contents
}
