// What goes around a saved block, to say what it is and to show damage. FORMAT.md describes it.

must not panic

import crc

// Its first word is no opcode, so the command reader stops there.
const signature = "PATCHBLK"
const version: u32 = 1

const version_at = 8
const size_at = 12
const contents_at = 20
const checksum_size = 4

// Why bytes weren't loaded.
pub type Unloadable = not_a_saved_block | unknown_version(u32) | damaged

Unloadable is Shown {
  fn text(self) -> Text {
    match self {
      :not_a_saved_block => "the bytes aren't a saved block"
      :unknown_version(found) => "the saved block has version {found}, which isn't known"
      :damaged => "the saved block is damaged"
    }
  }
}

internal fn seal(contents: [u8]) -> List<u8> {
  claim is_sealed(result) and result[contents_at..result.size - checksum_size] == contents

  var bytes = copy signature.bytes
  bytes.put_le32(version)
  bytes.put_le64(u64(contents.size))
  bytes.extend(contents)
  bytes.put_le32(crc.crc32(0, bytes))
  bytes
}

// Returns the contents that were sealed.
internal fn unseal(bytes: [u8]) -> [u8] fails Unloadable {
  claim succeeds == is_sealed(bytes)
  claim if succeeds { result == bytes[contents_at..bytes.size - checksum_size] }

  if not bytes.starts_with(signature) { fail :not_a_saved_block }

  // Another version might keep its size and its checksum in another way.
  found = bytes.le32(version_at) else fail :damaged
  if found != version { fail :unknown_version(found) }

  end = bytes.size - checksum_size
  contents = bytes.slice(contents_at, end) else fail :damaged
  if bytes.le64(size_at) != u64(contents.size) { fail :damaged }
  if bytes.le32(end) != crc.crc32(0, bytes[..end]) { fail :damaged }
  contents
}

internal spec fn is_sealed(bytes: [u8]) -> Bool {
  end = bytes.size - checksum_size
  contents_at <= end
    and bytes[..version_at] == signature
    and bytes.le32(version_at) == version
    and bytes.le64(size_at) is some(size)
    and size == end - contents_at
    and bytes.le32(end) == crc.crc32_of(0, bytes[..end])
}

internal proof fn a_change_breaks_the_seal(sealed: [u8], changed: [u8], at: Size) {
  require is_sealed(sealed), at < sealed.size, changed.size == sealed.size
  require changed == sealed.with_item_at(at, changed[at]), changed[at] != sealed[at]
  claim not is_sealed(changed)

  end = sealed.size - checksum_size
  if at < end { crc.crc32_shows_change(0, sealed[..end], at, changed[at]) }
}
