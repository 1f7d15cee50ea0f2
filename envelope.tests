import ./wire { Reader }

test "what's sealed is unsealed" (contents: List<u8>) { expect unseal(seal(contents)) == contents }

test "bytes that are cut off are noticed" (contents: List<u8>) {
  sealed = seal(contents)
  for size in 0..8 { expect unseal(sealed[..size]) fails :not_a_saved_block }
  for size in 8..sealed.size { expect unseal(sealed[..size]) fails :damaged }
}

test "added bytes are noticed, even if they end with the right checksum" (added: List<u8>) {
  var bytes = seal("contents") + added
  bytes.put_le32(crc.crc32(0, bytes))
  expect unseal(bytes) fails :damaged
}

test "a changed byte is noticed" {
  var bytes = seal("contents")
  at = each(0..32)
  bytes[at] ^= u8(each(1, 0x80, 0xff))
  match at {
    0..=7 => expect unseal(bytes) fails :not_a_saved_block
    8..=11 => expect unseal(bytes) fails :unknown_version(_)
    else => expect unseal(bytes) fails :damaged
  }
}

test "the command reader stops at the signature" (contents: List<u8>) {
  sealed = seal(contents)
  var reader = Reader(sealed)
  expect reader.next() fails :truncated(0)
}
