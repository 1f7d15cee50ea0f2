test "each name is found, even when many share a bucket or a tag" (hashes: List<u64>) {
  // The second mask leaves two tags, and the third sends every name to the last bucket.
  (kept, added): (u64, u64) = each((u64.max_value(), 0), (1, 0), (0xff, 0xffff_ffff << 32))
  squeezed = hashes.map(hash => (hash & kept) | added)
  var index = NameIndex(squeezed.size)
  for position, hash in squeezed {
    expect index.find(hash, found => Int(found) == position) is none
    index.add(hash, u32(position))
  }

  for position, hash in squeezed {
    expect index.find(hash, found => Int(found) == position) == u32(position)
    expect index.find(hash, _ => false) is none
  }
}

test "every byte of a name, and its size, changes its hash" {
  var hashes = Set<u64>(), count = 0
  for size in 0..100 {
    for changed in -1..size {
      hashes.add(hash_of(List.filled_by(size, at => u8(Int(at == changed)))))
      count += 1
    }
  }

  expect hashes.size == count
}

test "names that differ only in their numbers are spread over the buckets" {
  var index = NameIndex(5000)
  prefix = each("", "page.seat", "the.general.election.of.this.year.page.")
  for n in 0..5000 { index.add(hash_of("{prefix}{n / 50}.{n % 50}"), u32(n)) }
  expect index.buckets.count(bucket => not bucket.has_room()) < index.buckets.size / 4
}
