// Finds a parameter's position from its name. Unlike a Map, this doesn't hold the names, which lets
// the copies of a nested block share theirs.

part proofs/name_index

// A bucket has eight lanes, which fill from the lowest. A lane's byte of `tags` is 0 while it's
// empty, and then has its top bit set, and seven bits of the name's hash.
data Bucket { tags: u64 = 0, positions: [u32; 8] = [0; 8] }

const low_bits: u64 = 0x0101_0101_0101_0101
const top_bits: u64 = 0x8080_8080_8080_8080

// A name that finds its bucket full goes in the next that has room.
internal type NameIndex { buckets: List<Bucket> }
  claim every bucket in @buckets { are_tags(bucket.tags) }

// It never grows. With five names to a bucket, few are full, and some never can be.
internal fn NameIndex.new(max_names: Size) -> NameIndex {
  NameIndex { buckets: List.filled(max_names / 5 + 1, Bucket {}) }
}

// Returns the position that was added with this hash and passes the test.
internal inline fn NameIndex.find(self, hash: u64, is_match: fn(u32) -> Bool) -> u32? {
  claim if result is some(position) { is_match(position) }
  claim if result is none {
    every position: u32 {
      if @holds(hash, position) { not is_match(position) }
    }
  }

  var at = @first_bucket(hash)
  loop {
    invariant every passed in 0..@buckets.size {
      if is_on_the_way(@first_bucket(hash), passed, at) {
        every lane in 0..8 {
          if has_tag(@buckets[passed].tags, lane, hash) {
            not is_match(@buckets[passed].positions[lane])
          }
        }
      }
    }

    bucket = @buckets[at]

    // This sets the top bit of each lane that has the tag, and now and then of another full lane.
    differences = bucket.tags ^ (tag_of(hash) * low_bits)
    var lanes = (differences -% low_bits) & ~differences & top_bits
    prove every lane in 0..8 {
      if has_tag(bucket.tags, lane, hash) { is_marked(lanes, lane) }
    } by {
      tag_is_marked(bucket.tags, hash, lane)
    }

    while lanes != 0 {
      invariant lanes & ~top_bits == 0
      invariant every lane in 0..8 {
        if has_tag(bucket.tags, lane, hash) {
          is_marked(lanes, lane) or not is_match(bucket.positions[lane])
        }
      }

      prove every lane in 0..8 {
        if is_marked(lanes, lane) and lane != lanes.trailing_zeros() / 8 {
          is_marked(lanes & (lanes - 1), lane)
        }
      } by {
        only_lowest_is_cleared(lanes, lane)
      }

      position = bucket.positions[lanes.trailing_zeros() / 8]
      if is_match(position) { return position }
      lanes &= lanes - 1
    }

    if bucket.has_room() { return none }
    at = @next_bucket(at)
  }
}

internal inline fn NameIndex.prefetch(self, hash: u64) { @buckets.prefetch(@first_bucket(hash)) }

internal inline fn NameIndex.add(edit self, hash: u64, position: u32) {
  claim @holds(hash, position)
  claim every other: u64 {
    every found: u32 {
      if (old self).holds(other, found) { @holds(other, found) }
    }
  }

  var at = @first_bucket(hash)
  while not @buckets[at].has_room() {
    invariant @is_reached(hash, at)

    at = @next_bucket(at)
  }

  edit bucket = @buckets[at]
  lane = (~bucket.tags & top_bits).trailing_zeros() / 8
  proof filling_a_lane(bucket.tags, hash)
  bucket.tags |= tag_of(hash) << (8 * lane)
  bucket.positions[lane] = position
}

inline fn NameIndex.first_bucket(self, hash: u64) -> Int { Int(hash.mul_high(u64(@buckets.size))) }

inline fn NameIndex.next_bucket(self, at: Int) -> Int {
  if at + 1 < @buckets.size { at + 1 } else { 0 }
}

inline fn Bucket.has_room(self) -> Bool { @tags >> 63 == 0 }
inline fn tag_of(hash: u64) -> u64 { (hash & 0x7f) | 0x80 }

// Each of these has a byte that UTF-8 never does, so no part of a name can cancel one out.
const keys: [u64; 4] = [
  0xa076_1df8_78bd_642f, 0xe703_7ed1_a0fb_28db, 0x8ebc_6af9_9c88_c6e3, 0x5899_65fd_7537_4cc3,
]

internal inline fn hash_of(name: [u8]) -> u64 {
  mixed = if name.size < 8 {
    mix(name.load_le64_padded() ^ keys[0], keys[1])
  } else if name.size <= 32 {
    hash_of_piece(name)
  } else {
    hash_of_long(name)
  }

  mixed +% u64(name.size) *% keys[2]
}

// The four words overlap as much as they need to, so there's no branch on the size.
inline fn hash_of_piece(piece: [u8]) -> u64 {
  require 8 <= piece.size <= 32

  last = piece.size - 8
  mix(piece.load_le64(0) ^ keys[0], piece.load_le64(min(8, last)) ^ keys[1])
    ^ mix(piece.load_le64(min(16, last)) ^ keys[2], piece.load_le64(last) ^ keys[3])
}

fn hash_of_long(name: [u8]) -> u64 {
  require name.size > 32

  var hash = hash_of_piece(name[name.size - 32..])
  for at in 0..name.size - 32 by 32 { hash = chained(hash, hash_of_piece(name[at..at + 32])) }
  hash
}

// Returns the hash of a sequence, from that of its earlier items and that of its last. A hash
// that only multiplied and added would be the same for some orders of the items, with any keys.
internal inline fn chained(earlier: u64, last: u64) -> u64 {
  mix(earlier ^ keys[2], last ^ keys[3])
}

inline fn mix(a: u64, b: u64) -> u64 { (a *% b) ^ a.mul_high(b) }

// Whether this position was added with this hash, in a place that a search would get to.
internal spec fn NameIndex.holds(self, hash: u64, position: u32) -> Bool {
  opaque
  any at, bucket in @buckets {
    @is_reached(hash, at) and any lane in 0..8 {
      has_tag(bucket.tags, lane, hash) and bucket.positions[lane] == position
    }
  }
}
