// Why a search of the index misses nothing that was added.

part of name_index

// Whether a search that starts at `first` passes this bucket before it gets to `last`.
spec fn is_on_the_way(first: Int, bucket: Int, last: Int) -> Bool {
  if first <= last { first <= bucket < last } else { first <= bucket or bucket < last }
}

spec fn NameIndex.is_reached(self, hash: u64, last: Int) -> Bool {
  every at, bucket in @buckets {
    if is_on_the_way(@first_bucket(hash), at, last) { not bucket.has_room() }
  }
}

spec fn lane_of(word: u64, lane: Int) -> u64 {
  if 0 <= lane < 8 { (word >> (8 * lane)) & 0xff } else { 0 }
}

spec fn has_tag(tags: u64, lane: Int, hash: u64) -> Bool { lane_of(tags, lane) == tag_of(hash) }
spec fn is_marked(lanes: u64, lane: Int) -> Bool { lane_of(lanes, lane) >= 0x80 }

// Whether each lane is empty, or has its top bit set.
spec fn are_tags(tags: u64) -> Bool {
  every lane in 0..8 { lane_of(tags, lane) == 0 or is_marked(tags, lane) }
}

proof fn tag_is_marked(tags: u64, hash: u64, lane: Int) {
  require 0 <= lane < 8

  spec differences = tags ^ (tag_of(hash) *% low_bits)
  claim if has_tag(tags, lane, hash) {
    is_marked((differences -% low_bits) & ~differences & top_bits, lane)
  } by bits
}

proof fn only_lowest_is_cleared(lanes: u64, lane: Int) {
  require 0 <= lane < 8, lanes != 0, lanes & ~top_bits == 0
  claim if is_marked(lanes, lane) and lane != lanes.trailing_zeros() / 8 {
    is_marked(lanes & (lanes -% 1), lane)
  } by bits
}

proof fn filling_a_lane(tags: u64, hash: u64) {
  require are_tags(tags), tags >> 63 == 0

  spec lane = (~tags & top_bits).trailing_zeros() / 8
  spec filled = tags | (tag_of(hash) <<% (8 * lane))
  claim lane < 8 and lane_of(tags, lane) == 0 and has_tag(filled, lane, hash) by bits
  claim every other in 0..8 {
    other == lane or lane_of(filled, other) == lane_of(tags, other)
  } by bits
}
