// A set of 64-bit hashes, in ten bytes each. A Set<u64> takes three times that.

// Room for more than this is only made when it's needed, since a huge search may be cut short.
const max_first_room = 1 << 20
const growth = 4

// A bucket is one cache line, which is searched all at once. 0 marks an empty slot.
const bucket_size = 8
type Bucket = [u64; bucket_size]

pub type Fingerprints {
  buckets: List<Bucket>,  // A hash is in the first one that had room, from its own onward.
  room: Int,
  count: Int = 0,
  has_zero: Bool = false,
}

// It holds any number, but wastes no room if `expected` is right.
pub fn Fingerprints.new(expected: Int) -> Fingerprints {
  require expected >= 1

  var room = expected
  while room > max_first_room { room = room.ceil_div(growth) }
  Fingerprints { buckets: buckets_for(room), room }
}

// A fifth of the slots are spare, so a search soon ends.
fn buckets_for(room: Int) -> List<Bucket> {
  List.filled((room + room / 4) / bucket_size + 1, [0; bucket_size])
}

// Returns false if it had the hash already.
pub fn Fingerprints.add(edit self, hash: u64) -> Bool {
  if hash == 0 { return not replace(edit @has_zero, true) }
  if not insert(edit @buckets, hash) { return false }

  @count += 1
  if @count > @room { @grow() }
  true
}

simd fn insert(edit buckets: [Bucket], hash: u64) -> Bool {
  var at = Int((hash *% 0x9e37_79b9_7f4a_7c15).mul_high(u64(buckets.size)))
  loop {
    if slots_with(buckets[at], hash) != 0 { return false }
    free = slots_with(buckets[at], 0)
    if free != 0 {
      buckets[at][free.trailing_zeros()] = hash
      return true
    }

    at = if at + 1 < buckets.size { at + 1 } else { 0 }
  }
}

inline fn slots_with(bucket: Bucket, hash: u64) -> u32 {
  var found: u32 = 0
  for k in 0..bucket_size {
    found |= if bucket[k] == hash { u32(1) << k } else { 0 }
  }

  found
}

fn Fingerprints.grow(edit self) {
  @room *= growth
  for bucket in replace(edit @buckets, buckets_for(@room)) {
    for hash in bucket {
      if hash != 0 { _ = insert(edit @buckets, hash) }
    }
  }
}
