// A set of 64-bit hashes, in ten bytes each. A Set<u64> takes three times that.

// Room for more than this is only made when it's needed, so a search that's cut short with Ctrl-C
// hasn't taken the memory for all of it.
const max_first_room = 1 << 20

pub type Fingerprints {
  slots: List<u64>,  // 0 is empty. A hash is in the first free slot from its own place on.
  count: Size = 0,
  expected: Int,
  has_zero: Bool = false,
}

// It holds any number, but wastes no room if `expected` is right.
pub fn Fingerprints.new(expected: Int) -> Fingerprints {
  require expected >= 1

  Fingerprints { slots: slots_for(min(expected, max_first_room)), expected }
}

fn slots_for(count: Size) -> List<u64> { List.filled(count + count / 4 + 1, u64(0)) }

// Returns false if it had the hash already.
pub fn Fingerprints.add(edit self, hash: u64) -> Bool {
  if hash == 0 { return not replace(edit @has_zero, true) }

  at = find(@slots, hash)
  if @slots[at] == hash { return false }
  @slots[at] = hash
  @count += 1
  if @count + @count / 4 >= @slots.size { @grow() }
  true
}

// Returns the slot that has the hash, or else the one that it belongs in.
fn find(slots: [u64], hash: u64) -> Size {
  var at = Int((hash *% 0x9e37_79b9_7f4a_7c15).mul_high(u64(slots.size)))
  while slots[at] != hash and slots[at] != 0 {
    at = if at + 1 < slots.size { at + 1 } else { 0 }
  }

  at
}

fn Fingerprints.grow(edit self) {
  room = if @count < @expected { min(2 * @count, @expected) } else { 2 * @count }
  for hash in replace(edit @slots, slots_for(room)) {
    if hash == 0 { continue }
    at = find(@slots, hash)
    @slots[at] = hash
  }
}
