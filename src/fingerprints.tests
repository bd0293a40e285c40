test "it remembers what a Set does, however many were expected" (hashes: List<u64>, expected: u8) {
  var small = Fingerprints(1 + Int(expected) % 8), plain = Set<u64>()
  for hash in hashes + [0, 1, 0] + hashes { expect small.add(hash) == plain.add(hash) }
}

test "it doesn't grow while it has no more than were expected" {
  var seen = Fingerprints(1000)
  for hash in 1..=1000 { expect seen.add(u64(hash)) }
  expect seen.buckets.size == 157
  for hash in 1..=3000 { expect seen.add(u64(hash)) == (hash > 1000) }
}
