import random
import ./samples { mold_of, remote_json }
import ./trial { Bench }

test "no design is proposed twice, and each keeps to its channels' cutters" {
  mold = mold_of(remote_json)
  bench = Bench(mold)
  var breeder = Breeder(mold, 2000), seen = Set<Design>()
  for _ in 0..8 {
    (used, round) = bench.run(mold, breeder, generation_size, _ => F64.infinity())
    breeder = used
    for design in round.outcomes.map(outcome => outcome.design) {
      expect seen.add(design)
      for at, channel in mold.channels { expect channel.narrowest <= design[at] <= channel.widest }
    }

    breeder.learn(mold, round.outcomes)
  }

  expect seen.size == 8 * generation_size
}

test "the first design is the widest, which is the likeliest to be within the pressure limit" {
  mold = mold_of(remote_json)
  var breeder = Breeder(mold, 1)
  expect breeder.next_design(mold) == mold.channels.map(channel => channel.widest)
}

test "a design is never ruled out if it could become a parent" (seed: u32) {
  mold = mold_of(remote_json)
  var rng = random.new(seed)
  full_at_s = List.filled_by(4, _ => 1.0 + rng.float().powi(8))
  spread_s = (full_at_s.max() else 0.0) - (full_at_s.min() else 0.0)
  (peak_mpa, waste_cm3) = (120.0 * rng.float(), 1e-4 * 1e8.pow(rng.float()))
  outcome = Outcome { design: [], full_at_s, spread_s, peak_mpa, waste_cm3 }
  barely_more = cost(mold, outcome).nextafter(F64.infinity())
  expect max_spread_s(mold, barely_more, waste_cm3) is some(limit_s) and spread_s <= limit_s
}
