import random
import ../samples { mold_of, remote_json }

test "a design is never ruled out if it could become a parent" (seed: u32) {
  mold = mold_of(remote_json)
  var rng = random.new(seed)
  full_at_s = List.filled_by(4, _ => 1.0 + rng.float().powi(8))
  spread = (full_at_s.max() else 0.0) - (full_at_s.min() else 0.0)
  (peak_mpa, waste_cm3) = (120.0 * rng.float(), 1e-4 * 1e8.pow(rng.float()))
  outcome = Outcome { design: [], reading: :whole(full_at_s), spread, peak_mpa, waste_cm3 }
  barely_more = cost(mold, outcome).nextafter(F64.infinity())
  expect max(spread, mold.together) <= max_spread_to_breed(mold, barely_more, waste_cm3)
}

test "while there's room for a parent, no spread is too wide to breed from" {
  cost_to_beat = Ranking(1000).cost_to_beat()
  expect max_spread_to_breed(mold_of(remote_json), cost_to_beat, each(1e-4, 1e4)) == F64.infinity()
}
