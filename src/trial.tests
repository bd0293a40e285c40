import random
import ./generated { Kind }
import ./listed
import ./plain
import ./samples { fork_json, mold_of, remote_json }

test "each design gets its own outcome, however many there are" {
  mold = mold_of(remote_json)
  bench = Bench(mold)
  var rng = random.new(1)
  designs = generated.any_designs(edit rng, mold, each(0, 1, 16, 17, 40))
  outcomes = listed.run(bench, mold, designs)
  expect outcomes.map(outcome => outcome.design) == designs
  for outcome in outcomes {
    expect listed.run(bench, mold, [outcome.design]) == [outcome]
  }
}

test "designs that are of no use are left out" {
  mold = mold_of(fork_json)
  designs: List<Design> = [[2, 2, 1], [2, 2, 0], [2, 0, 0]]
  expect listed.run(Bench(mold), mold, designs, 0.01).map(outcome => outcome.design) == [[2, 2, 0]]
  expect listed.run(Bench(mold), mold, designs, none).is_empty()
}

test "the fork's outcome is the plain version's" {
  mold = mold_of(fork_json)
  outcome = listed.run(Bench(mold), mold, [[2, 2, 1]])[0]
  shot = plain.fill(mold, [2, 2, 1])
  expect outcome.spread_s.is_near(shot.full_at_s[0] - shot.full_at_s[1], 1e-3)
  expect outcome.peak_mpa.is_near(shot.peak_mpa, 1e-9)
  expect outcome.waste_cm3 == passage.waste_cm3(mold, [2, 2, 1])
}

test "the plain version never meets more pressure than the peak" (seed: u32, kind: Kind) {
  var rng = random.new(seed)
  cavity_count = 1 + rng.below(6)
  mold = Mold(generated.any_file(edit rng, kind, cavity_count))
  designs = generated.any_designs(edit rng, mold, 1)
  peak_mpa = listed.run(Bench(mold), mold, designs)[0].peak_mpa

  // The plain version's pressures only agree to 1e-5 at each junction.
  expect plain.fill(mold, designs[0]).peak_mpa <= peak_mpa * (1.0 + 1e-4)
}

test "when the last cavity is too close to call, the peak is that of the harder one" {
  // The small cavity is on the narrow branch, and it's first by a hair.
  mold = mold_of(fork_json.replace(`"volume_cm3": 1 `, `"volume_cm3": 0.975 `))
  outcome = listed.run(Bench(mold), mold, [[2, 2, 0]])[0]
  expect outcome.full_at_s[1] < outcome.full_at_s[0]
  sprue = passage.of_channel(mold, 0, 2).loss(mold.melt, 10.0)
  narrow = passage.of_channel(mold, 2, 0).loss(mold.melt, 10.0)
  expect outcome.peak_mpa.is_near(sprue + narrow, 1e-9)
}
