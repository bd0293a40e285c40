import random
import ./generated
import ./mold_file
import ./samples { fork_json, mold_of, remote_json }
import ./trial { Bench }
import ./odometer

test "no design is proposed twice, and each keeps to its channels' cutters" {
  mold = mold_of(remote_json)
  bench = Bench(mold)
  var breeder = Breeder(mold, 2000), seen = Set<Design>()
  for _ in 0..8 {
    (used, round) = bench.run(mold, breeder, generation_size, _ => F64.infinity())
    breeder = used
    for design in round.outcomes.map(outcome => outcome.design) {
      expect seen.add(design)
      for at, channel in mold.channels { expect channel.narrowest <= design[at] <= channel.widest }
    }

    breeder.learn(mold, round.outcomes)
  }

  expect seen.size == 8 * generation_size
}

// Proposes all of a mold's designs. The work is measured by the random numbers that are drawn,
// which doesn't depend on the machine. A child may draw one for each cavity.
fn expect_cheap_proposals(mold: Mold, count: Int) {
  var breeder = Breeder(mold, count), follower = copy breeder.rng, draws = 0
  first_count = min(generation_size, count)
  (used, round) = Bench(mold).run(mold, breeder, first_count, _ => F64.infinity())
  breeder = used
  breeder.learn(mold, round.outcomes)
  for _ in first_count..count {
    _ = breeder.next_design(mold)
    while follower.stand_in() != breeder.rng.stand_in() {
      _ = follower.next()
      draws += 1
    }

    expect draws <= (60 + mold.cavities.size) * count
  }
}

test "finding an untried design stays cheap, up to the last one" (seed: u32) {
  var rng = random.new(seed), file = mold_file.parse(fork_json)
  free_count = 1 + rng.below(3)
  cutter_count = Int(F64(rng.between(1000, 4000)).pow(1.0 / F64(free_count)))
  file.cutters_mm = List.filled_by(cutter_count, at => mold_file.Thickness(2.0 + F64(at) / 1000.0))
  for at, edit channel in file.channels {
    (channel.min_mm, channel.max_mm) = (none, if at < free_count { none } else { 2.0 })
  }

  expect_cheap_proposals(Mold(file), cutter_count.pow(free_count))
}

test "finding an untried design stays cheap, however many channels are fixed" (seed: u32) {
  var rng = random.new(seed)
  cavity_count = 1 + rng.below(12)
  var file = generated.any_file(edit rng, :realistic, cavity_count)
  for edit channel in file.channels {
    (channel.min_mm, channel.max_mm) = (file.cutters_mm[0], file.cutters_mm[0])
  }

  for _ in 0..5 {
    edit channel = file.channels[rng.below(file.channels.size)]
    (channel.min_mm, channel.max_mm) = (none, none)
  }

  if rng.chance(0.5) { generated.add_step_down(edit file) }
  mold = Mold(file)
  expect_cheap_proposals(mold, odometer.count_designs(mold, 1024) else panic("it has four cutters"))
}

// Checks each of `count` proposals against the file, and learns from them as a search does.
fn expect_new_stepped_designs(file: mold_file.MoldFile, count: Int) {
  mold = Mold(file)
  bench = Bench(mold)
  var breeder = Breeder(mold, count), seen = Set<Design>()
  while seen.size < count {
    (used, round) =
      bench.run(mold, breeder, min(generation_size, count - seen.size), _ => F64.infinity())
    breeder = used
    for outcome in round.outcomes {
      expect seen.add(outcome.design)
      expect generated.steps_down(file, generated.diameters_mm(mold, outcome.design))
    }

    breeder.learn(mold, round.outcomes)
  }
}

test "if the mold steps down, so does each proposal, up to the last design" (seed: u32) {
  var rng = random.new(seed)
  cavity_count = 1 + rng.below(4)
  var file = generated.any_untidy_file(edit rng, :realistic, cavity_count)
  if rng.chance(0.5) { generated.add_switch(edit rng, edit file, 100.0) }
  generated.add_step_down(edit file)
  expect_new_stepped_designs(file, odometer.count_designs(Mold(file), 800) else 800)
}

// Hardly any of its designs step down, and a random walk would seldom reach some that do.
test "the last designs of a long row of channels are found" {
  expect_new_stepped_designs(samples.chain_file(60, 3), 62 * 61 / 2)
}

test "the first design is the widest, which is the likeliest to be within the pressure limit" {
  mold = mold_of(remote_json)
  var breeder = Breeder(mold, 1)
  expect breeder.next_design(mold) == mold.channels.map(channel => channel.widest)
}
