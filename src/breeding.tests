import ./samples { mold_of, remote_json }
import ./trial { Bench }

test "no design is proposed twice, and each keeps to its channels' cutters" {
  mold = mold_of(remote_json)
  bench = Bench(mold)
  var breeder = Breeder(mold, 2000), seen = Set<Design>()
  for _ in 0..8 {
    (used, outcomes) = bench.run(mold, breeder, generation_size)
    breeder = used
    for design in outcomes.map(outcome => outcome.design) {
      expect seen.add(design)
      for at, channel in mold.channels { expect channel.narrowest <= design[at] <= channel.widest }
    }

    breeder.learn(mold, outcomes)
  }

  expect seen.size == 8 * generation_size
}

test "the first design is the widest, which is the likeliest to be within the pressure limit" {
  mold = mold_of(remote_json)
  var breeder = Breeder(mold, 1)
  expect breeder.next_design(mold) == mold.channels.map(channel => channel.widest)
}
