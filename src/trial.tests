import math { pi }
import random
import ./generated { Kind }
import ./listed
import ./mold_file { MoldFile, Switch }
import ./plain
import ./samples { fork_json, mold_of, remote_json }

test "each design gets its own outcome, however many there are" {
  mold = mold_of(remote_json)
  bench = Bench(mold)
  var rng = random.new(1)
  designs = generated.any_designs(edit rng, mold, each(0, 1, 16, 17, 40))
  outcomes = listed.run(bench, mold, designs)
  expect outcomes.map(outcome => outcome.design) == designs
  for outcome in outcomes {
    expect listed.run(bench, mold, [outcome.design]) == [outcome]
  }
}

test "designs that are of no use are left out" {
  mold = mold_of(fork_json)
  designs: List<Design> = [[2, 2, 1], [2, 2, 0], [2, 0, 0]]
  expect listed.run(Bench(mold), mold, designs, 0.01).map(outcome => outcome.design) == [[2, 2, 0]]
  expect listed.run(Bench(mold), mold, designs, none).is_empty()
}

// The proof that a dropped design would have lost takes these for granted.
test "each design comes back, with times that filling it alone would give" (seed: u32, kind: Kind) {
  var rng = random.new(seed)
  cavity_count = 1 + rng.below(6)
  var file = generated.any_untidy_file(edit rng, kind, cavity_count)
  if each(false, true) { generated.add_switch(edit rng, edit file, 100.0) }
  mold = Mold(file)
  bench = Bench(mold)
  designs = generated.any_designs(edit rng, mold, 40)
  typical = bench.fill_to_end(mold, designs[0])
  round = listed.round(bench, mold, designs, waste_cm3 => {
    if waste_cm3 > 1.5 * typical.waste_cm3 { none } else { F64(typical.spread) }
  })

  returned = round.outcomes.map(it => it.design) + round.dropped.map(it => it.design)
  expect returned.sorted() == designs.sorted()
  for outcome in round.outcomes { expect outcome == bench.fill_to_end(mold, outcome.design) }
  for dropped in round.dropped {
    match dropped.clue else continue {
      :early(early_s) => expect bench.fill_to_end(mold, dropped.design).reading.marks().has(early_s)
      :gap(points) => expect bench.fill_to_end(mold, dropped.design).spread == points
    }
  }
}

test "the fork's outcome is the plain version's" {
  mold = mold_of(fork_json)
  outcome = listed.run(Bench(mold), mold, [[2, 2, 1]])[0]
  shot = plain.fill(mold_file.parse(fork_json), [4.0, 4.0, 3.0])
  expect outcome.spread.is_near(shot.full_at_s[0] - shot.full_at_s[1], 1e-3)
  expect outcome.peak_mpa.is_near(shot.peak_mpa, 1e-9)
  expect outcome.waste_cm3 == passage.waste_cm3(mold, [2, 2, 1])
}

test "the peak and the waste are the plain version's" (seed: u32, kind: Kind) {
  var rng = random.new(seed)
  cavity_count = 1 + rng.below(6)
  file = generated.any_untidy_file(edit rng, kind, cavity_count)
  mold = Mold(file)
  designs = generated.any_designs(edit rng, mold, 1)
  outcome = listed.run(Bench(mold), mold, designs)[0]
  shot = plain.fill(file, generated.diameters_mm(mold, designs[0]))
  expect outcome.waste_cm3.is_near(shot.waste_cm3, 1e-12 * shot.waste_cm3)

  // The plain version's pressures only agree to 1e-5 at each junction.
  expect shot.peak_mpa <= outcome.peak_mpa * (1.0 + 1e-4)

  // Nor is the peak too high. It's that of a cavity that could be taken for the last.
  var is_explained = false
  for at, needed_mpa in shot.if_last_mpa {
    is_late = shot.full_at_s[at] >= 0.995 * shot.duration_s
    if is_late and outcome.peak_mpa.is_near(needed_mpa, 1e-9 * needed_mpa) { is_explained = true }
  }

  expect is_explained
}

test "when the last cavity is too close to call, the peak is that of the harder one" {
  // The small cavity is on the narrow branch, and it's first by a hair.
  mold = mold_of(fork_json.replace(`"volume_cm3": 1 `, `"volume_cm3": 0.975 `))
  outcome = listed.run(Bench(mold), mold, [[2, 2, 0]])[0]
  expect outcome.reading is :whole([big_s, small_s]) and small_s < big_s
  sprue = passage.of_channel(mold, 0, 2).loss(mold.melt, 10.0)
  narrow = passage.of_channel(mold, 2, 0).loss(mold.melt, 10.0)
  expect outcome.peak_mpa.is_near(sprue + narrow, 1e-9)
}

// Rounding decides whether twins share the flow to the very end, and that sets the peak if the mold
// would be full before a late switch.
fn ends_in_a_tie_by(file: MoldFile, diameters_mm: [F64], time_s: F64) -> Bool {
  var unswitched = copy file
  unswitched.machine.switch = none
  shot = plain.fill(unswitched, diameters_mm)
  shot.duration_s <= time_s and shot.full_at_s.count(it => it >= 0.9995 * shot.duration_s) > 1
}

test "the peak is the plain version's with a switch that's 0.25% late" (seed: u32, kind: Kind?) {
  set_time_limit(120s)
  (file, design) = generated.any_switched_case(seed, kind)
  mold = Mold(file)
  diameters_mm = generated.diameters_mm(mold, design)
  peak_mpa = Bench(mold).fill_to_end(mold, design).peak_mpa
  shot = plain.fill(file, diameters_mm)
  switching = shot.switching else panic("it has a switch")
  expect shot.peak_mpa <= peak_mpa * (1.0 + 1e-4)
  if ends_in_a_tie_by(file, diameters_mm, 1.0026 * switching.at_s) {
    hold_mpa: F64 = file.machine.switch?.hold_mpa else panic("it has a switch")
    expect (shot.if_last_mpa + [hold_mpa]).any(needed_mpa => peak_mpa <= 1.001 * needed_mpa)
  } else {
    expect switching.late_peaks_mpa[0] <= peak_mpa * (1.0 + 1e-4)
    expect peak_mpa <= 1.001 * switching.late_peaks_mpa[2]
  }
}

// The runners differ by less than the lanes can tell, but by far more than a cavity holds. So one
// side is full before the switch, and the other then takes the whole flow.
test "near twins aren't trusted to share the flow if the switch is too near the end to tell" {
  channels: List<(Int?, F64, F64)> = [(none, 1.0, 100.0), (0, 1e4, 100.0), (0, 9999.98, 100.0)]
  var file = samples.fixed_file(10.0, [(1.0, 1e7)], channels, [(1, 0.001, none), (2, 0.001, none)])
  file.machine.switch = Switch { at_percent: 99.0, hold_mpa: 1.0 }
  mold = Mold(file)
  needed_mpa = plain.fill(file, [100.0, 100.0, 100.0]).peak_mpa
  expect Bench(mold).fill_to_end(mold, [0, 0, 0]).peak_mpa.is_near(needed_mpa, 1e-4 * needed_mpa)
}

test "if the mold would be full before a late switch, the peak is that at its end" {
  (other_cm3, gate_part) = each((0.05, 0.5), (0.06, 1.0))
  switch = Switch { at_percent: 99.0, hold_mpa: 1.0 }
  mold = Mold(samples.gated_file([("clip", 0.05), ("other", other_cm3)], switch))
  expect Bench(mold)
    .fill_to_end(mold, [1, 0, 0]).peak_mpa
    .is_near((25.0 + gate_part * 128.0) / pi, 1e-9)
}
