import random
import ./generated { Kind }
import ./listed
import ./passage { Design }
import ./plain
import ./plain_search
import ./reading { Clue }
import ./samples { fork_json, remote_json }

fn advice_for(source: Str) -> Advice { advise(mold_file.parse(source), 10_000) }

// Where nothing thins, a channel's flow goes as the fourth power of its diameter.
test "a cavity that's 16 times as large gets a channel that's twice as wide" {
  advice = advice_for(fork_json)
  expect advice.tried == 6
  expect advice.recommended?.diameters_mm == [4.0, 4.0, 2.0]
}

test "the balanced design is passed over if the machine is too weak for it" {
  // The whole flow takes 8.0 MPa in the sprue, and 50.9, 10.1 or 3.2 in a branch of 2, 3 or 4 mm.
  weak = advice_for(fork_json.replace(`_mpa": 100`, `_mpa": 58`))
  expect weak.recommended?.diameters_mm == [4.0, 3.0, 2.0]  // The small cavity is never last.

  too_weak = advice_for(fork_json.replace(`_mpa": 100`, `_mpa": 11`))
  expect too_weak.recommended is none
  expect too_weak.lowest_peak_mpa.is_near(11.14, 0.01)
}

test "the best design of all wins, over several rounds" {
  cutters = List.filled_by(70, i => "{1.0 + F64(i) / 20.0}").join(", ")
  advice = advice_for(
    fork_json.replace("4, 2, 3, 2", cutters).replace("3.5 }", "5 }").replace(": 4 }", ": 4.4 }")
  )
  var designs = List<Design>()
  for sprue in 68..70 {
    for a in 0..70 {
      for b in 0..70 { designs.push([sprue, a, b]) }
    }
  }

  expect advice.tried == designs.size

  outcomes = listed.run(Bench(advice.mold), advice.mold, designs)
  together = outcomes.filter(it => it.peak_mpa <= 100.0 and it.spread <= advice.mold.together)
  expect advice.recommended?.outcome == together.min_by(it => it.waste_cm3).map(it => it)
}

test "of equal designs in different rounds, the first wins" {
  mold = samples.mold_of(fork_json)
  var search = Search { mold, bench: Bench(mold) }
  first = listed.run(search.bench, mold, [each([2, 2, 0], [2, 2, 1])])[0]
  search.consider(Round { outcomes: [first] })
  search.consider(Round { outcomes: [Outcome { ..first, design: [2, 1, 0] }] })
  expect search.best() == first
}

test "a design that was dropped in error still wins" {
  mold = samples.mold_of(fork_json)
  var search = Search { mold, bench: Bench(mold) }
  if each(true, false) {
    search.consider(Round { outcomes: listed.run(search.bench, mold, [[2, 2, 1]]) })
  }

  dropped = Dropped { design: [2, 2, 0], clue: each(none, some(Clue.early(1.7919))) }
  search.consider(Round { dropped: [dropped] })
  expect search.best() == listed.run(search.bench, mold, [[2, 2, 0]])[0]
}

// Filling them again would give the right answer, but slowly.
test "the designs that are dropped can be ruled out as they are" {
  mold = samples.mold_of(remote_json)
  var search = Search { mold, bench: Bench(mold) }
  search.breed_designs(each(256, 2000))
  round =
    search.bench.run(mold, Breeder(mold, 256), 256, waste => search.max_spread_to_win(waste)).1
  expect round.dropped.any(dropped => dropped.clue is not none)
  expect round.dropped.all(dropped => choice.is_ruled_out(mold, search.shortlist, dropped))
}

test "trying all designs visits each that the file allows, once" (seed: u32) {
  var rng = random.new(seed)
  cavity_count = 1 + rng.below(3)
  var file = generated.any_untidy_file(edit rng, :realistic, cavity_count)
  for at, edit channel in file.channels {
    if at >= 6 {
      (channel.min_mm, channel.max_mm) = (file.cutters_mm[0], file.cutters_mm[0])
    }
  }

  mold = Mold(file)
  var count = 1
  for entry in file.channels {
    count *= mold.cutters_mm.count(
      mm => (entry.min_mm else 0.05) <= mm <= (entry.max_mm else 100.0)
    )
  }

  expect count_designs(mold, count) == count
  var odometer = Odometer(mold), seen = Set<Design>()
  for _ in 0..count {
    design = odometer.next_design(mold)
    expect mold.allows(design) and seen.add(design)
  }
}

test "the budget is kept to, even when it's one short of every design" {
  budget = each(1, 5, 6, 7)
  advice = advise(mold_file.parse(fork_json), budget)
  expect (advice.tried, advice.tried_all) == (min(budget, 6), budget >= 6)
}

test "a few thousand designs balance the example, and always in the same way" {
  file = mold_file.parse(remote_json)
  advice = advise(file, 2000)
  chosen = advice.recommended else panic("the example can be run")
  expect chosen.outcome.spread <= advice.mold.together
  expect advise(file, 2000).recommended == chosen
}

test "what's recommended for a random mold holds up in the plain version" (seed: u32, kind: Kind) {
  var rng = random.new(seed)
  cavity_count = 1 + rng.below(4)
  file = generated.any_file(edit rng, kind, cavity_count)
  advice = advise(file, 300)
  expect (advice.recommended is none) == (advice.lowest_peak_mpa > file.machine.max_pressure_mpa)

  chosen = advice.recommended else return
  expect chosen.diameters_mm.size == file.channels.size
  expect chosen.diameters_mm.all(diameter => file.cutters_mm.has(diameter))

  shot = plain.fill(file, chosen.diameters_mm.map(diameter => F64(diameter)))
  expect shot.peak_mpa <= file.machine.max_pressure_mpa * (1.0 + 1e-4)
  shot.expect_times(chosen.full_at_s)
}

fn expect_plain_answer(file: MoldFile, budget: Budget) {
  advice = advise(file, budget)
  (best, lowest_peak_mpa) = plain_search.search(advice.mold, budget)
  expect advice.recommended?.outcome == best
  if best is none { expect advice.lowest_peak_mpa == lowest_peak_mpa }
}

test "the example gets the plain search's answer, with a machine that's strong or weak" {
  set_time_limit(120s)
  source = (remote_json.utf8() else panic("it's text")).replace("110", each("110", "85", "20"))
  expect_plain_answer(mold_file.parse(source), 2000)
}

// A mold that has a fair number of designs, and any sort of goal.
fn any_searched_file(edit rng: random.Rng, kind: Kind, has_switch: Bool) -> MoldFile {
  cavity_count = 1 + rng.below(4)
  var file = if rng.chance(0.5) {
    generated.any_untidy_file(edit rng, kind, cavity_count)
  } else {
    generated.any_file(edit rng, kind, cavity_count)
  }

  for cutter in generated.any_file(edit rng, kind, 1).cutters_mm { file.cutters_mm.push(cutter) }
  if rng.chance(0.5) { file.machine.max_pressure_mpa = 1e12 }
  if has_switch {
    limit_mpa = max(file.machine.max_pressure_mpa, 1.0)
    generated.add_switch(edit rng, edit file, 0.5 * limit_mpa)
    file.machine.max_pressure_mpa = limit_mpa
    if rng.chance(0.5) { file.together_percent = 100.0 * rng.float().powi(2) }
  } else if rng.chance(0.5) {
    file.together_s = rng.float().powi(4)
  }

  file
}

test "a random mold gets the plain search's answer" (seed: u32, kind: Kind) {
  var rng = random.new(seed)
  file = any_searched_file(edit rng, kind, each(false, true))
  expect_plain_answer(file, 300 + rng.below(900))
}

test "a random mold that steps down gets the plain search's answer" (seed: u32, kind: Kind) {
  set_time_limit(120s)
  var rng = random.new(seed)
  var file = any_searched_file(edit rng, kind, each(false, true))
  generated.add_step_down(edit file)
  expect_plain_answer(file, 300 + rng.below(900))
}

test "stepping down, the example meets its goal, with a switch or without" {
  set_time_limit(120s)
  source = samples.with_step_down(remote_json)
  file = mold_file.parse(each(source, samples.with_switch(source, 98.0, 60.0)))
  advice = advise(file, 5000)
  chosen = advice.recommended else panic("the example can be run")
  expect chosen.outcome.spread <= advice.mold.together
  expect generated.steps_down(file, chosen.diameters_mm.map(diameter => F64(diameter)))
  expect_plain_answer(file, 5000)
}

test "with a switch, the example meets the default goal, and gets the plain search's answer" {
  set_time_limit(120s)
  file = mold_file.parse(samples.with_switch(remote_json, 98.0, 60.0))
  chosen = advise(file, 5000).recommended else panic("the example can be run")
  expect chosen.outcome.spread <= 2.0
  expect_plain_answer(file, 5000)

  shot = plain.fill(file, chosen.diameters_mm.map(diameter => F64(diameter)))
  shot.expect_times(chosen.full_at_s)
  expect shot.peak_mpa <= chosen.outcome.peak_mpa
}

test "a winner is refused if filling it afresh shows that it's over the limit" {
  mold =
    samples.mold_of(samples.with_switch(fork_json.replace(`_mpa": 100`, `_mpa": 11`), 98.0, 5.0))
  expect filling_times(mold, Bench(mold).fill_to_end(mold, [2, 2, 1])) fails lanes.Unsettled {}
}
