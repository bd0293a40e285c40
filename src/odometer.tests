import random
import ./generated
import ./mold_file { MoldFile }
import ./samples

// Works from the file alone, and tries every cutter in every channel. The first changes fastest.
fn plain_designs(file: MoldFile) -> List<List<F64>> {
  var cutters_mm = file.cutters_mm.map(cutter => F64(cutter)).sorted()
  cutters_mm.dedup()
  var designs: List<List<F64>> = [[]]
  for entry in file.channels {
    fitting = cutters_mm.filter(mm => (entry.min_mm else mm) <= mm <= (entry.max_mm else mm))
    designs = fitting.flat_map(mm => designs.map(design => design + [mm]))
  }

  designs.filter(design => generated.steps_down(file, design))
}

test "each design that steps down comes once, in the usual order" (seed: u32) {
  var rng = random.new(seed)
  cavity_count = 1 + rng.below(3)
  var file = generated.any_untidy_file(edit rng, :realistic, cavity_count)
  while file.channels.size > 6 {
    file = generated.any_untidy_file(edit rng, :realistic, cavity_count)
  }

  file.step_down = true
  designs = plain_designs(file)
  if designs.is_empty() {
    expect Mold(file) fails mold.Invalid { .. }
    return
  }

  built = Mold(file)
  expect count_designs(built, each(designs.size, Int.max_value())) == designs.size
  expect count_designs(built, designs.size - 1) is none
  var odometer = Odometer(built)
  for design in designs {
    expect generated.diameters_mm(built, odometer.next_design(built)) == design
  }
}

test "the few designs that step down are found among more than an Int can count" {
  mold = Mold(samples.chain_file(100, 3))
  expect count_designs(mold, 100_000) == 102 * 101 / 2
  expect count_designs(Mold(samples.chain_file(100, 50)), 1000) is none
}
