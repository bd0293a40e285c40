import ./samples { fork_json }

fn advice_for(source: Str) -> Advice { advise(mold_file.parse(source)) }

// Where nothing thins, a channel's flow goes as the fourth power of its diameter.
test "a cavity that's 16 times as large gets a channel that's twice as wide" {
  advice = advice_for(fork_json)
  expect advice.tried == 6
  expect advice.recommended?.diameters_mm == [4.0, 4.0, 2.0]
}

test "the balanced design is passed over if the machine is too weak for it" {
  // The whole flow takes 8.0 MPa in the sprue, and 50.9, 10.1 or 3.2 in a branch of 2, 3 or 4 mm.
  weak = advice_for(fork_json.replace(`_mpa": 100`, `_mpa": 58`))
  expect weak.recommended?.diameters_mm == [4.0, 3.0, 2.0]  // The small cavity is never last.

  too_weak = advice_for(fork_json.replace(`_mpa": 100`, `_mpa": 11`))
  expect too_weak.recommended is none
  expect too_weak.lowest_peak_mpa.is_near(11.14, 0.01)
}

test "the best design of all wins, over several rounds" {
  cutters = List.filled_by(70, i => "{1.0 + F64(i) / 20.0}").join(", ")
  advice = advice_for(
    fork_json.replace("4, 2, 3, 2", cutters).replace("3.5 }", "5 }").replace(": 4 }", ": 4.4 }")
  )
  var designs = List<Design>()
  for sprue in 68..70 {
    for a in 0..70 {
      for b in 0..70 { designs.push([sprue, a, b]) }
    }
  }

  expect advice.tried == designs.size

  outcomes = Bench(advice.mold).run(advice.mold, designs)
  together = outcomes.filter(it => it.peak_mpa <= 100.0 and it.spread_s <= advice.mold.together_s)
  expect advice.recommended?.outcome == together.min_by(it => it.waste_cm3).map(it => it)
}
