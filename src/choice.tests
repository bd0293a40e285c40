import random
import ./samples { fork_json, mold_of }

// The fork's limit is 100 MPa. Its cavities fill together within 0.017 s, and its margin is a tenth
// of that.
fn best_of(rows: [(F64, F64, F64)], source: Str = fork_json) -> Size? {
  mold = mold_of(source)
  var shortlist = List<Outcome>()
  for at, (spread, peak_mpa, waste_cm3) in rows {
    outcome = Outcome { design: [at], reading: :whole([]), spread, peak_mpa, waste_cm3 }
    admit(mold, edit shortlist, outcome)
  }

  winner(mold, shortlist).map(best => best.design[0])
}

test "a design over the pressure limit never wins, and one at the limit may" {
  expect best_of([]) is none
  expect best_of([(0.0, 100.001, 1.0)]) is none
  expect best_of([(0.0, 100.001, 1.0), (0.5, 100.0, 9.0)]) == 1
}

test "balance comes first, and waste decides among those that fill together" {
  expect best_of([(0.2, 50.0, 1.0), (0.1, 50.0, 9.0)]) == 1
  expect best_of([(0.02, 50.0, 1.0), (0.0, 50.0, 3.0), (0.016, 50.0, 2.0)]) == 2
}

test "the first of equals wins" { expect best_of([(0.1, 50.0, 1.0), (0.1, 50.0, 1.0)]) == 0 }

test "if the goal is missed, waste decides within the margin of the smallest spread" {
  (spread, best) = each((0.1016, 1), (0.1018, 0))
  expect best_of([(0.1, 50.0, 9.0), (spread, 50.0, 1.0)]) == best
  expect best_of([(0.0171, 50.0, 1.0), (0.017, 50.0, 9.0)]) == 1
  expect best_of([(0.0, 101.0, 1.0), (0.1, 50.0, 9.0), (0.101, 50.0, 2.0)]) == 2
}

test "a smaller spread can rule out the leader, and leave the runner-up" {
  expect best_of([(0.1015, 50.0, 1.0), (0.1, 50.0, 2.0), (0.099, 50.0, 3.0)]) == 1
}

// Gaps come in steps of half the margin, from just within the goal, so there are many ties.
test "the shortlist chooses as if every design had been kept" (seed: u32) {
  var rng = random.new(seed)
  (count, first_step) = (rng.below(12), rng.below(4))
  rows = List.filled_by(count, _ => {
    gap = 1.95 + 0.05 * F64(first_step + rng.below(8))
    (gap, F64(rng.between(98, 101)), F64(rng.below(4)))
  })

  runnable = List.filled_by(count, at => Size(at)).filter(at => rows[at].1 <= 100.0)
  least = runnable.map(at => rows[at].0).min() else F64.infinity()
  even = runnable.filter(at => rows[at].0 <= if least <= 2.0 { 2.0 } else { least + 0.1 })
  expect best_of(rows, samples.with_switch(fork_json, 98.0, 60.0))
    == even.min_by(at => rows[at].2).map(at => at)
}

// The dropped design wastes 0.94 cm3.
test "a design is ruled out by its gap only if it could neither win nor be the most even" {
  mold = mold_of(samples.with_switch(fork_json, 98.0, 60.0))
  (spread, waste_cm3, points, is_out) = each(
    (5.0, 9.0, 5.11, true),
    (5.0, 9.0, 5.1, false),
    (5.0, 0.5, 5.01, true),
    (5.0, 0.5, 4.99, false),
    (1.0, 9.0, 2.01, true),
    (1.0, 9.0, 2.0, false),
  )
  leader = Outcome { design: [], reading: :whole([]), spread, peak_mpa: 60.0, waste_cm3 }
  expect is_ruled_out(mold, [leader], Dropped { design: [2, 2, 0], clue: :gap(points) }) == is_out
}
