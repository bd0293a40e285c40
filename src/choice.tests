import ./samples { fork_json, mold_of }

// The fork's limit is 100 MPa, and its cavities fill together within 0.017 s.
fn best_of(rows: [(F64, F64, F64)]) -> Size? {
  outcomes = rows.map(((spread, peak_mpa, waste_cm3)) => {
    Outcome { design: [], reading: :whole([]), spread, peak_mpa, waste_cm3 }
  })

  find_best(mold_of(fork_json), outcomes)
}

test "a design over the pressure limit never wins, and one at the limit may" {
  expect best_of([]) is none
  expect best_of([(0.0, 100.001, 1.0)]) is none
  expect best_of([(0.0, 100.001, 1.0), (0.5, 100.0, 9.0)]) == 1
}

test "balance comes first, and waste decides among those that fill together" {
  expect best_of([(0.2, 50.0, 1.0), (0.1, 50.0, 9.0)]) == 1
  expect best_of([(0.02, 50.0, 1.0), (0.0, 50.0, 3.0), (0.016, 50.0, 2.0)]) == 2
}

test "the first of equals wins" { expect best_of([(0.1, 50.0, 1.0), (0.1, 50.0, 1.0)]) == 0 }

test "a design is ruled out by its gap only if that's wider than the leader's and the goal" {
  mold = mold_of(samples.with_switch(fork_json, 98.0, 60.0))
  (spread, points, is_out) =
    each((5.0, 5.1, true), (5.0, 4.9, false), (1.0, 2.1, true), (1.0, 2.0, false))
  leader = Outcome { design: [], reading: :whole([]), spread, peak_mpa: 60.0, waste_cm3: 9.0 }
  expect is_ruled_out(mold, leader, Dropped { design: [2, 2, 0], clue: :gap(points) }) == is_out
}
