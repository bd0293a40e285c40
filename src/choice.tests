import ./samples { fork_json, mold_of }

// The fork's limit is 100 MPa, and its cavities fill together within 0.017 s.
fn best_of(rows: [(F64, F64, F64)]) -> Size? {
  outcomes = rows.map(((spread, peak_mpa, waste_cm3)) => {
    Outcome { design: [], full_at_s: [], spread, peak_mpa, waste_cm3 }
  })

  find_best(mold_of(fork_json), outcomes)
}

test "a design over the pressure limit never wins, and one at the limit may" {
  expect best_of([]) is none
  expect best_of([(0.0, 100.001, 1.0)]) is none
  expect best_of([(0.0, 100.001, 1.0), (0.5, 100.0, 9.0)]) == 1
}

test "balance comes first, and waste decides among those that fill together" {
  expect best_of([(0.2, 50.0, 1.0), (0.1, 50.0, 9.0)]) == 1
  expect best_of([(0.02, 50.0, 1.0), (0.0, 50.0, 3.0), (0.016, 50.0, 2.0)]) == 2
}

test "the first of equals wins" { expect best_of([(0.1, 50.0, 1.0), (0.1, 50.0, 1.0)]) == 0 }
