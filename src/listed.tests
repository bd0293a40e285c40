// Tries the designs in a list.
import ./mold { Mold }
import ./outcome { Outcome }
import ./passage { Design }
import ./trial { Bench, Round }

type Listed { designs: List<Design>, drawn: Size = 0 }

Listed is trial.Source {
  fn next_design(edit self, _mold: Mold) -> Design {
    @drawn += 1
    @designs[@drawn - 1]
  }
}

pub fn run(
  bench: Bench,
  mold: Mold,
  designs: [Design],
  max_spread: F64? = F64.infinity(),
) -> List<Outcome> {
  round(bench, mold, designs, _ => max_spread).outcomes
}

pub fn round(
  bench: Bench,
  mold: Mold,
  designs: [Design],
  max_spread: pure fn(F64) -> F64?,
) -> Round {
  bench.run(mold, Listed { designs: copy designs }, designs.size, max_spread).1
}
