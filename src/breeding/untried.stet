// Finds designs that haven't been proposed yet, and remembers each one that it returns. The mold
// must have one left.
import random { Rng }
import ../fingerprints { Fingerprints }
import ../mold { Mold }
import ../odometer { Odometer }
import ../passage { Design }
import ./nudges

// An untried design is looked for nearby at first. If this many shakes find none, most of the
// designs about there have been tried, so a run is taken in order, which costs next to nothing.
const max_shakes = 16
const run_size = 16

pub type Untried {
  free_channels: List<Size>,
  seen: Fingerprints,  // Of the designs that have been proposed.
  sweep: Odometer,     // Every design before its own has been proposed.
  left_in_run: Int = 0,
}

pub fn Untried.new(mold: Mold, budget: Int) -> Untried {
  require budget >= 1

  free_channels = nudges.free_channels_of(mold)
  Untried { free_channels, seen: Fingerprints(budget), sweep: Odometer(mold) }
}

// Returns the design itself, or one that's near it, or else the first of a new run.
pub inline fn Untried.near(edit self, edit rng: Rng, mold: Mold, take design: Design) -> Design {
  for _ in 0..max_shakes {
    if @seen.add(@fingerprint(design)) { return design }
    nudges.shake(edit rng, mold, @free_channels, edit design)
  }

  @left_in_run = run_size
  @next_in_run(mold)
}

pub fn Untried.is_in_run(self) -> Bool { @left_in_run > 0 }

pub fn Untried.next_in_run(edit self, mold: Mold) -> Design {
  @left_in_run -= 1
  loop {
    design = @sweep.next_design(mold)
    if @seen.add(@fingerprint(design)) { return design }
  }
}

fn Untried.fingerprint(self, design: [Size]) -> u64 {
  var hash: u64 = 1
  for at in @free_channels {
    hash = ((hash ^ u64(design[at])) *% 0x9e37_79b9_7f4a_7c15).rotate_left(29)
  }

  hash
}
