// Counts through every design that a mold allows, with the first channel changing fastest.
import ./mold { Mold }
import ./passage { Design }
import ./trial

pub type Odometer { design: Design }

// At the last channel in which the designs differ, `a` is the narrower.
spec fn is_before(a: [Size], b: [Size]) -> Bool {
  a.size == b.size and any at in 0..a.size {
    a[at] < b[at] and every later in at + 1..a.size { a[later] == b[later] }
  }
}

pub fn Odometer.new(mold: Mold) -> Odometer {
  claim mold.allows(result.design)
  claim every other: Design {
    if mold.allows(other) { not is_before(other, result.design) }
  }

  var design = mold.channels.map(channel => channel.narrowest)
  mold.widen_feeders(edit design)
  Odometer { design }
}

pub Odometer is trial.Source {
  fn next_design(edit self, mold: Mold) -> Design {
    shown = copy @design
    _ = @advance(mold)
    shown
  }
}

// Returns false if that was the last design, and then starts again.
fn Odometer.advance(edit self, mold: Mold) -> Bool {
  claim if mold.allows(old @design) { mold.allows(@design) }

  // No design comes twice, and none is skipped.
  claim if mold.allows(old @design) and result { is_before(old @design, @design) }
  claim every other: Design {
    if mold.allows(old @design) and mold.allows(other) and is_before(old @design, other) {
      result and not is_before(other, @design)
    }
  }

  spec before = @design
  var at = 0
  while at < @design.size and @design[at] == mold.channels[at].widest {
    invariant 0 <= at <= @design.size and @design.size == before.size

    @design[at] = mold.channels[at].narrowest
    at += 1
  }

  has_next = at < @design.size
  if has_next { @design[at] += 1 }

  // This leaps over all the designs that don't step down, to the next one that does.
  spec turned = @design
  prove if mold.allows(before) and mold.steps_down { mold.is_stepped_from(turned, at) }
  mold.widen_feeders(edit @design)

  has_next
}

// Returns none if there are more than `limit`.
pub fn count_designs(mold: Mold, limit: Int) -> Int? {
  var count = 1
  if mold.steps_down {
    var odometer = Odometer(mold)
    while count <= limit and odometer.advance(mold) { count += 1 }
  } else {
    for channel in mold.channels {
      count = try count.checked_mul(channel.widest - channel.narrowest + 1)
    }
  }

  if count <= limit { count } else { none }
}
