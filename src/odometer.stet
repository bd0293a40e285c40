// Counts through every design that a mold allows, with the first channel changing fastest.
import ./mold { Mold }
import ./passage { Design }
import ./trial

pub type Odometer { design: Design }

pub fn Odometer.new(mold: Mold) -> Odometer {
  var design = mold.channels.map(channel => channel.narrowest)
  mold.widen_feeders(edit design)
  Odometer { design }
}

pub Odometer is trial.Source {
  fn next_design(edit self, mold: Mold) -> Design {
    shown = copy @design
    _ = @advance(mold)
    shown
  }
}

// Returns false if that was the last design, and then starts again.
fn Odometer.advance(edit self, mold: Mold) -> Bool {
  var has_next = false
  for at, channel in mold.channels {
    if @design[at] < channel.widest {
      @design[at] += 1
      has_next = true
      break
    }

    @design[at] = channel.narrowest
  }

  // This leaps over all the designs that don't step down, to the next one that does.
  mold.widen_feeders(edit @design)
  has_next
}

// Returns none if there are more than `limit`.
pub fn count_designs(mold: Mold, limit: Int) -> Int? {
  var count = 1
  if mold.steps_down {
    var odometer = Odometer(mold)
    while count <= limit and odometer.advance(mold) { count += 1 }
  } else {
    for channel in mold.channels {
      count = try count.checked_mul(channel.widest - channel.narrowest + 1)
    }
  }

  if count <= limit { count } else { none }
}
