// What the lanes find out about a design.

// A design is judged by its whole shot, or by its short shot if the machine has a switch.
pub type Reading = whole(full_at_s: List<F64>) | short(ShortShot, Loads)

pub data ShortShot {
  shares: List<F64>,  // For each cavity, the percentage of its volume that it holds.
  is_before_switch: Bool,
}

// The state of each passage at the moment for which the peak is worked out.
pub data Loads { channels: List<Load>, cavities: List<Load> }

pub data Load { flow_cm3_per_s: F64 = 0.0, filled_part: F64 = 0.0 }

// What's known of a design that was given up.
pub type Clue =
  | early(full_at_s: F64)  // One of the cavities was full at this time.
  | gap(points: F64)       // That of its short shot.

// Each cavity's time or share. A spread is the largest of these less the smallest.
pub fn Reading.marks(self) -> [F64] {
  match self {
    :whole(full_at_s) => full_at_s
    :short(shot, _) => shot.shares
  }
}

pub fn spread_of(marks: [F64]) -> F64 {
  least = marks.min() else panic("a mold has a cavity")
  most = marks.max() else panic("a mold has a cavity")
  most - least
}
