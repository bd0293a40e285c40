// A row has a number for each SIMD lane.

pub const lane_count = 16

pub type Row = [F32; lane_count]
pub const zeros: Row = [0.0; lane_count]
pub const ones: Row = [1.0; lane_count]

// Unlike `max` and `min`, these are one instruction each.
pub inline fn larger(a: F32, b: F32) -> F32 {
  if a > b { a } else { b }
}

pub inline fn smaller(a: F32, b: F32) -> F32 {
  if a < b { a } else { b }
}

// Whether the test holds in any lane. Its bits become one vector comparison.
pub inline fn any_lane(test: fn(Int) -> Bool) -> Bool {
  var found: u32 = 0
  for k in 0..lane_count {
    found |= if test(k) { u32(1) << k } else { 0 }
  }

  found != 0
}
