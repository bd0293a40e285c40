// A row has a number for each SIMD lane.

pub const lane_count = 16

pub type Row = [F32; lane_count]
pub const zeros: Row = [0.0; lane_count]
pub const ones: Row = [1.0; lane_count]

// Unlike `max` and `min`, these are one instruction each.
pub inline fn larger(a: F32, b: F32) -> F32 {
  if a > b { a } else { b }
}

pub inline fn smaller(a: F32, b: F32) -> F32 {
  if a < b { a } else { b }
}
