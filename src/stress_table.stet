// The melt's curve as short straight pieces, so that a lane reads it with no logarithm or power.
// The top 18 bits of a shear rate choose its piece, which gives 512 pieces to each doubling. Fewer
// would cut the curve's corners enough to shift a filling time.
import ./melt

const dropped_bits = 14

// The pieces span 64 doublings, from below any curve's first point to 2^53 per second. No mold that
// a file may describe shears faster than 2^47.
const piece_count = 1 << 15
const lowest_shear: F32 = 1.0 / 2048.0
const lowest_top_bits: u32 = lowest_shear.bits() >> dropped_bits

// Within a piece, the stress in MPa is `base + slope * shear rate`.
pub data Piece { base: F32, slope: F32 }
pub type Pieces = List<Piece> where it.size == piece_count

// The viscosity is level in the first piece, so that piece serves all the way down to 0.
pub inline fn position(shear_per_s: F32) -> Size {
  shear = if shear_per_s > lowest_shear { shear_per_s } else { lowest_shear }
  Int(((shear.bits() >> dropped_bits) -% lowest_top_bits) & (piece_count - 1))
}

fn end_of(piece: Size) -> F64 {
  F64(F32.from_bits((lowest_top_bits + u32(piece) + 1) << dropped_bits))
}

pub fn build(curve: melt.Curve) -> Pieces {
  var pieces = List<Piece>(), low = 0.0, low_stress = 0.0
  for piece in 0..piece_count {
    high = end_of(piece)
    high_stress = curve.stress(high)
    slope = (high_stress - low_stress) / (high - low)
    pieces.push(Piece { base: F32(low_stress - slope * low), slope: F32(slope) })
    (low, low_stress) = (high, high_stress)
  }

  pieces
}
