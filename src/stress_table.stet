// The melt's curve as short straight pieces, so that a lane reads it with no logarithm or power.
// The top 16 bits of a shear rate choose its piece, which gives 128 pieces to each doubling.
import ./melt

const piece_count = 1 << 15  // One for every F32 that isn't negative.

// Within a piece, the stress in MPa is `base + slope * shear rate`.
pub data Piece { base: F32, slope: F32 }
pub type Pieces = List<Piece> where it.size == piece_count

pub inline fn position(shear_per_s: F32) -> Size {
  Int(shear_per_s.bits() >> 16) & (piece_count - 1)
}

fn start_of(piece: Size) -> F64 { F64(F32.from_bits(u32(piece) << 16)) }

pub fn build(curve: melt.Curve) -> Pieces {
  var pieces = List<Piece>(), low = 0.0, low_stress = 0.0
  for next in 1..position(F32.infinity()) {
    high = start_of(next)
    high_stress = curve.stress(high)
    slope = (high_stress - low_stress) / (high - low)
    pieces.push(Piece { base: F32(low_stress - slope * low), slope: F32(slope) })
    (low, low_stress) = (high, high_stress)
  }

  // No mold reaches the end of an F32's range, and a slip that does shouldn't go unnoticed.
  pieces.grow_to(piece_count, Piece { base: F32.nan(), slope: F32.nan() })
  pieces
}
