// The melt's curve as short straight pieces, so that a lane reads it with no logarithm or power.
// The top 18 bits of a shear rate choose its piece, which gives 512 pieces to each doubling. Fewer
// would cut the curve's corners enough to shift a filling time.
import ./melt
import ./row { Row, lane_count, larger, zeros }

const dropped_bits = 14

// The pieces span 64 doublings, from below any curve's first point to 2^53 per second. No mold that
// a file may describe shears faster than 2^47.
const piece_count = 1 << 15
const lowest_shear: F32 = 1.0 / 2048.0

// Only the ratios of pressures steer the flow, so stress is counted in units of the melt's own at
// this shear rate. Then resistances are from about 1e-32 to 1e31 with any melt, and fit an F32.
const unit_shear = 0.001

// Within a piece, the stress is `base + slope * shear rate`. Its two F32s share a word, so that a
// lane gets both with one load.
pub type Pieces = List<u64> where it.size == piece_count

// The list wraps around, so that no offset has to be taken off.
inline fn position(top_bits: u32) -> Size { Int(top_bits & (piece_count - 1)) }

// Returns the stresses, and their slopes. As one loop, this wouldn't be vectorized for AVX2.
pub inline fn look_up(pieces: Pieces, shear_per_s: Row) -> (Row, Row) {
  var bits = [u32(0); lane_count], found = [u64(0); lane_count], stress = zeros, slope = zeros

  // The viscosity is level in the first piece, so that piece serves all the way down to 0.
  for k in 0..lane_count {
    bits[k] = larger(shear_per_s[k], lowest_shear).bits() >> dropped_bits
  }

  for k in 0..lane_count { found[k] = pieces[position(bits[k])] }
  for k in 0..lane_count {
    slope[k] = F32.from_bits(u32.wrap(found[k] >> 32))
    stress[k] = slope[k].mul_add(shear_per_s[k], F32.from_bits(u32.wrap(found[k])))
  }

  (stress, slope)
}

fn start_of(piece: Size) -> F32 {
  F32.from_bits(lowest_shear.bits() + (u32(piece) << dropped_bits))
}

pub fn build(curve: melt.Curve) -> Pieces {
  unit_mpa = curve.stress(unit_shear)
  var pieces = List.filled(piece_count, u64(0)), low = 0.0, low_stress = 0.0
  for piece in 0..piece_count {
    high = F64(start_of(piece + 1))
    high_stress = curve.stress(high) / unit_mpa
    slope = (high_stress - low_stress) / (high - low)
    base = low_stress - slope * low
    at = position(start_of(piece).bits() >> dropped_bits)
    pieces[at] = u64(F32(base).bits()) | (u64(F32(slope).bits()) << 32)
    (low, low_stress) = (high, high_stress)
  }

  pieces
}
