// Says how many whole half pixels come before the point midway between where two original positions
// are drawn. Given an item's edges, that's its center, and given one edge twice, it's that edge.

const max_half_pixels = 1 << 56  // The largest Size.

// A strip at rest. It's worked out in whole numbers, since on a long strip an F64's rounding would
// bundle items that have a pixel each.
pub data Even { total: Size, length: Size } where total >= 1 and length <= max_half_pixels / 2

// A position past the end counts as the end, since `pack`'s proof needs an answer for any two.
pub fn Even.between(self, from: Size, to: Size) -> Size {
  @length.mul_div(min(from + to, 2 * @total), @total, :floor) else never
}

// Items of exactly a pixel often have their centers on pixel edges, where rounding would send some
// each way and so bundle them. This sends them all forward. The divisor is a prime, so that round
// sizes don't land just this far short of an edge.
const nudge = 1.0 / 65_537.0

// `magnified` says where a position would be drawn if pixels could be split.
pub fn warped(from: Size, to: Size, magnified: pure fn(F64) -> F64) -> Size {
  start = magnified(F64(from))
  end = if to == from { start } else { magnified(F64(to)) }
  (start + end + nudge).to_int_clamped(0, max_half_pixels)
}
