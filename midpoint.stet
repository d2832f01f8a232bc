// Says how many whole half pixels come before the point midway between where two original positions
// are drawn. Given an item's edges, that's its center, and given one edge twice, it's that edge.

const max_half_pixels = 1 << 56  // The largest Size.

// Where positions rest if pixels can be split. It's worked out in whole numbers, since on a long
// strip an F64's rounding would bundle items that have a pixel each.
pub type ExactRest {
  pub readonly total: Size,
  pub readonly length: Size,
  pub readonly scale: F64,  // Pixels for each unit of base size.
  per_total: F64,           // 1 / total, which saves `at` a division.
} where total >= 1 and length <= max_half_pixels / 2

pub fn ExactRest.new(total: Size, length: Size) -> ExactRest {
  require total >= 1, length <= max_half_pixels / 2

  ExactRest { total, length, scale: F64(length) / F64(total), per_total: 1.0 / F64(total) }
}

// A position past the end counts as the end, since `pack`'s proof needs an answer for any two.
pub fn ExactRest.between(self, from: Size, to: Size) -> Size {
  @length.mul_div(min(from + to, 2 * @total), @total, :floor) else never
}

// A magnified position, as a distance from a pixel near its resting place. Far along a long strip,
// one F64 would have no room for the fraction.
pub data Place { pixel: Size, offset: F64 }

pub fn Place.moved(self, by: F64) -> Place { Place { ..self, offset: @offset + by } }
pub fn Place.distance_to(self, pixel: Size) -> F64 { F64(pixel - @pixel) - @offset }

pub fn ExactRest.at(self, position: Size) -> Place {
  pixel = (F64(position) * @scale).to_int_clamped(0, @length)

  // The products may wrap, but they differ by only a few times the total, so this is exact.
  excess = position *% @length -% pixel *% @total
  Place { pixel, offset: F64(excess) * @per_total }
}

// Items of exactly a pixel often have their centers on pixel edges, where rounding would send some
// each way and so bundle them. This sends them all forward. The divisor is a prime, so that round
// sizes don't land just this far short of an edge.
pub const nudge = 1.0 / 65_537.0

// Returns the pixel that a magnified position counts as in, as it would for an item's center.
pub fn pixel_at(magnified: F64) -> F64 { (magnified + nudge / 2.0).floor() }

// `magnified` says where a position would be drawn if pixels could be split.
pub fn warped(from: Size, to: Size, magnified: pure fn(Size) -> Place) -> Size {
  start = magnified(from)
  end = if to == from { start } else { magnified(to) }
  offsets = (start.offset + end.offset + nudge).floor()
  halves = start.pixel + end.pixel + offsets.to_int_clamped(-max_half_pixels, max_half_pixels)
  halves.clamp(0, max_half_pixels)
}
