// Carries a position from one of a slot's two extents to the other.

// Positions are F64s, which can't tell whole numbers apart beyond this.
pub const max_extent = 1 << 53

// A range of positions that includes both of its ends.
pub data Extent { start: Int, end: Int }

pub spec fn Extent.is_valid(self) -> Bool { 0 <= @start < @end <= max_extent }
pub spec fn Extent.has(self, position: F64) -> Bool { F64(@start) <= position <= F64(@end) }

// Returns the position that's as far through `to` as `position` is through `from`.
pub fn stretched(position: F64, from: Extent, to: Extent) -> F64 {
  proved require from.is_valid() and to.is_valid() and from.has(position)
  claim to.has(result)
  claim if position == F64(from.start) { result == F64(to.start) }

  prove F64(from.end) - F64(from.start) > 0.0
  fraction = (position - F64(from.start)) / (F64(from.end) - F64(from.start))
  prove 0.0 <= fraction <= 1.0

  // Whole numbers this small add exactly, so the `min` changes nothing. It's there for the proof.
  min(F64(to.start) + fraction * F64(to.end - to.start), F64(to.end))
}

pub proof fn stretching_keeps_order(earlier: F64, later: F64, from: Extent, to: Extent) {
  require from.is_valid(), to.is_valid(), from.has(earlier), from.has(later), earlier <= later
  claim stretched(earlier, from, to) <= stretched(later, from, to)

  size = F64(from.end) - F64(from.start)
  prove size > 0.0
  a = (earlier - F64(from.start)) / size
  b = (later - F64(from.start)) / size
  prove 0.0 <= a <= b <= 1.0
  room = F64(to.end - to.start)
  prove 1.0 <= room <= 1e16
  prove 0.0 <= a * room <= b * room <= 1e17
  prove F64(to.start) + a * room <= F64(to.start) + b * room
  prove stretched(earlier, from, to) == min(F64(to.start) + a * room, F64(to.end))
  prove stretched(later, from, to) == min(F64(to.start) + b * room, F64(to.end))
}
