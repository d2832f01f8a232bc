// Says where a held item goes. It keeps the size that an ordinary focus would give it, and slides
// toward its pixel as far as the items on each side allow.

part of fisheye

// A drift is how far the item's start moves from its exact resting place.
fn Strip.held_anchor(
  self,
  pin: Pin,
  center: F64,
  centers: [F64],
  lens: Lens,
  may_give_way: Bool,
) -> Anchor {
  proved require 0 <= pin.item < @resting.item_count and @has_room_for(pin.item)
  proved require warp.never_falls(centers)
  claim result.pin.item == pin.item and result.pin.fits(@resting.item_count, @resting.length)
  claim if not may_give_way and pin.fits(@resting.item_count, @resting.length) { result.pin == pin }

  even = @even()
  (before, after) = @sides_of(pin.item)
  growth = @ordinary_growth(pin.item, center, centers, lens)
  size = (after.start - before.end) * even.scale + growth

  (first, last) = @pixels_for(pin.item)
  pixel = pin.pixel.clamp(first, last)
  to_pixel = even.at(@edges[pin.item]).distance_to(pixel)
  wanted = to_pixel + @along(pixel) * (1.0 - size)

  // The side before gains the drift, and the side after loses that and the item's growth.
  least = max(
    -warp.spare_pixels(before, even.scale, lens),
    -warp.fillable_pixels(after, even.scale, lens) - growth,
  )
  most = min(
    warp.fillable_pixels(before, even.scale, lens),
    warp.spare_pixels(after, even.scale, lens) - growth,
  )
  allowed = min(max(wanted, least), most)

  // An item is over a pixel if it has half of it, or half of the item is in it.
  overlap = min(size, 1.0) / 2.0
  start = allowed - to_pixel
  missed_by = if allowed > wanted {
    midpoint.pixel_at(start + overlap).to_int_clamped(0, last - pixel)
  } else if allowed < wanted {
    midpoint.pixel_at(start + size - overlap).to_int_clamped(first - pixel, 0)
  } else {
    0
  }

  // If the pixel can't give way then the sides do, just enough to bring the item over it.
  drift = if may_give_way or missed_by == 0 {
    allowed
  } else if missed_by > 0 {
    to_pixel + 1.0 - overlap - midpoint.nudge
  } else {
    to_pixel + overlap - size
  }

  Anchor {
    pin: Pin { ..pin, pixel: if may_give_way { pixel + missed_by } else { pixel } },
    edges: Shifts { start: drift, end: drift + growth },
  }
}
