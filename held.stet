// Says where a held item goes. It keeps the size that an ordinary focus would give it, and slides
// toward its pixel as far as the items on each side allow.

part of fisheye

fn Strip.held_anchor(self, hold: Hold, magnifier: Magnifier) -> Anchor {
  proved require @can_keep(hold.pin)

  growth = @ordinary_growth(hold.pin.item, magnifier)
  @slide(hold, growth, @drift_limits(hold.pin.item, growth, magnifier))
}

// A drift is how far the item's start moves from its exact resting place.
data DriftLimits { least: F64, most: F64 }

// The side before gains the drift, and the side after loses that and the item's growth.
fn Strip.drift_limits(self, item: Int, growth: F64, magnifier: Magnifier) -> DriftLimits {
  require 0 <= item < @edges.size - 1

  (before, after) = @sides_of(item)
  DriftLimits {
    least: max(-magnifier.spare_pixels(before), -magnifier.fillable_pixels(after) - growth),
    most: min(magnifier.fillable_pixels(before), magnifier.spare_pixels(after) - growth),
  }
}

// Slides an item that has gained `growth` pixels toward its pixel. If the limits stop it short,
// then either the pixel gives way, or else the sides do.
fn Strip.slide(self, hold: Hold, growth: F64, limits: DriftLimits) -> Anchor {
  proved require @can_keep(hold.pin)
  claim result.pin.item == hold.pin.item and result.pin.fits(@resting.item_count, @resting.length)
  claim if not hold.may_give_way and hold.pin.fits(@resting.item_count, @resting.length) {
    result.pin == hold.pin
  }

  item = hold.pin.item
  (first, last) = @pixels_for(item)
  var pixel = hold.pin.pixel.clamp(first, last)
  aim = @aim(item, pixel, growth)
  var drift = min(max(aim.wanted, limits.least), limits.most)
  missed_by = aim.missed_by(drift).to_int_clamped(first - pixel, last - pixel)
  if hold.may_give_way {
    pixel += missed_by
  } else if missed_by != 0 {
    drift = aim.drift_to_reach(is_past: missed_by > 0)
  }

  Anchor { pin: Pin { item, pixel }, shifts: Shifts { start: drift, end: drift + growth } }
}

// A held item on its way to a pixel.
data Aim {
  size: F64,      // The item's size, in pixels.
  to_pixel: F64,  // The drift at which it would start where the pixel does.
  wanted: F64,    // The drift at which the pixel is as far through it as along the strip.
}

fn Strip.aim(self, item: Int, pixel: Size, growth: F64) -> Aim {
  require 0 <= item < @edges.size - 1

  rest = @exact_rest()
  size = F64(@edges[item + 1] - @edges[item]) * rest.scale + growth
  to_pixel = rest.at(@edges[item]).distance_to(pixel)
  Aim { size, to_pixel, wanted: to_pixel + @along(pixel) * (1.0 - size) }
}

// An item is over a pixel if it has half of it, or half of the item is in it.
fn Aim.overlap(self) -> F64 { min(@size, 1.0) / 2.0 }

// Returns how many whole pixels the item is past its pixel at a drift. That's negative if it's
// short of the pixel, and 0 if it's over it.
fn Aim.missed_by(self, drift: F64) -> F64 {
  start = drift - @to_pixel
  if drift > @wanted {
    max(midpoint.pixel_at(start + @overlap()), 0.0)
  } else if drift < @wanted {
    min(midpoint.pixel_at(start + @size - @overlap()), 0.0)
  } else {
    0.0
  }
}

// Returns the drift that just brings the item over its pixel, from past it or from short of it.
fn Aim.drift_to_reach(self, is_past: Bool) -> F64 {
  if is_past {
    @to_pixel + 1.0 - @overlap() - midpoint.nudge
  } else {
    @to_pixel + @overlap() - @size
  }
}
