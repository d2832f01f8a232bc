// Says where a pointer's item goes. It grows outward from the point that's under the pointer.

part of fisheye

// Returns the original position that a pointer is on, or none if its pixel is outside the strip.
fn Strip.position_under(self, pixel: Int) -> F64? {
  claim (result is not none) == (0 <= pixel < @resting.length)

  item = try @item_under(pixel)
  slot = try @resting.slot_at(pixel)
  along = @along(pixel)
  fraction = if slot.is_bundle() {
    along
  } else {
    (F64(pixel - slot.start) + along) / F64(slot.size)
  }

  @position_in(item, fraction)
}

// A pixel is a range, and may hold a whole item. The pointer is taken to be as far through that
// range as it is along the strip, so that near an end the item grows toward the side with room.
fn Strip.along(self, pixel: Int) -> F64 { (F64(pixel) + 0.5) / F64(@resting.length) }

// Other foci may push either edge of a pointer's item further out, but never pull it in. If it's
// still smaller than an ordinary focus would make it, as near an end, it grows toward the room.
fn Strip.pointer_anchor(self, pin: Pin, center: F64, magnifier: Magnifier) -> Anchor {
  require 0 <= pin.item < @edges.size - 1, 0 <= pin.pixel < @resting.length

  alone = @pointed_shifts(pin, center, magnifier.without_others())
  among = @pointed_shifts(pin, center, magnifier)
  shifts = Shifts { start: min(alone.start, among.start), end: max(alone.end, among.end) }
  growth = @ordinary_growth(pin.item, magnifier)
  Anchor { pin, shifts: @grown(pin.item, shifts, growth, magnifier) }
}

// Moves an item's edges out until it has gained `growth` pixels. Each side gives the same fraction
// of what it can still spare.
fn Strip.grown(self, item: Int, shifts: Shifts, growth: F64, magnifier: Magnifier) -> Shifts {
  require 0 <= item < @edges.size - 1

  (before, after) = @sides_of(item)
  spare_before = magnifier.spare_pixels(before) + shifts.start
  spare_after = magnifier.spare_pixels(after) - shifts.end
  (missing, spare) = (growth - shifts.gained(), spare_before + spare_after)
  if not (missing > 0.0 and spare > 0.0) { return shifts }

  Shifts {
    start: shifts.start - missing * (spare_before / spare),
    end: shifts.end + missing * (spare_after / spare),
  }
}

// Returns how far the edges of a pointer's item move, if the point under the pointer doesn't, and
// each side of that point is magnified in its own pixels.
fn Strip.pointed_shifts(self, pin: Pin, center: F64, magnifier: Magnifier) -> Shifts {
  require 0 <= pin.item < @edges.size - 1, 0 <= pin.pixel < @resting.length

  (before, after) = span_to(@resting.base_total).split(center)

  // The pointer is anchored to its slot as drawn, which is this far from its exact resting place.
  // The difference fades out toward each end. That squeezes one side, so it only goes as far as
  // that side can spare, and the pin does the rest.
  rest = @exact_rest()
  whole = center.to_int_clamped(0, max_extent)
  at_rest = rest.at(whole).moved((center - F64(whole)) * rest.scale)
  wanted = at_rest.distance_to(pin.pixel) + @along(pin.pixel)
  drift = if wanted < 0.0 {
    max(wanted, -magnifier.spare_pixels(before))
  } else {
    min(wanted, magnifier.spare_pixels(after))
  }

  warp_before = magnifier.warp(before, Shifts { end: drift })
  warp_after = magnifier.warp(after, Shifts { start: drift })
  Shifts {
    start: warp_before.shift(F64(@edges[pin.item])),
    end: warp_after.shift(F64(@edges[pin.item + 1])),
  }
}
