// Says where a pointer's item goes. It grows outward from the point that's under the pointer.

part of fisheye

// What a pointer is over, its original position, and how far through its pixel it is.
data Pointer { pin: Pin, original: F64, along: F64 }

fn Strip.pointer_at(self, pixel: Int) -> Pointer? {
  claim (result is not none) == (0 <= pixel < @resting.length)
  claim if result is some(pointer) {
    pointer.pin.pixel == pixel and @item_under(pixel) == pointer.pin.item
  }

  item = try @item_under(pixel)
  slot = try @resting.slot_at(pixel)
  along = @along(pixel)
  fraction = if slot.is_bundle() {
    along
  } else {
    (F64(pixel - slot.start) + along) / F64(slot.size)
  }

  Pointer { pin: Pin { item, pixel }, original: @position_in(item, fraction), along }
}

// A pixel is a range, and may hold a whole item. The pointer is taken to be as far through that
// range as it is along the strip, so that near an end the item grows toward the side with room.
fn Strip.along(self, pixel: Int) -> F64 { (F64(pixel) + 0.5) / F64(@resting.length) }

// Other foci may push either edge of a pointer's item further out, but never pull it in. If it's
// still smaller than an ordinary focus would make it, as near an end, it grows toward the room.
fn Strip.pointer_anchor(self, pointer: Pointer, centers: [F64], lens: Lens) -> Anchor {
  require 0 <= pointer.pin.item < @edges.size - 1, 0 <= pointer.pin.pixel < @resting.length
  proved require warp.never_falls(centers)

  alone = @pointed_edges(pointer, [pointer.original], lens)
  among = @pointed_edges(pointer, centers, lens)
  edges = Shifts { start: min(alone.start, among.start), end: max(alone.end, among.end) }
  growth = @ordinary_growth(pointer.pin.item, pointer.original, centers, lens)
  Anchor {
    pin: pointer.pin,
    center: pointer.original,
    edges: @grown(pointer.pin.item, edges, growth, lens),
  }
}

// Moves an item's edges out until it has gained `growth` pixels. Each side gives the same fraction
// of what it can still spare.
fn Strip.grown(self, item: Int, edges: Shifts, growth: F64, lens: Lens) -> Shifts {
  require 0 <= item < @edges.size - 1

  (before, after) = @sides_of(item)
  spare_before = warp.spare_pixels(before, @even().scale, lens) + edges.start
  spare_after = warp.spare_pixels(after, @even().scale, lens) - edges.end
  (missing, spare) = (growth - edges.gained(), spare_before + spare_after)
  if not (missing > 0.0 and spare > 0.0) { return edges }

  Shifts {
    start: edges.start - missing * (spare_before / spare),
    end: edges.end + missing * (spare_after / spare),
  }
}

// Returns how far the edges of a pointer's item move, if the point under the pointer doesn't, and
// each side of that point is magnified in its own pixels.
fn Strip.pointed_edges(self, pointer: Pointer, centers: [F64], lens: Lens) -> Shifts {
  require 0 <= pointer.pin.item < @edges.size - 1, 0 <= pointer.pin.pixel < @resting.length
  proved require warp.never_falls(centers)

  (before, after) = span_to(@resting.base_total).split(pointer.original)

  // The pointer is anchored to its slot as drawn, which is this far from its exact resting place.
  // The difference fades out toward each end. That squeezes one side, so it only goes as far as
  // that side can spare, and the pin does the rest.
  even = @even()
  whole = pointer.original.to_int_clamped(0, max_extent)
  at_rest = even.at(whole).moved((pointer.original - F64(whole)) * even.scale)
  wanted = at_rest.distance_to(pointer.pin.pixel) + pointer.along
  drift = if wanted < 0.0 {
    max(wanted, -warp.spare_pixels(before, even.scale, lens))
  } else {
    min(wanted, warp.spare_pixels(after, even.scale, lens))
  }

  warp_before = Warp.new(before, Shifts { end: drift }, even.scale, centers, lens)
  warp_after = Warp.new(after, Shifts { start: drift }, even.scale, centers, lens)
  Shifts {
    start: warp_before.shift(F64(@edges[pointer.pin.item])),
    end: warp_after.shift(F64(@edges[pointer.pin.item + 1])),
  }
}
