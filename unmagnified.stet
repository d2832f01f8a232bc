// A lens that magnifies nothing leaves every item within `max_slide` pixels of where it rests, and
// at most `max_stretch` pixels larger, after any events. This file has all of that rule. It's
// tested, in tests/unmagnified.tests, and isn't proved.
//
// The resting layout is the answer unless the kept item needs a pixel that it doesn't have there.
// - If it's a pointer's, or may give way, it takes a pixel where it rests. The others in its bundle
//   are pushed into the pixels on each side.
// - Otherwise a tracker is holding it where it was last drawn, which is near rest too. The side
//   that it leaves follows it by no more than `max_stretch`. The side that it enters stays at rest,
//   apart from the items in its way, which are pushed into the next pixel.
// Only those pushes can add up, as a locked pointer follows the items that it has pushed.
// `pick_near_rest` stops them at `max_slide`.

part of fisheye

// One item may get the whole of a side's stretch, so this is no more than rounding could give it.
const max_stretch = 2

// Packing into whole pixels may take an edge one pixel further than it was stretched.
const max_slide = max_stretch + 1

fn Strip.is_magnified_by(self, lens: Lens) -> Bool {
  lens.scale > @exact_rest().scale and lens.min_context < 1.0
}

fn Strip.lay_out_unmagnified(self, kept: KeptFocus?) -> Layout {
  proved require if kept is some(focus) { @is_sound(focus) }
  claim @is_shown_by(result)
  claim if kept?.hold is some(Hold { pin, may_give_way }) { @honors(result, pin, may_give_way) }

  KeptFocus { hold, is_pointer, .. } = kept else return @resting
  if not @has_room_for(hold.pin.item) or @is_met_at_rest(hold) { return @resting }

  // The item doesn't grow, and neither side has a pixel to spare.
  Anchor { pin, shifts } = if is_pointer {
    Anchor { pin: hold.pin, shifts: Shifts {} }
  } else {
    @slide(hold, growth: 0.0, limits: DriftLimits { least: 0.0, most: 0.0 })
  }

  (before, after) = @sides_of(pin.item)
  still_before = StillSide.new(before, Shifts { end: shifts.start })
  still_after = StillSide.new(after, Shifts { start: shifts.end })
  @pack_around(
    pin,
    position => still_before.shift(position),
    position => still_after.shift(position),
  )
}

fn Strip.is_met_at_rest(self, hold: Hold) -> Bool {
  @resting.slot_of(hold.pin.item) is some(slot)
    and not slot.is_bundle()
    and (hold.may_give_way or slot.has_pixel(hold.pin.pixel))
}

// One side of the kept item. The positions between its ends move by no more than `limit` pixels.
data StillSide { span: Span, ends: Shifts, limit: F64 }

// A side isn't squeezed, or else each locked move would shift what the next one lands on.
fn StillSide.new(span: Span, ends: Shifts) -> StillSide {
  StillSide { span, ends, limit: if ends.gained() > 0.0 { F64(max_stretch) } else { 0.0 } }
}

fn StillSide.shift(self, position: F64) -> F64 {
  evenly = @ends.at(@span.fraction_at(position))
  if @span.start < position < @span.end {
    min(evenly.abs(), @limit).copysign(evenly)
  } else {
    evenly
  }
}

// Returns the item for a locked move whose usual pick is `usual`. If taking that out of its bundle
// would push any item too far, this picks the one in the bundle that rests nearest the pointer.
fn Tracker.pick_near_rest(self, usual: Pin) -> Int {
  proved require draws_at(@layout, usual.item, usual.pixel)
  claim draws_at(@layout, result, usual.pixel)

  slot = @layout.slot_at(usual.pixel) else never
  if not slot.is_bundle() { return usual.item }

  held = @layout_with(Hold { pin: usual, may_give_way: false })
  if held.slots.all(each => @strip.is_near_rest(each)) { return usual.item }
  (@strip.item_under(usual.pixel) else never).clamp(slot.first, slot.first + slot.count - 1)
}

// Whether both edges of a slot are near those that its items have at rest.
fn Strip.is_near_rest(self, slot: Slot) -> Bool {
  [slot.first, slot.first + slot.count - 1].all(item => {
    @resting.slot_of(item) is some(rests)
      and (slot.start - rests.start).abs() <= max_slide
      and (slot.start + slot.size - rests.start - rests.size).abs() <= max_slide
  })
}
