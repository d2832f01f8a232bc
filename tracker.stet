// Follows one user's pointer, so that they can point roughly and then land on an exact item.

part of fisheye

// A tracker was moved to a pixel that isn't on its strip.
pub data PixelOutside { pixel: Int }

PixelOutside is Shown {
  fn text(self) -> Text { "pixel {@pixel} is outside the strip" }
}

// Give it each event, and then draw its layout.
pub type Tracker {
  strip: Strip,
  lens: Lens,
  others: List<Focus>,
  pointer: Pin? = none,  // The current item, and the pointer's own pixel, which never gives way.
  own: Hold? = none,     // Where its lens is. A locked move may take the pointer away from there.
  is_locked: Bool = false,
  pub readonly layout: Layout,
}
  claim @strip.is_shown_by(@layout)
  claim @others.all(focus => @strip.is_inside(focus))
  claim if @pointer is some(pin) { @strip.is_inside(:held(pin.item, pin.pixel)) }
  claim if @own?.pin is some(pin) { @strip.is_inside(:held(pin.item, pin.pixel)) }
  // The current item has the lens, or else it's alone under the pointer.
  claim if @pointer is some(pin) {
    (@own is some(own) and own.pin.item == pin.item)
      or layout.keeps_pin(@layout.slots, pin.item, pin.pixel)
  }
  // With three or more pixels, the current item is always drawn alone.
  claim if @pointer is some(pin) and @layout.length >= 3 {
    layout.is_alone(@layout.slots, pin.item)
  }
  // No event changes its strip or its lens, and only one changes its other foci.
  claim every pub method { identical((@strip, @lens), old (@strip, @lens)) }
  claim every pub method except [replace_others] { identical(@others, old @others) }

// The other foci come after the tracker's own. Until it's moved, it lays out only those.
pub fn Tracker.new(take strip: Strip, take lens: Lens, others: [Focus] = []) -> Tracker
    fails FocusOutside {
  claim succeeds == others.all(focus => strip.is_inside(focus))
  claim if succeeds {
    identical(result.strip, strip) and result.current() is none and not result.is_locked
  }

  idle = strip.magnify(others, lens)
  Tracker { strip, lens, others, layout: idle }
}

// Returns the item that a click would be on, or none if there's no pointer.
pub fn Tracker.current(self) -> Int? { @pointer?.item }

// Unlocked, this is a pointer at that pixel. Locked, it picks the item that's now drawn there.
// Moving to the pointer's own pixel changes nothing, so a sideways twitch loses no steps.
pub fn Tracker.move_to(edit self, pixel: Int) fails PixelOutside {
  spec is_new_pixel = (old @pointer)?.pixel != pixel

  claim succeeds == (0 <= pixel < @layout.length)
  claim if fails or not is_new_pixel { identical(self, old self) }
  claim if succeeds { @pointer?.pixel == pixel and @is_locked == old @is_locked }

  // The item that it moves onto is under the pointer both before and afterwards.
  claim if succeeds and is_new_pixel {
    @current() is some(item)
      and draws_at(if @is_locked { old @layout } else { @strip.resting }, item, pixel)
      and draws_at(@layout, item, pixel)
  }

  if @pointer?.pixel == pixel { return }

  picked = if @is_locked { @locked_pick(pixel) } else { @strip.item_under(pixel) }
  item = picked else fail PixelOutside { pixel }
  if not @is_locked or @needs_lens(item) {
    @hold(Pin { item, pixel }, may_give_way: false)
  } else {
    @pointer = Pin { item, pixel }
  }
}

// Returns the item that a locked move picks from what's drawn, or none outside the strip.
fn Tracker.locked_pick(self, pixel: Int) -> Int? {
  claim (result is not none) == (0 <= pixel < @layout.length)
  claim if result is some(item) { draws_at(@layout, item, pixel) }

  item = try layout.item_under(@layout, pixel)
  if @strip.is_magnified_by(@lens) { item } else { @pick_near_rest(Pin { item, pixel }) }
}

// Whether a locked move onto an item has to bring the lens to it.
fn Tracker.needs_lens(self, item: Int) -> Bool {
  proved require 0 <= item < @layout.item_count

  slot = @layout.slot_of(item) else never
  slot.is_bundle() or (@current() != item and slot.detail < @strip.detail_sizes.size)
}

// Changes the current item by that many, stopping at the ends, and holds it at the pointer's pixel.
pub fn Tracker.step(edit self, by: Int) {
  claim match (old self).current() {
    some(from) => @current() is some(to) and to == max(0, min(from + by, @layout.item_count - 1))
    none => @current() is none
  }

  claim if @current() == (old self).current() { identical(self, old self) }
  claim @pointer?.pixel == (old @pointer)?.pixel and @is_locked == old @is_locked

  Pin { item, pixel } = @pointer else return
  next = item + by.clamp(-item, @strip.resting.item_count - 1 - item)
  if next == item { return }

  @hold(Pin { item: next, pixel }, may_give_way: true)
}

pub fn Tracker.lock(edit self) { @is_locked = true }
pub fn Tracker.unlock(edit self) { @is_locked = false }

// Replaces the other foci, as when the selection changes. The tracker's own lens stays where it is,
// unless that would take the current item from under the pointer, bundle it or cost it detail.
pub fn Tracker.replace_others(edit self, others: [Focus]) fails FocusOutside {
  claim succeeds == others.all(focus => @strip.is_inside(focus))
  claim if fails FocusOutside { index } {
    others.find_where(focus => not @strip.is_inside(focus)) == index
  }

  claim if fails or others == old @others { identical(self, old self) }
  claim if succeeds { @others == others }
  claim @pointer == old @pointer and @is_locked == old @is_locked

  // A second click is on the same item as the first.
  claim if @pointer is some(pin) and layout.keeps_pin((old @layout).slots, pin.item, pin.pixel) {
    layout.keeps_pin(@layout.slots, pin.item, pin.pixel)
  }

  // The current item never loses detail while the lens is elsewhere, and a lens that comes to it
  // holds it under the pointer.
  claim if @pointer is some(pin) and @own?.pin.item != pin.item {
    (@layout.slot_of(pin.item)?.detail else 0) >= ((old @layout).slot_of(pin.item)?.detail else 0)
  }

  claim @own == old @own or (@pointer is some(pin) and @own == Hold { pin, may_give_way: false })

  if others == @others { return }

  // They're checked first, so that a refused list changes nothing.
  @strip.check_foci(others)
  @others = others

  next = @layout_with(@own)
  if @pointer is some(pin) and (@would_slip(pin, next) or @would_fade(pin.item, next)) {
    @hold(pin, may_give_way: false)
  } else {
    @layout = next
  }
}

fn Tracker.would_slip(self, pin: Pin, next: Layout) -> Bool {
  is_alone_at(@layout, pin) and not is_alone_at(next, pin)
}

// Whether an item that doesn't have the lens would lose detail.
fn Tracker.would_fade(self, item: Int, next: Layout) -> Bool {
  @own?.pin.item != item
    and @layout.slot_of(item) is some(before)
    and next.slot_of(item) is some(after)
    and after.detail < before.detail
}

fn is_alone_at(drawn: Layout, pin: Pin) -> Bool {
  drawn.slot_at(pin.pixel) is some(slot) and slot.first == pin.item and not slot.is_bundle()
}

// Drops the pointer, the current item and the lock, and lays out only the latest other foci.
pub fn Tracker.leave(edit self) {
  @layout = @layout_with(none)
  @own = none
  @pointer = none
  @is_locked = false
}

// Makes an item current, and brings the lens to it.
fn Tracker.hold(edit self, pin: Pin, may_give_way: Bool) {
  proved require @strip.is_inside(:held(pin.item, pin.pixel))

  own = Hold { pin, may_give_way }
  @layout = @layout_with(own)
  @own = own
  @pointer = pin
}

fn Tracker.layout_with(self, own: Hold?) -> Layout {
  proved require if own?.pin is some(pin) { @strip.is_inside(:held(pin.item, pin.pixel)) }
  claim @strip.is_shown_by(result)
  claim if own is some(hold) { @strip.honors(result, hold.pin, hold.may_give_way) }

  // Until the tracker has a focus of its own, one of the others may have the kept item.
  if own is none {
    return @strip.magnify(@others, @lens) catch _ { never }
  }

  @strip.lay_out(own, @strip.centers_of(@others), @lens)
}

spec fn draws_at(drawn: Layout, item: Int, pixel: Int) -> Bool {
  drawn.slot_at(pixel) is some(slot) and slot.has_item(item)
}
