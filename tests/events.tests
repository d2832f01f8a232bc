// Gives a tracker any events, and checks each one against a plain reading of its rules.
import fisheye { Focus, FocusOutside, Layout, Lens, PixelOutside, Strip, Tracker }
import ./helpers { expect_mappings, expect_tiling, own_slot, plain_item_under }
import ./scenes { Dials, Items, Length, Percent, Place, Scene, foci_at, index_at }

type Few = Int where -3 <= it <= 3

// A jump goes to part of the way along the strip, and a shift moves by a few pixels.
type Event =
  | jump(Percent)
  | shift(Few)
  | step(Few)
  | spin(Int)
  | lock
  | unlock
  | leave
  | replace(List<Place>)
  | select_near(Few)  // Adds a focus near the current item, which may be outside the strip.
  | repeat_foci

data Expected {
  strip: Strip,
  base: List<Int>,
  top_detail: Int,
  lens: Lens,
  others: List<Focus>,
  layout: Layout,
  pixel: Int? = none,
  item: Int? = none,
  is_locked: Bool = false,
  own: List<Focus> = [],
  is_firm: Bool = false,  // Whether its own focus is a held one that never gives way.
}

fn Expected.layout_of(self, own: [Focus]) -> Layout { @strip.magnify(own + @others, @lens) }

fn Expected.move_to(edit self, edit tracker: Tracker, pixel: Int) {
  if not (0 <= pixel < @layout.length) {
    expect tracker.move_to(pixel) fails PixelOutside { .. }
    return
  }

  tracker.move_to(pixel)
  if @pixel == pixel { return }

  item = if @is_locked {
    @locked_pick(tracker, pixel)
  } else {
    plain_item_under(@strip.resting, pixel)
  }

  slot = @layout.slot_of(item) else panic("it's an item")
  if not @is_locked {
    @focus_on(:pointer(pixel))
  } else if not (slot.count == 1 and (@item == item or slot.detail == @top_detail)) {
    @hold_firmly(tracker, item, pixel)
  }

  @pixel = pixel
  @item = item
}

fn Expected.magnifies(self) -> Bool {
  @lens.scale > F64(@layout.length) / F64(@layout.base_total) and @lens.min_context < 1.0
}

// A lens that magnifies nothing may have to pass over an item that's two or more pixels from rest.
// Only the tracker can say whether holding it would have taken another beyond three.
fn Expected.locked_pick(self, tracker: Tracker, pixel: Int) -> Int {
  usual = plain_item_under(@layout, pixel)
  rests = @strip.resting.slot_of(usual) else panic("it's an item")
  is_astray = max(pixel - rests.start, rests.start + rests.size - 1 - pixel) >= 2
  if @magnifies() or not is_astray or tracker.current() == usual { return usual }

  slot = @layout.slot_at(pixel) else panic("it's inside the strip")
  plain_item_under(@strip.resting, pixel).clamp(slot.first, slot.first + slot.count - 1)
}

fn Expected.focus_on(edit self, focus: Focus) {
  @own = [focus]
  @is_firm = false
  @layout = @layout_of(@own)
}

fn Expected.hold_firmly(edit self, tracker: Tracker, item: Int, pixel: Int) {
  @focus_on(:held(item, pixel))
  @is_firm = true
  if not @layout.slots.any(each => each.has_item(item) and each.has_pixel(pixel)) {
    @expect_held_firmly(tracker.layout, item, pixel)
    @layout = tracker.layout
  }
}

// No list of foci gives this layout. An item at an end has to reach from there to its pixel.
fn Expected.expect_held_firmly(self, layout: Layout, item: Int, pixel: Int) {
  slot = own_slot(layout, item)
  scale = max(@lens.scale, F64(layout.length) / F64(layout.base_total))
  expect slot.has_pixel(pixel)
  expect F64(slot.size) <= scale * F64(@base[item]) + 1.0
    or (item == 0 and slot.size == pixel + 1)
    or (item == @base.size - 1 and slot.start == pixel)
  expect layout.slots.all(each => each.count == 1 or each.size <= 2)
}

fn Expected.step(edit self, edit tracker: Tracker, by: Int) {
  tracker.step(by)
  (some(item), some(pixel)) = (@item, @pixel) else return
  next = Int(min(max(i128(item) + i128(by), 0), i128(@base.size - 1)))
  if next != item { @focus_on(:held(next, pixel)) }
  @item = next
}

fn is_alone_over(layout: Layout, item: Int, pixel: Int) -> Bool {
  layout.slots.any(slot => slot.first == item and slot.count == 1 and slot.has_pixel(pixel))
}

// Whether an item has less detail in `after`, while the tracker's lens isn't on it.
fn Expected.fades(self, item: Int, before: Layout, after: Layout) -> Bool {
  has_lens = @own.any(focus => match focus {
    :pointer(pixel) => plain_item_under(@strip.resting, pixel) == item
    :held(held, _) => held == item
    else => false
  })

  not has_lens and (after.slot_of(item)?.detail else 0) < (before.slot_of(item)?.detail else 0)
}

fn Expected.replace_others(edit self, edit tracker: Tracker, others: [Focus]) {
  before = @layout
  tracker.replace_others(others)
  @others = others
  @layout = @layout_of(@own)
  (some(item), some(pixel)) = (@item, @pixel) else return

  if @is_firm and @own is [:held(held, at)] and not is_alone_over(@layout, held, at) {
    // No list of foci shows the lens where it was, so only the tracker can say if it had to move.
    if is_alone_over(tracker.layout, held, at) {
      @hold_firmly(tracker, held, at)
    } else {
      @hold_firmly(tracker, item, pixel)
    }
  } else if (is_alone_over(before, item, pixel) and not is_alone_over(@layout, item, pixel))
      or @fades(item, before, @layout) {
    @hold_firmly(tracker, item, pixel)
  }

  expect not @fades(item, before, tracker.layout)
  if is_alone_over(before, item, pixel) { expect is_alone_over(tracker.layout, item, pixel) }
}

fn Expected.select(edit self, edit tracker: Tracker, item: Int) {
  others = @others + [Focus.item(item)]
  if 0 <= item < @base.size {
    @replace_others(edit tracker, others)
  } else {
    expect tracker.replace_others(others) fails FocusOutside { .. }
  }
}

fn Expected.apply(edit self, edit tracker: Tracker, event: Event) {
  match event {
    :jump(percent) => @move_to(edit tracker, index_at(percent, @layout.length))
    :shift(by) => @move_to(edit tracker, (@pixel else 0) + by)
    :step(by) => @step(edit tracker, by)
    :spin(by) => @step(edit tracker, by)
    :lock => {
      tracker.lock()
      @is_locked = true
    }
    :unlock => {
      tracker.unlock()
      @is_locked = false
    }
    :leave => {
      tracker.leave()
      self = Expected { ..self, own: [], pixel: none, item: none, is_locked: false }
      @layout = @layout_of([])
    }
    :replace(places) => @replace_others(edit tracker, foci_at(places, @base, @layout.length))
    :select_near(by) => @select(edit tracker, (@item else 0) + by)
    :repeat_foci => tracker.replace_others(@others)
  }

  expect tracker.current() == @item and tracker.layout.slots == @layout.slots
  expect_tiling(tracker.layout, @base.size, @strip.resting.length)
  if @item is some(item) and @layout.length >= 3 { _ = own_slot(tracker.layout, item) }
}

test "a tracker follows its rules through any events" (
  items: Items,
  length: Length,
  detail_sizes: List<Length>,
  places: List<Place>,
  dials: Dials,
  events: List<Event>,
  stays_locked: Bool,
) {
  base = items.base_sizes()
  scene = Scene.new(base, length, dials)
  (strip, lens) = (scene.strip(detail_sizes.map(size => Int(size))), scene.lens())
  others = scene.foci(places.first_items(2))

  var tracker = Tracker.new(strip, lens, others)
  layout = strip.magnify(others, lens)
  var expected = Expected { strip, base, top_detail: detail_sizes.size, lens, others, layout }
  for event in events {
    if stays_locked { expected.apply(edit tracker, :lock) }
    expected.apply(edit tracker, event)
  }

  expect_mappings(tracker.layout, base)
}
