// Follows one user's pointer, so that they can point roughly and then land on an exact item.

part of fisheye

// A tracker was moved to a pixel that isn't on its strip.
pub data PixelOutside { pixel: Int }

PixelOutside is Shown {
  fn text(self) -> Text { "pixel {@pixel} is outside the strip" }
}

// Give it each event, and then draw its layout.
pub type Tracker {
  strip: Strip,
  lens: Lens,
  others: List<Focus>,
  pointer: Pin? = none,  // The current item, and the pointer's own pixel, which never gives way.
  pub readonly layout: Layout,
}
  claim @others.all(focus => @strip.is_inside(focus))
  claim if @pointer is some(pin) { @strip.is_inside(:held(pin.item, pin.pixel)) }

// The other foci come after the tracker's own. Until it's moved, it lays out only those.
pub fn Tracker.new(take strip: Strip, take lens: Lens, others: [Focus] = []) -> Tracker
    fails FocusOutside {
  idle = strip.magnify(others, lens)
  Tracker { strip, lens, others, layout: idle }
}

// Returns the item that a click would be on, or none if there's no pointer.
pub fn Tracker.current(self) -> Int? { @pointer?.item }

// Moving to the pointer's own pixel changes nothing, so a sideways twitch loses no steps.
pub fn Tracker.move_to(edit self, pixel: Int) fails PixelOutside {
  if @pointer?.pixel == pixel { return }

  item = @strip.item_under(pixel) else fail PixelOutside { pixel }
  @layout = @layout_with([:pointer(pixel)])
  @pointer = Pin { item, pixel }
}

// Changes the current item by that many, stopping at the ends, and holds it at the pointer's pixel.
pub fn Tracker.step(edit self, by: Int) {
  Pin { item, pixel } = @pointer else return
  next = item + by.clamp(-item, @strip.resting.item_count - 1 - item)
  if next == item { return }

  @layout = @layout_with([:held(next, pixel)])
  @pointer = Pin { item: next, pixel }
}

// Returns it to how it started.
pub fn Tracker.leave(edit self) {
  @layout = @layout_with([])
  @pointer = none
}

fn Tracker.layout_with(self, own: [Focus]) -> Layout {
  proved require own.all(focus => @strip.is_inside(focus))

  @strip.magnify(own + @others, @lens) catch _ { never }
}
