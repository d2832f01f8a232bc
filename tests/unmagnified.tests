// A tracker whose lens magnifies nothing.
import fisheye { Layout, Lens, Strip, Tracker }
import ./helpers { expect_extent, own_slot }
import ./scenes { BaseSize, Items, Length, Percent, Place, Setting, foci_at, index_at }
import ./tables { reading_lens }

// No item is more than three pixels from where it rests, or larger than rounding could make it.
fn expect_near_rest(layout: Layout, resting: Layout) {
  for slot in layout.slots {
    // The items between a bundle's ends rest between them too.
    for item in [slot.first, slot.first + slot.count - 1] {
      rests = resting.slot_of(item) else panic("it's an item")
      expect (slot.start - rests.start).abs() <= 3
      expect (slot.start + slot.size - rests.start - rests.size).abs() <= 3
      expect slot.size <= if slot.is_bundle() { 2 } else { rests.size + 2 }
    }
  }
}

test "a slow locked pointer doesn't enlarge or slide the rows" {
  strip = Strip.new(List.filled(700, 20), 600, detail_sizes: [4, 12])
  lens = each(Lens { ..reading_lens(), min_context: 1.0 }, Lens { ..reading_lens(), scale: 0.04 })
  var tracker = Tracker.new(strip, lens)
  tracker.move_to(300)
  tracker.lock()
  for pixel in reverse 100..300 {
    tracker.move_to(pixel)
    expect tracker.layout.slots.all(slot => slot.detail == 0)
    expect_near_rest(tracker.layout, strip.resting)
  }

  expect tracker.current() is some(row) and 113 <= row <= 121
}

// Each move splits the bundle, and pushes the rest of it on to the next pixel.
test "a slow locked pointer doesn't push a large bundle along in front of it" {
  strip = Strip.new([100_000] + List.filled(1000, 1) + [100_000], 41, detail_sizes: [4, 12])
  var tracker = Tracker.new(strip, Lens { scale: 1e-6, radius: 100.0 })
  tracker.lock()
  direction = each(-1, 1)
  for moves in 0..15 {
    pixel = 20 + direction * moves
    tracker.move_to(pixel)
    expect own_slot(tracker.layout, try tracker.current()).has_pixel(pixel)
    expect_near_rest(tracker.layout, strip.resting)
  }
}

test "a tiny item that a slow locked pointer has pushed three pixels along still has only one" {
  strip = Strip.new(List.filled(12, 1) + [566], 5)
  var tracker = Tracker.new(strip, Lens { scale: 1e-6, radius: 1.0 })
  tracker.lock()
  for pixel in 0..=3 { tracker.move_to(pixel) }

  expect tracker.current() == 11
  expect_extent(tracker.layout, 11, size: 1, start: 3)
}

type Run = Int where 1 <= it <= 100
type Stride = Int where -3 <= it <= 3
type Moves = Int where 1 <= it <= 40

// A sweep is many small moves in one direction.
type Event =
  | jump(Percent)
  | sweep(Stride, Moves)
  | step(Stride)
  | lock
  | unlock
  | replace(List<Place>)

test "under a lens that magnifies nothing, items stay near rest through any events" (
  first: BaseSize,
  runs: List<(BaseSize, Run)>,
  length: Length,
  weakness: Setting,
  reach: Setting,
  is_off_by_scale: Bool,
  events: List<Event>,
) {
  rest = runs.flat_map(((size, run)) => List.filled(run, size))
  base = Items { first, rest }.base_sizes()
  strip = Strip.new(base, length, detail_sizes: [4, 12])
  resting_scale = F64(length) / F64(base.sum())
  var tracker = Tracker.new(
    strip,
    if is_off_by_scale {
      Lens { scale: resting_scale / F64(weakness), radius: F64(reach) }
    } else {
      Lens { scale: resting_scale * F64(weakness), radius: F64(reach), min_context: 1.0 }
    },
  )

  var pixel = length / 2
  tracker.lock()
  for event in events {
    for _ in 0..if event is :sweep(_, moves) { Int(moves) } else { 1 } {
      match event {
        :jump(percent) => pixel = index_at(percent, length)
        :sweep(stride, _) => pixel = (pixel + stride).clamp(0, length - 1)
        :step(by) => tracker.step(by)
        :lock => tracker.lock()
        :unlock => tracker.unlock()
        :replace(places) => tracker.replace_others(foci_at(places, base, length))
      }

      if event is :jump(_) | :sweep(_, _) { tracker.move_to(pixel) }
      expect_near_rest(tracker.layout, strip.resting)
    }
  }
}
