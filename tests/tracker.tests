import fisheye { FocusOutside, Lens, PixelOutside, Strip, Tracker }
import ./helpers { counts, expect_extent, own_slot }
import ./scenes { Items, Length, Percent, index_at }
import ./tables { expect_layout_of, expect_readable, moved_to, reading_lens, table_tracker }

test "a tracker starts with only its other foci, and leaving brings them back" {
  var tracker = table_tracker([:item(80_000)])
  for _ in 0..2 {
    tracker.step(1)
    expect tracker.current() is none
    expect_layout_of(tracker, [:item(80_000)])

    tracker.move_to(300)
    expect tracker.current() == 50_083
    expect_layout_of(tracker, [:pointer(300), :item(80_000)])
    tracker.leave()
  }
}

test "the other foci are checked when a tracker is made" {
  expect table_tracker([:item(5), :held(5, 600)]) fails FocusOutside { index: 1 }
}

test "steps reach the rows between two pixels, and a twitch or a refused move doesn't lose them" {
  var tracker = moved_to(300)
  for row in 50_084..=50_250 {
    tracker.step(1)
    expect_readable(tracker, row, 300)
  }

  tracker.move_to(300)
  expect tracker.move_to(600) fails PixelOutside { pixel: 600 }
  expect tracker.move_to(-1) fails PixelOutside { pixel: -1 }
  expect tracker.current() == 50_250
  expect_layout_of(tracker, [:held(50_250, 300)])

  tracker.step(-167)
  expect_layout_of(tracker, [:pointer(300)])
}

expect "{PixelOutside { pixel: 600 }}" == "pixel 600 is outside the strip"

test "a step stops at the ends, and giving way doesn't move the pointer" {
  (by, row, start) = each((Int.max_value(), 99_999, 580), (Int.min_value(), 0, 0))
  var tracker = moved_to(300)
  for amount in [by, by.sign()] {
    tracker.step(amount)
    expect tracker.current() == row
    expect_extent(tracker.layout, row, size: 20, start: start)
    expect_layout_of(tracker, [:held(row, 300)])
  }

  tracker.step(50_083 - row)
  expect_layout_of(tracker, [:pointer(300)])
}

test "in three pixels each item is alone in turn" {
  var tracker = Tracker.new(Strip.new(List.filled(5, 10), 3), reading_lens())
  tracker.move_to(0)
  for item, extent in [(0, 2), (1, 1), (1, 1), (1, 1), (1, 2)] {
    slot = own_slot(tracker.layout, item)
    expect tracker.current() == item and (Int(slot.start), Int(slot.size)) == extent
    tracker.step(1)
  }
}

test "in one pixel each item is current in turn, and they stay bundled" {
  var tracker = Tracker.new(Strip.new(List.filled(5, 10), 1), reading_lens())
  tracker.move_to(0)
  for item in 0..5 {
    expect tracker.current() == item and counts(tracker.layout) == [5]
    tracker.step(1)
  }
}

test "from any pixel, steps of one reach every item in order, and draw it alone" (
  items: Items,
  length: Length,
  along: Percent,
) {
  base = items.base_sizes()
  var tracker = Tracker.new(Strip.new(base, length), reading_lens())
  tracker.move_to(index_at(along, length))
  for item in reverse 0..(try tracker.current()) {
    tracker.step(-1)
    expect tracker.current() == item
  }

  for item in 0..base.size {
    expect tracker.current() == item
    expect length < 3 or tracker.layout.slot_of(item)?.count == 1
    tracker.step(1)
  }
}

test "locked, a readable row stays where it is, and a small one gets the lens" {
  var tracker = moved_to(300)
  expect tracker.current() == 50_083

  tracker.lock()
  tracker.move_to(330)
  expect_layout_of(tracker, [:pointer(300)])
  expect tracker.current() == 50_085
  expect_extent(tracker.layout, 50_085, size: 13, start: 328)

  expect own_slot(tracker.layout, 50_086).size == 7
  tracker.move_to(343)
  expect_readable(tracker, 50_086, 343)

  tracker.unlock()
  tracker.move_to(343)
  expect_layout_of(tracker, [:held(50_086, 343)])

  tracker.move_to(344)
  expect tracker.current() == 57_416
  expect_layout_of(tracker, [:pointer(344)])
}

test "a locked move picks the middle of the bundle that's now drawn" {
  var tracker = moved_to(300)
  bundle = try tracker.layout.slot_at(500)
  expect bundle.first == 79_994 and bundle.count == 200 and bundle.size == 1

  tracker.lock()
  tracker.move_to(500)
  expect_readable(tracker, 80_094, 500)
  expect moved_to(500).current() == 83_416
}

test "a locked move can land on a selected row, and leaving unlocks" {
  var tracker = table_tracker([:item(80_000)])
  tracker.move_to(300)
  slot = own_slot(tracker.layout, 80_000)
  expect slot.start == 480 and slot.size == 20

  tracker.lock()
  tracker.move_to(490)
  expect tracker.current() == 80_000
  expect_layout_of(tracker, [:pointer(300), :item(80_000)])

  tracker.leave()
  expect tracker.current() is none
  expect_layout_of(tracker, [:item(80_000)])

  tracker.move_to(330)
  expect tracker.current() == 55_083
}

// Each move pushes the rest of the tiny items a pixel further in than their side could fill.
test "a locked move doesn't give way, even where a held focus would" {
  strip = Strip.new([1, 1, 1, 1, 992, 1, 1, 1, 1], 10, detail_sizes: [4])
  lens = Lens { scale: each(0.001, 0.05), radius: 100.0 }
  (pixels, item) = each(([0, 1, 2], 3), ([9, 8, 7], 5))
  var tracker = Tracker.new(strip, lens)
  tracker.lock()
  for pixel in pixels { tracker.move_to(pixel) }

  expect tracker.current() == item
  expect_extent(tracker.layout, item, size: 1, start: pixels[2])
  expect not own_slot(strip.magnify([:held(item, pixels[2])], lens), item).has_pixel(pixels[2])
}
