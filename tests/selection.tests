// Replaces a tracker's other foci.
import fisheye { Falloff, Focus, FocusOutside, Lens, Strip, Tracker }
import ./helpers { expect_extent, own_slot }
import ./tables {
  expect_layout_of, expect_readable, moved_to, reading_lens, readme_table, table_tracker,
}

test "with no pointer, the new foci are laid out alone" {
  var tracker = table_tracker()
  tracker.replace_others([:item(80_000)])
  expect tracker.current() is none
  expect_layout_of(tracker, [:item(80_000)])
  expect_extent(tracker.layout, 80_000, size: 20, start: 440)

  tracker.replace_others([])
  expect tracker.layout.slots == readme_table().resting.slots
}

test "a pointer among the new foci keeps its item, while the tracker has no focus of its own" {
  var tracker = Tracker.new(Strip.new([1, 1, 100], 2), Lens { scale: 0.002, radius: 1.0 })
  tracker.replace_others([:pointer(0), :item(0)])
  expect_extent(tracker.layout, 0, size: 1, start: 0)
}

test "the new foci come after the pointer, and the old ones no longer count" {
  var tracker = moved_to(300)
  for _ in 0..2 {
    tracker.replace_others([:item(80_000)])
    expect tracker.current() == 50_083
    expect_layout_of(tracker, [:pointer(300), :item(80_000)])
    expect_extent(tracker.layout, 50_083, size: 19, start: 291)
    expect_extent(tracker.layout, 80_000, size: 20, start: 480)
  }

  tracker.replace_others([])
  expect_layout_of(tracker, [:pointer(300)])
}

test "selecting keeps the steps and the pointer's pixel, and later steps use the new foci" {
  var tracker = moved_to(300)
  tracker.step(17)
  tracker.replace_others([:item(20_000), :item(80_000)])
  selected = tracker.layout.slots
  tracker.move_to(300)
  expect tracker.layout.slots == selected

  for row in [50_100, 50_101] {
    expect tracker.current() == row
    expect_extent(tracker.layout, row, size: 19, start: 291)
    expect_extent(tracker.layout, 20_000, size: 20, start: 100)
    expect_extent(tracker.layout, 80_000, size: 20, start: 480)
    tracker.step(1)
  }
}

test "selecting keeps the lock" {
  var tracker = moved_to(300)
  tracker.lock()
  tracker.replace_others([:item(80_000)])
  selected = tracker.layout.slots
  tracker.move_to(490)
  expect tracker.current() == 80_000 and tracker.layout.slots == selected
}

test "a refused list names its first bad focus, and changes nothing" {
  bad: Focus = each(:item(100_000), :pointer(600), :held(5, -1), :position(0.0 / 0.0))
  var tracker = table_tracker([:item(20_000)])
  tracker.move_to(300)
  expect tracker.replace_others([:item(80_000), bad]) fails FocusOutside { index: 1 }
  expect tracker.replace_others([bad, :item(-1)]) fails FocusOutside { index: 0 }
  expect tracker.current() == 50_083
  expect_layout_of(tracker, [:pointer(300), :item(20_000)])

  tracker.move_to(330)
  expect_layout_of(tracker, [:pointer(330), :item(20_000)])
  expect_extent(tracker.layout, 20_000, size: 19, start: 106)
}

test "leaving keeps the latest foci" {
  var tracker = table_tracker([:item(20_000)])
  tracker.move_to(300)
  tracker.lock()
  tracker.replace_others([:item(80_000)])
  tracker.leave()
  expect tracker.current() is none
  expect_layout_of(tracker, [:item(80_000)])

  tracker.move_to(330)
  expect tracker.current() == 55_083
}

test "a row that has given way isn't pulled back to the pointer" {
  var tracker = moved_to(300)
  if each(false, true) { tracker.lock() }
  tracker.step(-50_081)
  expect_extent(tracker.layout, 2, size: 20, start: 40)

  tracker.replace_others([:item(80_000)])
  expect tracker.current() == 2
  expect_extent(tracker.layout, 2, size: 20, start: 40)
  expect_extent(tracker.layout, 80_000, size: 20, start: 460)

  tracker.step(50_081)
  expect_layout_of(tracker, [:pointer(300), :item(80_000)])
}

test "a lens that a locked move left behind stays there" {
  var tracker = moved_to(300)
  tracker.lock()
  tracker.move_to(335)
  if each(false, true) { tracker.unlock() }
  for row in [80_000, 50_085] {
    tracker.replace_others([:item(row)])
    expect_readable(tracker, 50_085, 335)
    expect_layout_of(tracker, [:pointer(300), :item(row)])
  }
}

test "the lens comes to a current row that would slip from under the pointer" {
  var tracker = moved_to(300)
  tracker.lock()
  tracker.move_to(328)
  slipped = readme_table().magnify([:pointer(300), :item(50_085)], reading_lens())
  expect not own_slot(slipped, 50_085).has_pixel(328)

  tracker.replace_others([:item(50_085)])
  expect_readable(tracker, 50_085, 328)
  expect_layout_of(tracker, [:held(50_085, 328), :item(50_085)])
}

test "the lens comes to a current row that deselecting would bundle, and stays there" {
  var tracker = table_tracker([:item(80_000)])
  tracker.move_to(300)
  tracker.lock()
  tracker.move_to(490)
  if each(false, true) { tracker.unlock() }
  tracker.replace_others([])
  expect_readable(tracker, 80_000, 490)
  expect_layout_of(tracker, [:held(80_000, 490)])

  tracker.replace_others([:item(80_000)])
  expect_layout_of(tracker, [:held(80_000, 490), :item(80_000)])
}

test "the lens comes to a current row that deselecting would cost its detail" {
  var tracker = table_tracker([:item(50_086)])
  tracker.move_to(300)
  tracker.lock()
  tracker.move_to(346)
  expect_layout_of(tracker, [:pointer(300), :item(50_086)])

  tracker.replace_others([])
  expect_readable(tracker, 50_086, 346)
  expect_extent(tracker.layout, 50_086, size: 20, start: 335)
  expect_layout_of(tracker, [:held(50_086, 346)])
}

test "a tracker with no lens of its own gets one for a current row that would lose detail" {
  var tracker = table_tracker([:item(80_000), :item(80_003)])
  tracker.lock()
  tracker.move_to(405)
  expect_layout_of(tracker, [:item(80_000), :item(80_003)])
  shrunk = own_slot(readme_table().magnify([:item(80_003)], reading_lens()), 80_000)
  expect shrunk.has_pixel(405) and shrunk.detail == 1

  tracker.replace_others([:item(80_003)])
  expect_readable(tracker, 80_000, 405)
  expect_layout_of(tracker, [:held(80_000, 405), :item(80_003)])
}

test "a tracker that was locked before its first move gets a lens only when it needs one" {
  var tracker = table_tracker([:item(80_000)])
  tracker.lock()
  tracker.move_to(450)
  tracker.replace_others([:position(1_600_012.0)])
  expect_layout_of(tracker, [:position(1_600_012.0)])

  tracker.replace_others([:item(20_000)])
  expect_readable(tracker, 80_000, 450)
  expect_layout_of(tracker, [:held(80_000, 450), :item(20_000)])
}

test "an item that a locked move held doesn't give way to new foci" {
  strip = Strip.new([1, 1, 1, 1, 992, 1, 1, 1, 1], 10, detail_sizes: [4])
  var tracker = Tracker.new(strip, Lens { scale: each(0.001, 0.05), radius: 100.0 })
  tracker.lock()
  for pixel in 0..=2 { tracker.move_to(pixel) }

  tracker.replace_others([:item(8)])
  expect tracker.current() == 3
  expect_extent(tracker.layout, 3, size: 1, start: 2)
}

// Rows 0 and 1 can fill only 40 pixels, and without the foci row 2 is too small to reach from
// there.
test "a stepped row that's under the pointer doesn't give way to new foci" {
  (strip, lens) = (readme_table(), Lens { scale: 1.0, radius: 5.0, falloff: Falloff.flat() })
  foci: List<Focus> = [:position(45.0), :position(55.0)]
  var tracker = Tracker.new(strip, lens, foci)
  tracker.move_to(55)
  tracker.step(2 - (try tracker.current()))
  expect_extent(tracker.layout, 2, size: 20, start: 40)
  expect not own_slot(strip.magnify([:held(2, 55)], lens), 2).has_pixel(55)

  tracker.replace_others([])
  expect tracker.current() == 2 and own_slot(tracker.layout, 2).has_pixel(55)

  tracker.replace_others(foci)
  expect tracker.layout.slots == strip.magnify([Focus.held(2, 55)] + foci, lens).slots
}
