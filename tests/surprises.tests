// Answers that may surprise a user, but follow from the rules.
import fisheye { Lens, Strip, Tracker }
import ./helpers { expect_extent, own_slot, sizes }
import ./tables { moved_to, reading_lens, readme_table, table_tracker }

test "a slow locked pointer skips rows once a side is down to its least context, but steps don't" {
  var tracker = moved_to(300), visited = List<Int>()
  tracker.lock()
  for pixel in 301..=524 {
    tracker.move_to(pixel)
    row = try tracker.current()
    expect own_slot(tracker.layout, row).has_pixel(pixel)
    visited.push(row)
  }

  visited.dedup()
  expect visited == List.filled_by(20, at => 50_083 + at)

  tracker.move_to(525)
  expect tracker.current() == 50_385

  tracker.step(-1)
  expect tracker.current() == 50_384
  expect_extent(tracker.layout, 50_384, size: 20, start: 506)
}

test "with no detail sizes, a locked move leaves a tiny row tiny" {
  (detail_sizes, size, start) = each((List<Int>(), 2, 348), ([4, 12], 20, 337))
  var tracker = Tracker.new(readme_table(detail_sizes: detail_sizes), reading_lens())
  tracker.move_to(300)
  pointed = tracker.layout.slots
  tracker.lock()
  tracker.move_to(348)

  expect tracker.current() == 50_087
  expect_extent(tracker.layout, 50_087, size, start)
  expect (tracker.layout.slots == pointed) == detail_sizes.is_empty()
}

test "a second pointer's row can move from under it" {
  strip = readme_table()
  layout = strip.magnify([:pointer(300), :pointer(400)], reading_lens())
  expect_extent(layout, 50_083, size: 19, start: 291)
  expect_extent(layout, 66_750, size: 20, start: 437)
  expect strip.item_under(400) == 66_750
  expect layout.slot_at(400) is some(slot) and slot.is_bundle() and not slot.has_item(66_750)
}

test "a selected row is bundled where its side has no room to spare" {
  var tracker = table_tracker([:item(20_000)])
  tracker.move_to(10)
  tracker.step(48_250)
  expect tracker.current() == 50_000
  expect_extent(tracker.layout, 50_000, size: 20, start: 75)
  expect tracker.layout.slot_at(30) is some(bundle)
    and bundle.is_bundle()
    and bundle.has_item(20_000)
}

test "sizes jump as a pointer crosses from the first icon to the second" {
  (pixel, first_three) = each((47, [89, 88, 58]), (48, [48, 89, 61]))
  icons = Strip.new(List.filled(12, 48), 576)
  layout = icons.magnify([:pointer(pixel)], Lens { scale: 2.0, radius: 120.0 })
  expect sizes(layout)[..3] == first_three
}
