// The README's table and lens, which most of the examples use.
import fisheye { Focus, Lens, Strip, Tracker }
import ./helpers { own_slot }

pub fn readme_table(rows: Int = 100_000, detail_sizes: [Int] = [4, 12]) -> Strip {
  Strip.new(List.filled(rows, 20), 600, detail_sizes)
}

pub fn reading_lens() -> Lens { Lens { scale: 1.0, radius: 100.0 } }

pub fn table_tracker(others: [Focus] = []) -> Tracker {
  Tracker.new(readme_table(), reading_lens(), others)
}

pub fn moved_to(pixel: Int) -> Tracker {
  var tracker = table_tracker()
  tracker.move_to(pixel)
  tracker
}

pub fn expect_layout_of(tracker: Tracker, foci: [Focus]) {
  expect tracker.layout.slots == readme_table().magnify(foci, reading_lens()).slots
}

// The row is current, alone over the pixel, at the highest detail level and `at_least` that large.
pub fn expect_readable(tracker: Tracker, row: Int, pixel: Int, at_least: Int = 12) {
  slot = own_slot(tracker.layout, row)
  expect tracker.current() == row and slot.has_pixel(pixel)
  expect slot.detail == 2 and slot.size >= at_least
}
