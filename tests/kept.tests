// How the kept item, which is that of the first pointer or held focus, shares the room.
import fisheye { Focus, Lens, Strip, Tracker }
import ./helpers { own_slot }
import ./tracker { moved_to }

fn rows_from(first: Int, count: Int) -> List<Focus> {
  List.filled_by(count, at => :item(first + at))
}

fn expect_current(tracker: Tracker, row: Int, pixel: Int, at_least: Int) {
  slot = own_slot(tracker.layout, row)
  expect tracker.current() == row and slot.has_pixel(pixel)
  expect slot.size >= at_least
}

test "a large selection doesn't shrink the current row, or one that a step or a move lands on" {
  var tracker = moved_to(300)
  tracker.step(17)
  tracker.replace_others(rows_from(80_000, 200))
  expect_current(tracker, 50_100, 300, at_least: 18)

  tracker.step(1)
  expect_current(tracker, 50_101, 300, at_least: 18)

  tracker.lock()
  tracker.move_to(256)
  expect_current(tracker, 50_098, 256, at_least: 18)
}

test "selecting doesn't hand the current item's room to small items beside it" {
  strip = Strip.new([10, 10, 1000, 1000, 1000, 1000], 600, detail_sizes: [4, 12])
  var tracker = Tracker.new(strip, Lens { scale: 1.0, radius: 500.0 })
  tracker.move_to(480)
  tracker.step(-3)
  expect tracker.current() == 2 and 486 <= own_slot(tracker.layout, 2).size <= 488

  tracker.replace_others(rows_from(4, 2))
  expect_current(tracker, 2, 480, at_least: 485)
  expect tracker.layout.slots.all(slot => slot.first >= 2 or slot.size <= 10)
}
