// Lays out ten million rows in a built program, checks the rules at that size, and prints the
// times.
import fisheye { Focus, Layout, Lens, Strip, Tracker }

const rows = 10_000_000
const length = 2000

fn check_tiling(layout: Layout, pixels: Int) {
  if layout.slots.sum(slot => slot.size) != pixels { panic("the sizes don't add up") }
  if layout.slots.sum(slot => slot.count) != rows { panic("the rows don't add up") }
}

fn check_mappings(layout: Layout, base_sizes: [Int]) {
  var original = 0
  for slot in layout.slots {
    if layout.to_magnified(F64(original)) != F64(slot.start)
        or layout.to_original(F64(slot.start)) != F64(original) {
      panic("row {slot.first} doesn't map to where it's drawn")
    }

    original += base_sizes[slot.first..slot.first + slot.count].sum()
  }
}

fn timed<E>(what: Str, times: Int, work: fn(Int) fails E) fails E {
  started = Clock.monotonic()
  for turn in 0..times { work(turn) }
  Console.print("{what}: {(Clock.monotonic() - started) / times}")
}

fn check_tracker(strip: Strip, lens: Lens) {
  var tracker = Tracker.new(strip, lens, [:item(rows / 3)])
  tracker.move_to(length / 2)
  from = tracker.current() else panic("there's a pointer")
  timed("one step", 200, turn => {
    tracker.step(1)
    if tracker.current() != from + turn + 1 { panic("step {turn} missed its row") }
    check_current(tracker, length / 2)
  })

  tracker.lock()
  timed("one locked move", length / 25, turn => {
    tracker.move_to(turn * 25)
    check_current(tracker, turn * 25)
  })
}

fn check_selecting(strip: Strip, lens: Lens) {
  var tracker = Tracker.new(strip, lens)
  tracker.move_to(length / 2)
  tracker.step(17)
  row = tracker.current()
  timed("one selection", 200, turn => {
    tracker.replace_others([:item(turn * 7919)])
    check_current(tracker, length / 2)
  })

  every_row: List<Focus> = List.filled_by(rows, at => :item(at))
  timed("selecting every row", 1, _ => tracker.replace_others(every_row))
  if tracker.current() != row { panic("selecting lost the current row") }
  check_current(tracker, length / 2)

  timed("a pointer with every row selected", 1, _ => tracker.move_to(700))
  check_current(tracker, 700)
}

fn check_current(tracker: Tracker, pixel: Int) {
  check_tiling(tracker.layout, length)
  slot = tracker.layout.slot_at(pixel) else panic("the pixel is inside the strip")
  if tracker.current() != slot.first or slot.detail != 2 { panic("lost the row at {pixel}") }
}

fn main() {
  base_sizes = List.filled_by(rows, row => 16 + row % 9)
  lens = Lens { scale: 1.0, radius: 100.0 }
  timed("making the strip", 1, _ => check_tiling(Strip.new(base_sizes, length).resting, length))

  strip = Strip.new(base_sizes, length, detail_sizes: [4, 12])
  timed("one pointer", length, pixel => {
    layout = strip.magnify([:pointer(pixel)], lens)
    check_tiling(layout, length)
    slot = layout.slot_at(pixel) else panic("the pixel is inside the strip")
    if strip.item_under(pixel) != slot.first or slot.detail != 2 {
      panic("lost the row at {pixel}")
    }
  })

  check_tracker(strip, lens)
  check_selecting(strip, lens)

  for count in [100, 100_000] {
    foci: List<Focus> = List.filled_by(count, at => :item(at * 7919 % rows))
    timed("{count} foci", 1, _ => check_tiling(strip.magnify(foci, lens), length))
  }

  roomy = Strip.new(base_sizes, 10 * rows)
  timed("a slot for every row", 1, _ => check_tiling(roomy.magnify([:pointer(5)], lens), 10 * rows))

  // The smallest rows have just over a pixel each.
  snug = Strip.new(base_sizes, base_sizes.sum().ceil_div(16)).resting
  if snug.slots.size != rows { panic("rows of a pixel or more were bundled") }
  check_mappings(snug, base_sizes)
  check_mappings(strip.magnify([:pointer(700), :item(rows - 1)], lens), base_sizes)
}
