// How the kept item, which is that of the first pointer or held focus, shares the room.
import fisheye { Falloff, Focus, Layout, Lens, Strip, Tracker }
import ./helpers { own_slot, plain_item_under }
import ./model { Pointer, plain_pointer }
import ./scenes { Curve, Dials, Items, Percent, Place, RoomyLength, Scene, index_at }
import ./tables { expect_readable, moved_to, reading_lens, readme_table }

// How many pixels rounding may take from a size.
const rounding = 2

// What each of the generated tests here draws.
data Draw { items: Items, length: RoomyLength, curve: Curve, dials: Dials }

fn Draw.scene(self) -> Scene {
  Scene.new(@items.base_sizes(), @length, @dials, @curve, whole_reach: 600)
}

// Some foci anywhere, then those from an item to the end, and then every item.
fn Scene.selections(self, places: [Place], from: Percent) -> List<List<Focus>> {
  first = index_at(from, @base.size)
  [@foci(places), rows_from(first, @base.size - first), rows_from(0, @base.size)]
}

fn rows_from(first: Int, count: Int) -> List<Focus> {
  List.filled_by(count, at => :item(first + at))
}

// The seven rows around this one are within a pixel of their sizes under the lens alone, or larger.
fn expect_readable_around(tracker: Tracker, row: Int, may_be_larger: Bool = false) {
  for at, size in [7, 13, 18, 19, 18, 13, 7] {
    drawn = own_slot(tracker.layout, row - 3 + at).size
    expect drawn >= size - 1 and (may_be_larger or drawn <= size + 1)
  }
}

test "a large selection doesn't shrink the current row, or one that a step or a move lands on" {
  var tracker = moved_to(300)
  tracker.step(17)
  tracker.replace_others(rows_from(80_000, 200))
  expect_readable(tracker, 50_100, 300, at_least: 18)
  expect_readable_around(tracker, 50_100)

  tracker.step(1)
  expect_readable(tracker, 50_101, 300, at_least: 18)
  expect_readable_around(tracker, 50_101)

  tracker.lock()
  tracker.move_to(256)
  expect_readable(tracker, 50_098, 256, at_least: 18)
}

test "a distant selection doesn't bundle the rows that I'm reading, and nor does selecting all" {
  var tracker = moved_to(300)
  tracker.replace_others(rows_from(80_000, 20))
  expect_readable_around(tracker, 50_083)
  for row in 80_000..80_020 { expect own_slot(tracker.layout, row).size >= 7 }

  tracker.replace_others(rows_from(0, 100_000))
  expect_readable(tracker, 50_083, 300, at_least: 18)
  expect_readable_around(tracker, 50_083, may_be_larger: true)
}

test "selecting from the current row on doesn't bundle the rows after it" {
  var tracker = moved_to(300)
  tracker.step(17)
  tracker.replace_others(rows_from(50_100, 100))
  expect_readable(tracker, 50_100, 300, at_least: 18)
  for at, size in [17, 12, 6] { expect own_slot(tracker.layout, 50_101 + at).size >= size }
}

test "a lens that would take all the spare room leaves some for a selected row" {
  var tracker = Tracker.new(readme_table(), Lens { scale: 1.0, radius: 1000.0 })
  tracker.move_to(300)
  tracker.replace_others([:item(80_000)])
  expect_readable(tracker, 50_083, 300, at_least: 18)
  expect own_slot(tracker.layout, 80_000).size >= 18
}

test "selecting doesn't hand the current item's room to small items beside it" {
  strip = Strip.new([10, 10, 1000, 1000, 1000, 1000], 600, detail_sizes: [4, 12])
  var tracker = Tracker.new(strip, Lens { scale: 1.0, radius: 500.0 })
  tracker.move_to(480)
  tracker.step(-3)
  expect tracker.current() == 2 and 486 <= own_slot(tracker.layout, 2).size <= 488

  tracker.replace_others(rows_from(4, 2))
  expect_readable(tracker, 2, 480, at_least: 485)
  expect tracker.layout.slots.all(slot => slot.first >= 2 or slot.size <= 10)
}

test "the first and last rows of a short table are readable" {
  var tracker = Tracker.new(readme_table(rows: 100), reading_lens())
  tracker.move_to(5)
  expect_readable(tracker, 0, 5, at_least: 17)
  expect own_slot(tracker.layout, 0).start == 0

  tracker.move_to(594)
  expect_readable(tracker, 99, 594, at_least: 17)
}

test "the row under the pointer is readable all the way down a short table" {
  strip = readme_table(rows: each(40, 60, 100, 200, 300))
  var tracker = Tracker.new(strip, reading_lens())
  for pixel in 0..600 {
    tracker.move_to(pixel)
    expect_readable(tracker, plain_item_under(strip.resting, pixel), pixel, at_least: 17)
  }
}

test "other foci never make the kept item smaller" (
  draw: Draw,
  row: Percent,
  places: List<Place>,
  from: Percent,
) {
  scene = draw.scene()
  (strip, lens) = (scene.strip(), scene.lens())
  held = index_at(row, scene.base.size)
  for pixel in 0..scene.length by 7 {
    pointed = try strip.item_under(pixel)
    for (kept, item) in [(Focus.pointer(pixel), pointed), (Focus.held(held, pixel), held)] {
      alone = own_slot(strip.magnify([kept], lens), item)
      for others in scene.selections(places, from) {
        expect own_slot(strip.magnify([kept] + others, lens), item).size >= alone.size - rounding
      }
    }
  }
}

// No item reaches the detail size, so every locked move brings the lens to the current item.
test "selecting never makes an item smaller after a locked move or a step" (
  draw: Draw,
  targets: List<(Percent, Percent)>,
  places: List<Place>,
  from: Percent,
) {
  scene = draw.scene()
  strip = scene.strip(detail_sizes: [scene.length + 1])
  var tracker = Tracker.new(strip, scene.lens())
  tracker.lock()
  for (along, row) in targets {
    tracker.move_to(index_at(along, scene.length))
    expect_no_smaller_among(tracker, scene.selections(places, from))
    tracker.step(index_at(row, scene.base.size) - (try tracker.current()))
    expect_no_smaller_among(tracker, scene.selections(places, from))
  }
}

fn expect_no_smaller_among(tracker: Tracker, selections: [List<Focus>]) {
  item = tracker.current() else panic("it has been moved")
  for others in selections {
    var selected = copy tracker
    selected.replace_others(others)
    expect own_slot(selected.layout, item).size >= own_slot(tracker.layout, item).size - rounding
  }
}

test "a pointer's item is never smaller than an ordinary focus at that point makes it" (
  draw: Draw,
  places: List<Place>,
) {
  scene = draw.scene()
  (base, lens) = (scene.base, scene.lens())
  strip = scene.strip()
  scattered = scene.foci(places.first_items(3))
  ordinary = scattered.filter(focus => focus is :item(_) | :position(_))
  for pixel in 0..scene.length {
    Pointer { item, original, .. } = plain_pointer(strip, base, pixel)
    for others in [List<Focus>(), ordinary] {
      pointed = own_slot(strip.magnify([Focus.pointer(pixel)] + others, lens), item)
      focused = try strip.magnify([Focus.position(original)] + others, lens).slot_of(item)
      expect pointed.has_pixel(pixel) and pointed.size >= focused.size - rounding
    }
  }
}

// Under a flat lens each item has the full scale or none of it, so this needs no plain version.
test "the kept item's lens keeps whatever fits in half of each side's spare room" (
  draw: Draw,
  row: Percent,
  places: List<Place>,
  from: Percent,
) {
  scene = draw.scene()
  (base, lens) = (scene.base, Lens { ..scene.lens(), falloff: Falloff.flat() })
  strip = scene.strip()
  held = index_at(row, base.size)
  for pixel in 0..scene.length by 7 {
    pointed = try strip.item_under(pixel)
    for (kept, item) in [(Focus.pointer(pixel), pointed), (Focus.held(held, pixel), held)] {
      for others in scene.selections(places, from) {
        layout = strip.magnify([kept] + others, lens)
        for direction in [-1, 1] { expect_half_of_side(layout, base, lens, item, direction) }
      }
    }
  }
}

// Walks away from the kept item, for as long as its lens is sure to reach.
fn expect_half_of_side(layout: Layout, base: [Int], lens: Lens, kept: Int, direction: Int) {
  slot = own_slot(layout, kept)
  end = slot.start + slot.size
  side = if direction < 0 { base[..kept].reversed() } else { copy base[kept + 1..] }
  room = if direction < 0 { slot.start } else { layout.length - end }
  least = F64(layout.length) / F64(layout.base_total) * lens.min_context
  spare = F64(room - rounding) - least * F64(side.sum())

  // A tiny kept item takes a whole pixel from its neighbors, and may be pushed further into them.
  allowance = if slot.size == 1 { rounding + 1 } else { rounding }
  for count in 1..=side.size {
    passed = F64(side[..count].sum())
    if F64(base[kept]) + passed > lens.radius or (lens.scale - least) * passed > spare / 2.0 {
      return
    }

    last = layout.slot_of(kept + direction * count) else panic("it's an item")
    pixels = if direction < 0 { slot.start - last.start } else { last.start + last.size - end }
    expect F64(pixels + allowance) >= lens.scale * passed
  }
}
