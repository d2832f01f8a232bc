import fisheye { Layout, Slot, Strip }

pub fn sizes(layout: Layout) -> List<Int> { layout.slots.map(slot => slot.size) }
pub fn counts(layout: Layout) -> List<Int> { layout.slots.map(slot => slot.count) }

// Returns an item's slot, having checked that it's alone there.
pub fn own_slot(layout: Layout, item: Int) -> Slot {
  slot = layout.slot_of(item) else panic("it's an item")
  expect slot.count == 1
  slot
}

pub fn expect_extent(layout: Layout, item: Int, size: Int, start: Int) {
  slot = own_slot(layout, item)
  expect slot.size == size and slot.start == start
}

// Rule 1 of NOTES.md: the slots use each pixel and each item once, in order.
pub fn expect_tiling(layout: Layout, item_count: Int, length: Int) {
  var item = 0, pixel = 0
  for slot in layout.slots {
    expect slot.first == item and slot.start == pixel
    expect slot.count >= 1 and slot.size >= 1
    item += slot.count
    pixel += slot.size
  }

  expect item == item_count and pixel == length
}

// Rule 4, on a strip of any size: the mappings take each slot's original edges to its drawn ones
// and back, stretch it evenly, and undo each other.
pub fn expect_slots_map(layout: Layout, base: [Int]) {
  for slot in layout.slots {
    expect slot.base_start == base[..slot.first].sum()
    expect slot.base_size == base[slot.first..slot.first + slot.count].sum()
    expect layout.to_magnified(F64(slot.base_start)) == F64(slot.start)
    expect layout.to_original(F64(slot.start)) == F64(slot.base_start)
    for fraction in [0.01, 0.3, 0.5, 0.99] { expect_round_trips(layout, slot, fraction) }
  }

  expect layout.to_magnified(F64(base.sum())) == F64(layout.length)
  expect layout.to_original(F64(layout.length)) == F64(base.sum())
}

fn expect_round_trips(layout: Layout, slot: Slot, fraction: F64) {
  (base_size, size) = (F64(slot.base_size), F64(slot.size))
  original = F64(slot.base_start) + fraction * base_size
  magnified = F64(slot.start) + fraction * size

  // A few roundings of each position, as a fraction of the slot.
  error = 4.0 * F64.epsilon() * (original / base_size + magnified / size)
  drawn = layout.to_magnified(original) else panic("it's inside the strip")
  expect (drawn - magnified).abs() <= error * size
  expect layout.to_original(drawn) is some(back) and (back - original).abs() <= error * base_size

  source = layout.to_original(magnified) else panic("it's inside the strip")
  expect (source - original).abs() <= error * base_size
  expect layout.to_magnified(source) is some(again) and (again - magnified).abs() <= error * size
}

// On a small strip they also keep positions apart, and a round trip is within a millionth of a
// pixel.
pub fn expect_mappings(layout: Layout, base: [Int]) {
  expect_slots_map(layout, base)

  var previous = -1.0
  for step in 0..=100 {
    magnified = F64(step * layout.length) / 100.0
    original = layout.to_original(magnified) else panic("it's inside the strip")
    expect original > previous
    expect layout.to_magnified(original) is some(back) and (back - magnified).abs() < 1e-6
    previous = original
  }
}

// The item that a pointer picks, by README.md. It spreads the slot's items evenly over its pixels,
// and walks along them to the middle of the pixel.
pub fn plain_item_under(resting: Layout, pixel: Int) -> Int {
  if pixel == 0 { return 0 }
  if pixel == resting.length - 1 { return resting.item_count - 1 }

  slot =
    resting.slots.first_where(each => each.has_pixel(pixel)) else panic("it's inside the strip")
  var passed = 0
  while 2 * (passed + 1) * slot.size <= (2 * (pixel - slot.start) + 1) * slot.count { passed += 1 }
  slot.first + passed
}

// Rule 2: the item that's drawn under a pointer at rest is under it, alone, in the magnified
// layout.
pub fn expect_under_pointer(strip: Strip, layout: Layout, pixel: Int) {
  item = plain_item_under(strip.resting, pixel)
  expect strip.item_under(pixel) == item
  expect strip.resting.slots.any(slot => slot.has_pixel(pixel) and slot.has_item(item))
  expect layout.slots.any(slot => {
    slot.has_pixel(pixel) and slot.first == item and (slot.count == 1 or layout.length == 1)
  })
}
