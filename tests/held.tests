import fisheye { Falloff, Focus, FocusOutside, Lens, Slot, Strip }
import ./helpers { counts, expect_extent, own_slot, plain_item_under, sizes }
import ./scenes { Dials, Items, Length, Percent, Place, RoomyLength, Scene, foci_at, index_at }
import ./tables { reading_lens, readme_table }

fn held_row(row: Int, pixel: Int) -> Slot {
  own_slot(readme_table().magnify([:held(row, pixel)], reading_lens()), row)
}

fn expect_same_layout(strip: Strip, foci: [Focus], equivalent: [Focus]) {
  expect strip.magnify(foci, reading_lens()).slots
    == strip.magnify(equivalent, reading_lens()).slots
}

test "holding the row that a pointer picks gives that pointer's layout" {
  expect_same_layout(readme_table(), [:held(50_083, 300)], [:pointer(300)])
}

test "a row that no pointer picks can be held over a pixel" {
  slot = held_row(50_100, 300)
  expect slot.has_pixel(300) and slot.detail == 2
}

test "a held item or pixel outside the strip is refused, wherever it comes" {
  outside: Focus = each(:held(100_000, 300), :held(5, 600), :held(-1, 300), :held(5, -1))
  strip = readme_table()
  expect strip.magnify([outside], reading_lens()) fails FocusOutside { index: 0 }
  expect strip.magnify([:pointer(3), outside], reading_lens()) fails FocusOutside { index: 1 }
}

test "the pixel gives way so that a side keeps its least context" {
  early = held_row(50_000, 10)
  expect early.start == 75 and early.detail == 2
  late = held_row(49_999, 590)
  expect late.start + late.size == 525 and late.detail == 2
}

test "the pixel gives way where a side can't fill its room" {
  (row, start) = each((0, 0), (2, 40), (99_997, 540), (99_999, 580))
  slot = held_row(row, 300)
  expect slot.start == start and slot.size == 20
}

test "the pixel gives way so that a side has a pixel" {
  expect held_row(1, 0).start == 1
  late = held_row(99_998, 599)
  expect late.start + late.size == 599
}

test "a held row slides over its pixel before the pixel gives way" {
  (row, pixel) = each((2, 59), (99_997, 540), (50_000, 75), (49_999, 524))
  expect held_row(row, pixel).has_pixel(pixel)
}

test "a held item grows toward the side with room" {
  strip = Strip.new(List.filled(101, 20), 200)
  lens = Lens { scale: 1.0, radius: 10.0, falloff: Falloff.flat(), min_context: 0.0 }
  (pixel, start) = each((20, 18), (179, 162))
  expect_extent(strip.magnify([:held(50, pixel)], lens), 50, size: 20, start)
}

test "a held item that's wide for the radius isn't stretched to reach its pixel" {
  strip = Strip.new([10, 1000, 100_000], 600)
  lens = Lens { scale: 1.0, radius: 10.0 }
  expect sizes(strip.magnify([:held(1, 300)], lens)) == [10, 16, 574]
}

test "only the first pointer or held focus stays put" {
  strip = readme_table()
  first: Focus = each(:pointer(300), :held(50_100, 300))
  expect_same_layout(strip, [first, :held(80_000, 400)], [first, :item(80_000)])

  layout = strip.magnify([:item(7), :held(50_100, 200), :pointer(200)], reading_lens())
  expect own_slot(layout, 50_100).has_pixel(200)
}

test "a held focus is an ordinary one where there's no pixel for it and each side" {
  strip = Strip.new(List.filled(5, 10), each(1, 2))
  (item, pixel) = (each(1, 2, 3), each(0..strip.resting.length))
  expect_same_layout(strip, [:held(item, pixel)], [:item(item)])
}

test "under a lens that magnifies nothing, a held item stays where it rests, and is alone" {
  lens = each(Lens { scale: 0.01, radius: 20.0 }, Lens { ..reading_lens(), min_context: 1.0 })
  roomy = Strip.new([32, 35, 20, 20, 32], 7)
  expect roomy.magnify([:held(3, 1)], lens).slots == roomy.resting.slots
  expect counts(Strip.new(List.filled(15, 10), 5).magnify([:held(10, 1)], lens)) == [3, 3, 4, 1, 4]
}

// The rows before the held one are left 7.5 pixels, and the smallest have exactly one each.
test "giving way to the middle of a pixel doesn't bundle items that min_context leaves a pixel" {
  strip = Strip.new([28, 20, 20, 20, 22, 20, 20, 20, 640], 45)
  lens = Lens { scale: 45.0 / 810.0 * 1.05, radius: 1.0, min_context: 0.9 }
  expect counts(strip.magnify([:held(7, 0)], lens)).max() == 1
}

test "holding a pointer's own item gives its layout, at every pixel and with any other foci" (
  items: Items,
  length: Length,
  places: List<Place>,
) {
  base = items.base_sizes()
  strip = Strip.new(base, length)
  others = foci_at(places.first_items(3), base, length)
  for pixel in 0..length {
    item = plain_item_under(strip.resting, pixel)
    expect_same_layout(strip, [Focus.held(item, pixel)] + others, [Focus.pointer(pixel)] + others)
  }
}

// This is worked out from the base sizes alone, since the plain version could share a mistake.
test "a held item is never too large, and is over any pixel that suits both sides" (
  items: Items,
  length: RoomyLength,
  row: Percent,
  dials: Dials,
) {
  base = items.base_sizes()
  scene = Scene.new(base, length, dials)
  (strip, lens, item) = (scene.strip(), scene.lens(), index_at(row, base.size))

  resting = F64(length) / F64(base.sum())
  (least, most) = (resting * lens.min_context, max(resting, lens.scale))
  (before, after) = (F64(base[..item].sum()), F64(base[item + 1..].sum()))
  largest = most * F64(base[item]) + 1.0
  for pixel in 0..length {
    if strip.item_under(pixel) == item { continue }

    slot = own_slot(strip.magnify([:held(item, pixel)], lens), item)
    expect F64(slot.size) <= largest
    if least * before + largest <= F64(pixel) <= most * before - 1.0
        and least * after + largest <= F64(length - 1 - pixel) <= most * after - 1.0 {
      expect slot.has_pixel(pixel)
    }
  }
}
